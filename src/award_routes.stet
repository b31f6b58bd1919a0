// The routes for awards and their deadlines.
import error
import json { Json }
import time { Date }
import server/http { Request, Response, SignedIn }
import server/verbs { Verbs }
import ./award_input { AwardBody }
import ./business_days { RollRule }
import ./fields { EnteredDate, check_id, check_that }
import ./schedule { Extension, Kind, Term }
import ./state { database, Escalation, Person, State, Submission }

pub fn add_routes(edit router: http.Router<Text>) {
  router.read("GET /awards", list)
  router.read("GET /awards/:id", show)
  router.write("PUT /awards/:id", save)
  router.write("DELETE /awards/:id", remove)
  router.write("POST /awards/:id/extensions", add_extension)
  router.write("DELETE /awards/:id/extensions/:new_end", withdraw_extension)
  router.write("PUT /awards/:id/reports/:report/submitted", mark_submitted)
  router.write("DELETE /awards/:id/reports/:report/submitted", unmark_submitted)
  router.write("PUT /awards/:id/reports/:report/agreed", set_agreed)
  router.write("DELETE /awards/:id/reports/:report/agreed", take_back_agreed)
}

const max_extensions = 20

// An extension, as it's sent and shown.
data ExtensionDates is Json { effective: EnteredDate, new_end: EnteredDate }

data AgreedBody is Json { date: EnteredDate }

data SubmissionView is Json { marked_by: Text, marked_at: Moment }

data DeadlineView is Json {
  report: Text,
  kind: Kind,
  unrolled: Date,
  due: Date,
  agreed: Date?,
  submitted: SubmissionView?,
}

data AwardView is Json {
  id: Text,
  sponsor: Text,
  title: Text,
  investigators: List<Person>,
  lead_days: List<Int>,
  chase_days: List<Int>,
  escalate: Escalation?,
  start: Date,
  end: Date,
  period_ends: List<Date>,
  roll: RollRule,
  reports: List<Term>,
  extensions: List<ExtensionDates>,
  current_end: Date,
  deadlines: List<DeadlineView>,
}

fn view(state: State, id: Str) -> AwardView {
  award = error.found(state.awards.get(id))
  deadlines = state.deadlines(award).map(deadline => DeadlineView {
    report: deadline.report,
    kind: deadline.kind,
    unrolled: deadline.unrolled,
    due: deadline.due,
    agreed: award.agreed.get(deadline.report).map(agreement => agreement.date),
    submitted: state.submissions.get((id, deadline.report))
      .map(mark => SubmissionView { marked_by: mark.marked_by, marked_at: mark.marked_at }),
  })

  AwardView {
    id,
    sponsor: award.sponsor,
    title: award.title,
    investigators: award.investigators,
    lead_days: award.lead_days.map(days => days),
    chase_days: award.chase_days.map(day => day),
    escalate: award.escalate,
    start: award.terms.start,
    end: award.terms.end,
    period_ends: award.terms.period_ends.map(date => date),
    roll: award.terms.roll,
    reports: award.terms.reports,
    extensions: award.extensions.map(extension => ExtensionDates {
      effective: extension.effective,
      new_end: extension.new_end,
    }),
    current_end: award.current_end(),
    deadlines: deadlines.sorted_by(deadline => deadline.due),
  }
}

data AwardSummary is Json { id: Text, sponsor: Text, title: Text }
data AwardList is Json { awards: List<AwardSummary> }

fn list(_: SignedIn<Text>, request: Request) -> AwardList {
  database.read(request, state => {
    awards = state.awards.all()
      .to_list()
      .map(((id, award)) => AwardSummary { id, sponsor: award.sponsor, title: award.title })

    AwardList { awards }
  })
}

fn show(_: SignedIn<Text>, request: Request, id: Str) -> AwardView {
  database.read(request, state => view(state, id))
}

fn save(caller: SignedIn<Text>, request: Request, id: Str, body: AwardBody) -> Response {
  check_id(id)
  database.write(request, caller, (state, tx) => {
    check_that("sponsor", state.sponsors.has(body.sponsor), "isn't a known sponsor")
    was = state.awards.get(id)
    is_new = was is none
    award = body.award(was)
    state.put_edited(id, award, tx.now)
    http.json_of(if is_new { 201 } else { 200 }, view(state, id))
  })
}

fn remove(caller: SignedIn<Text>, request: Request, id: Str) -> Response {
  database.write(request, caller, (state, _) => {
    if not state.awards.has(id) { fail error.not_found() }
    state.awards.remove(id)
    http.empty(204)
  })
}

fn add_extension(
  caller: SignedIn<Text>,
  request: Request,
  id: Str,
  dates: ExtensionDates,
) -> Response {
  database.write(request, caller, (state, tx) => {
    var award = error.found(state.awards.get(id))
    if dates.new_end <= award.current_end() {
      fail error.conflict("The award already runs through that date.", code: "not_later")
    }

    if award.extensions.size >= max_extensions {
      fail error.conflict("An award may have at most 20 extensions.", code: "too_many")
    }

    check_that(
      "effective",
      award.terms.start <= dates.effective and dates.effective <= dates.new_end,
      "must be from the award's start through the new end",
    )

    award.extensions.push(Extension(dates.effective, dates.new_end, state.calendar_of(award)))
    state.put_edited(id, award, tx.now)
    http.json_of(201, view(state, id))
  })
}

// Undoes a mistake. The path names the extension, so that a retry can't remove a second one.
fn withdraw_extension(
  caller: SignedIn<Text>,
  request: Request,
  id: Str,
  new_end: Date,
) -> Response {
  database.write(request, caller, (state, tx) => {
    var award = error.found(state.awards.get(id))
    at = error.found(award.extensions.find_where(extension => extension.new_end == new_end))
    if at != award.extensions.size - 1 {
      fail error.conflict("Only the latest extension can be withdrawn.", code: "not_latest")
    }

    if award.has_date_agreed_under(at) {
      fail error.conflict(
        "Some dates were agreed after that extension was recorded. Take those dates back first.",
        code: "agreed",
      )
    }

    award.extensions.truncate(at)
    state.put_edited(id, award, tx.now)
    http.json_of(200, view(state, id))
  })
}

// Marking a report again keeps the first mark.
fn mark_submitted(caller: SignedIn<Text>, request: Request, id: Str, report: Str) -> Response {
  database.write(request, caller, (state, tx) => {
    if not state.has_reports(id, [report]) { fail error.not_found() }
    if not state.submissions.has((id, report)) {
      state.submissions.insert((id, report), Submission {
        marked_by: tx.user_id,
        marked_at: tx.now,
      })
    }

    http.json_of(200, view(state, id))
  })
}

fn unmark_submitted(caller: SignedIn<Text>, request: Request, id: Str, report: Str) -> Response {
  database.write(request, caller, (state, tx) => {
    if not state.has_reports(id, [report]) { fail error.not_found() }
    if state.submissions.has((id, report)) {
      state.submissions.remove((id, report))
      state.put_edited(id, error.found(state.awards.get(id)), tx.now)
    }

    http.json_of(200, view(state, id))
  })
}

fn set_agreed(
  caller: SignedIn<Text>,
  request: Request,
  id: Str,
  report: Str,
  body: AgreedBody,
) -> Response {
  database.write(request, caller, (state, tx) => {
    if not state.has_reports(id, [report]) { fail error.not_found() }
    check_unsubmitted(state, id, report)
    var award = error.found(state.awards.get(id))
    check_that("date", award.terms.start <= body.date, "can't be before the award's start")
    award.agree(report, body.date)
    state.put_edited(id, award, tx.now)
    http.json_of(200, view(state, id))
  })
}

fn take_back_agreed(caller: SignedIn<Text>, request: Request, id: Str, report: Str) -> Response {
  database.write(request, caller, (state, tx) => {
    if not state.has_reports(id, [report]) { fail error.not_found() }
    var award = error.found(state.awards.get(id))
    if award.agreed.has(report) {
      check_unsubmitted(state, id, report)
      award.take_back_date(report)
      state.put_edited(id, award, tx.now)
    }

    http.json_of(200, view(state, id))
  })
}

fn check_unsubmitted(state: State, id: Str, report: Str) {
  if state.submissions.has((id, report)) {
    fail error.conflict("That report is submitted. Take its mark back first.", code: "submitted")
  }
}
