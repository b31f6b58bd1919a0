// The routes for awards and their deadlines.
import error
import json { Json }
import time { Date }
import server/http { Request, Response, SignedIn }
import server/verbs { Verbs }
import ./award_input { AwardBody }
import ./business_days { RollRule }
import ./fields { check_id, check_that }
import ./schedule { Kind, Term }
import ./state { database, Award, State }

pub fn add_routes(edit router: http.Router<Text>) {
  router.read("GET /awards", list)
  router.read("GET /awards/:id", show)
  router.write("PUT /awards/:id", save)
  router.write("DELETE /awards/:id", remove)
}

data DeadlineView is Json { report: Text, kind: Kind, unrolled: Date, due: Date }

data AwardView is Json {
  id: Text,
  sponsor: Text,
  title: Text,
  start: Date,
  end: Date,
  period_ends: List<Date>,
  roll: RollRule,
  reports: List<Term>,
  deadlines: List<DeadlineView>,
}

fn view(state: State, id: Str) -> AwardView {
  award = error.found(state.awards.get(id))
  deadlines = state.deadlines(award).map(deadline => DeadlineView {
    report: deadline.report,
    kind: deadline.kind,
    unrolled: deadline.unrolled,
    due: deadline.due,
  })

  AwardView {
    id,
    sponsor: award.sponsor,
    title: award.title,
    start: award.terms.start,
    end: award.terms.end,
    period_ends: award.terms.period_ends.map(date => date),
    roll: award.terms.roll,
    reports: award.terms.reports,
    deadlines: deadlines.sorted_by(deadline => deadline.due),
  }
}

data AwardSummary is Json { id: Text, sponsor: Text, title: Text }
data AwardList is Json { awards: List<AwardSummary> }

fn list(_: SignedIn<Text>, request: Request) -> AwardList {
  database.read(request, state => {
    awards = state.awards.all()
      .to_list()
      .map(((id, award)) => AwardSummary { id, sponsor: award.sponsor, title: award.title })

    AwardList { awards }
  })
}

fn show(_: SignedIn<Text>, request: Request, id: Str) -> AwardView {
  database.read(request, state => view(state, id))
}

fn save(caller: SignedIn<Text>, request: Request, id: Str, body: AwardBody) -> Response {
  check_id(id)
  terms = body.terms()
  database.write(request, caller, (state, _) => {
    check_that("sponsor", state.sponsors.has(body.sponsor), "isn't a known sponsor")
    is_new = not state.awards.has(id)
    state.awards.put(id, Award { sponsor: body.sponsor, title: body.title, terms })
    http.json_of(if is_new { 201 } else { 200 }, view(state, id))
  })
}

fn remove(caller: SignedIn<Text>, request: Request, id: Str) -> Response {
  database.write(request, caller, (state, _) => {
    if not state.awards.has(id) { fail error.not_found() }
    state.awards.remove(id)
    http.empty(204)
  })
}
