// The list of unsubmitted reports that are overdue or due soon.
import json { Json }
import time { Date }
import server/http { Request, SignedIn }
import server/verbs { Verbs }
import ./reminders { PageSize, office_date }
import ./schedule { Kind }
import ./state { database, Award, Person, State }

pub fn add_routes(edit router: http.Router<Text>) { router.read("GET /outstanding", list) }

type DaysAhead = Int where 0 <= it <= 366

data Wanted is http.Query {
  within: DaysAhead = 30,
  sponsor: Text?,
  investigator: Text?,
  from: Text = "",
  limit: PageSize = 200,
}

fn Wanted.includes(self, award: Award) -> Bool {
  if @sponsor is some(sponsor) and sponsor != award.sponsor { return false }
  address = @investigator else return true
  award.has_investigator(address.lower_ascii())
}

// A report's due date, award and id. The list is in this order.
type Place = (Date, Text, Text)

// A cursor names the last report of the page before. An award's id has no dot.
fn cursor_at(place: Place) -> Text { "{place.0}.{place.1}.{place.2}" }

fn place_of(cursor: Str) -> Place? {
  (due, rest) = cursor.cut('.')
  (award, report) = (try rest).cut('.')
  (try Date.parse(due), award, try report)
}

// Returns the first `count` reports of the list that come after `start`. Deadlines aren't stored,
// so each page works them all out, but keeps only as many as it needs.
fn first_places(
  state: State,
  wanted: Wanted,
  today: Date,
  start: Place?,
  count: Int,
) -> List<Place> {
  var first = List<Place>()
  for row in state.awards.all() {
    id = row.key()
    award = row.value()
    if not wanted.includes(award) { continue }
    for deadline in state.deadlines(award) {
      if time.days_between(today, deadline.due) > wanted.within { continue }
      place: Place = (deadline.due, id, deadline.report)
      if start is some(shown) and place <= shown { continue }
      if state.submissions.has((id, deadline.report)) { continue }
      keep_if_early(edit first, place, count)
    }
  }

  first
}

// Adds `place` to the sorted list `first`, which keeps only its earliest `count`.
fn keep_if_early(edit first: List<Place>, take place: Place, count: Int) {
  first.insert(first.partition_point(kept => kept < place), place)
  first.truncate(count)
}

data ReportView is Json {
  award: Text,
  title: Text,
  sponsor: Text,
  report: Text,
  kind: Kind,
  due: Date,
  days_left: Int,
  investigators: List<Person>,
  last_sent: Moment?,
}

fn view(state: State, place: Place, today: Date) -> ReportView {
  (due, id, report) = place
  award = state.awards.get(id) else panic("a listed report has its award")
  deliveries = state.deliveries.all().under((id, report, due)).values()
  ReportView {
    award: id,
    title: award.title,
    sponsor: award.sponsor,
    report,
    kind: award.terms.kind_of(report) else panic("a listed report has its term"),
    due,
    days_left: time.days_between(today, due),
    investigators: award.investigators,
    last_sent: deliveries.filter(delivery => delivery.status is :sent).map(sent => sent.at).max(),
  }
}

data ReportList is Json { reports: List<ReportView>, next: Text? }

fn list(_: SignedIn<Text>, request: Request, wanted: Wanted) -> ReportList {
  today = office_date(Clock.now())
  database.read(request, state => {
    // One more than a page shows whether there's another.
    found = first_places(state, wanted, today, place_of(wanted.from), wanted.limit + 1)
    ReportList {
      reports: found.first_items(wanted.limit).map(place => view(state, place, today)),
      next: if found.size > wanted.limit { cursor_at(found[wanted.limit - 1]) } else { none },
    }
  })
}
