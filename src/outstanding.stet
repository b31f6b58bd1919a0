// The list of unsubmitted reports that are overdue or due soon.
import json { Json }
import time { Date }
import server/http { Request, SignedIn }
import server/verbs { Verbs }
import ./fields { PageSize }
import ./office_time { office_date }
import ./schedule { Deadline, Kind, days_apart }
import ./state { database, Award, Person, State }

pub fn add_routes(edit router: http.Router<Text>) {
  // At the limits on awards and reports, a page takes a little over the usual 250 ms of CPU time.
  router.with(http.Options { cpu: 2s }, group => group.read("GET /outstanding", list))
}

type DaysAhead = Int where 0 <= it <= 366

data Wanted is http.Query {
  within: DaysAhead = 30,
  sponsor: Text?,
  investigator: Text?,
  from: Text = "",
  limit: PageSize = 200,
}

spec fn Wanted.matches(self, award: Award) -> Bool {
  (if @sponsor is some(sponsor) { sponsor == award.sponsor })
    and if @investigator is some(address) {
      any person in award.investigators { person.email.lower_ascii() == address.lower_ascii() }
    }
}

fn Wanted.includes(self, award: Award) -> Bool {
  claim result == @matches(award)

  if @sponsor is some(sponsor) and sponsor != award.sponsor { return false }
  address = @investigator else return true
  award.has_investigator(address.lower_ascii())
}

// A report's due date, award and id. The list is in this order.
type Place = (Date, Text, Text)

// Whether the list that's wanted has a report at this place, somewhere after `start`.
spec fn is_listed(state: State, wanted: Wanted, today: Date, start: Place?, place: Place) -> Bool {
  (due, id, report) = place
  award = state.awards.row(id) else return false
  wanted.matches(award)
    and (any deadline in state.deadlines(award) {
      deadline.report == report and deadline.due == due
    })
    and state.submissions.row((id, report)) is none
    and days_apart(today, due) <= wanted.within
    and if start is some(shown) { shown < place }
}

spec fn is_ascending(places: [Place]) -> Bool {
  every at in 0..places.size {
    every later in at + 1..places.size { places[at] < places[later] }
  }
}

// Whether `first` has this place, or is full of earlier ones.
spec fn accounts_for(first: [Place], place: Place, count: Int) -> Bool {
  first.has(place) or (first.size == count and every kept in first { kept < place })
}

// A cursor names the last report of the page before. An award's id has no dot.
fn cursor_at(place: Place) -> Text { "{place.0}.{place.1}.{place.2}" }

pub proof fn a_cursor_reads_back(due: Date, award: Text, report: Text) {
  require not award.has('.')
  claim place_of(cursor_at((due, award, report))) == some((due, award, report))
}

fn place_of(cursor: Str) -> Place? {
  (due, rest) = cursor.cut('.')
  (award, report) = (try rest).cut('.')
  (try Date.parse(due), award, try report)
}

// Returns the first `count` reports of the list that come after `start`. Deadlines aren't stored,
// so each page works them all out, but keeps only as many as it needs.
fn first_places(
  state: State,
  wanted: Wanted,
  today: Date,
  start: Place?,
  count: Int,
) -> List<Place> {
  require count >= 0
  claim result.size <= count and is_ascending(result)
  claim every place in result { is_listed(state, wanted, today, start, place) }
  claim every place: Place {
    if is_listed(state, wanted, today, start, place) { accounts_for(result, place, count) }
  }

  var first = List<Place>()
  for row in state.awards.all() {
    invariant every place: Place {
      if is_listed(state, wanted, today, start, place) and not _rest.rows_left().has(place.1) {
        accounts_for(first, place, count)
      }
    }

    id = row.key()
    award = row.value()
    if not wanted.includes(award) { continue }
    deadlines = state.deadlines(award)
    spec before = first
    for done, deadline in deadlines {
      invariant every place in first { is_listed(state, wanted, today, start, place) }
      invariant every place: Place {
        if accounts_for(before, place, count) { accounts_for(first, place, count) }
      }

      invariant every earlier in deadlines[..done] {
        place: Place = (earlier.due, id, earlier.report)
        if is_listed(state, wanted, today, start, place) { accounts_for(first, place, count) }
      }

      if time.days_between(today, deadline.due) > wanted.within { continue }
      place: Place = (deadline.due, id, deadline.report)
      if start is some(shown) and place <= shown { continue }
      if state.submissions.has((id, deadline.report)) { continue }
      keep_if_early(edit first, place, count)
    }
  }

  first
}

// Adds `place` to `first`, a sorted list with no repeats that keeps only its earliest `count`.
fn keep_if_early(edit first: List<Place>, take place: Place, count: Int) {
  proved require first.size <= count and is_ascending(first)
  claim first.size <= count and is_ascending(first)
  claim every kept in first { kept == old place or (old first).has(kept) }
  claim accounts_for(first, old place, count)
  claim every other: Place {
    if accounts_for(old first, other, count) { accounts_for(first, other, count) }
  }

  at = first.partition_point(kept => kept < place)
  if at < first.size and first[at] == place { return }
  first.insert(at, place)
  first.truncate(count)
}

// `next` is where the following page starts, unless this is the last.
data Page { places: List<Place>, next: Place? }

fn page_after(state: State, wanted: Wanted, today: Date, start: Place?) -> Page {
  claim is_ascending(result.places) and result.places.size <= wanted.limit
  claim if result.next is not none { result.places.size == wanted.limit }

  // Each report that's left is either on this page or left for the next, and never both.
  claim every place: Place {
    is_here = result.places.has(place)
    is_later = result.next is not none and is_listed(state, wanted, today, result.next, place)
    (is_here or is_later) == is_listed(state, wanted, today, start, place)
      and not (is_here and is_later)
  }

  // One more than a page shows whether there's another.
  var places = first_places(state, wanted, today, start, wanted.limit + 1)
  if places.size <= wanted.limit { return Page { places, next: none } }
  places.truncate(wanted.limit)
  next: Place = places[wanted.limit - 1]
  Page { places, next }
}

data ReportView is Json {
  award: Text,
  title: Text,
  sponsor: Text,
  report: Text,
  kind: Kind,
  due: Date,
  days_left: Int,
  investigators: List<Person>,
  last_sent: Moment?,
}

fn view(state: State, place: Place, today: Date) -> ReportView {
  (due, id, report) = place
  award = state.awards.get(id) else panic("a listed report has its award")
  deliveries = state.deliveries.all().under((id, report, due)).values()
  ReportView {
    award: id,
    title: award.title,
    sponsor: award.sponsor,
    report,
    kind: award.terms.kind_of(report) else panic("a listed report has its term"),
    due,
    days_left: time.days_between(today, due),
    investigators: award.investigators,
    last_sent: deliveries.filter(delivery => delivery.status is :sent).map(sent => sent.at).max(),
  }
}

data ReportList is Json { reports: List<ReportView>, next: Text? }

fn list(_: SignedIn<Text>, request: Request, wanted: Wanted) -> ReportList {
  today = office_date(Clock.now())
  database.read(request, state => {
    page = page_after(state, wanted, today, place_of(wanted.from))
    ReportList {
      reports: page.places.map(place => view(state, place, today)),
      next: page.next.map(place => cursor_at(place)),
    }
  })
}
