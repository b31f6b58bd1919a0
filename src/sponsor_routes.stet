// The routes for sponsors and their holiday calendars.
import error
import json { Json }
import time { Date }
import server/http { Request, Response, SignedIn }
import server/verbs { Verbs }
import ./business_days { Calendar }
import ./fields { EnteredDate, Name, check_id }
import ./state { database, Sponsor }

pub fn add_routes(edit router: http.Router<Text>) {
  router.read("GET /sponsors/:id", show)
  router.write("PUT /sponsors/:id", save)
}

type Holidays = List<EnteredDate> where it.size <= 2_000, "may have at most 2,000 dates"

data SponsorBody is Json { name: Name, holidays: Holidays }
data SponsorView is Json { id: Text, name: Text, holidays: List<Date> }

fn view(id: Str, sponsor: Sponsor) -> SponsorView {
  SponsorView { id, name: sponsor.name, holidays: sponsor.calendar.holidays.keys().sorted() }
}

fn show(_: SignedIn<Text>, request: Request, id: Str) -> SponsorView {
  database.read(request, state => view(id, error.found(state.sponsors.get(id))))
}

fn save(caller: SignedIn<Text>, request: Request, id: Str, body: SponsorBody) -> Response {
  check_id(id)
  calendar = error.check_field(
    "holidays",
    Calendar.of(body.holidays),
    "must leave a business day in every month",
  )
  sponsor = Sponsor { name: body.name, calendar }
  database.write(request, caller, (state, _) => {
    is_new = not state.sponsors.has(id)
    state.sponsors.put(id, sponsor)
    http.json_of(if is_new { 201 } else { 200 }, view(id, sponsor))
  })
}
