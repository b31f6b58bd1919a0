// Helpers for the tests that run the whole service on a simulated network, disk and clock. The
// clock starts on Monday 2027-03-01, just after 09:00 UTC.
import json
import time
import zone
import server/scenarios {
  Checkpoint, Reply, TestClient, as_user, checkpoint, last_as_reply, mail_relay_address, move_clock,
  wait,
}
import ./dates { on }
import ./main

pub fn with_server(scene: fn()) {
  settings: [Str] = [
    "STAFF_TOKENS=ann:[REDACTED]",
    "SMTP={mail_relay_address("relay")}",
    "MAIL_FROM=research@uni.example",
  ]

  scenarios.run(main.main, settings: settings, scene)
}

pub fn staff() -> TestClient {
  as_user("ann").with_header("authorization", "Bearer [REDACTED]")
}

pub fn set_holidays(holidays: [Str]) {
  body = json.object().put("name", "NSF").put("holidays", holidays.map(date => "{date}")).finish()
  expect staff().put("/sponsors/nsf", body).status() is 200 | 201
}

// Its reports are due on 2027-04-01, 2027-07-30, 2028-07-31 and 2028-09-28.
pub const reef_award = """
  \{
    "sponsor": "nsf",
    "title": "Coral reefs",
    "investigators": [
      \{"name": "Ada", "email": "ada@uni.example"},
      \{"name": "Bo", "email": "bo@uni.example"}
    ],
    "start": "2026-07-01",
    "end": "2028-06-30",
    "roll": "following",
    "reports": [
      \{"kind": "final", "due": \{"days": 90}, "after": "end"},
      \{"kind": "annual", "due": \{"days": 30}, "after": "each_period"},
      \{"kind": "interim", "due": \{"months": 9}, "after": "start"}
    ]
  }
  """

// Its one report's unrolled date is Thursday 2027-04-01.
pub const one_year_award = """
  \{
    "sponsor": "nsf",
    "title": "Coral reefs",
    "investigators": [\{"name": "Ada", "email": "ada@uni.example"}],
    "lead_days": [7, 1],
    "start": "2026-04-01",
    "end": "2027-03-31",
    "roll": "following",
    "reports": [\{"kind": "final", "due": \{"days": 1}, "after": "end"}]
  }
  """

// Returns `one_year_award`, with a reminder on the day before it's due, and these settings.
pub fn award_with(settings: Str) -> Text { one_year_award.replace("[7, 1]", "[1], {settings}") }

// It has reminders on 03-25 and 03-31, and a notice on 04-02.
pub const chased_award = one_year_award.replace("[7, 1]", `[7, 1], "chase_days": [1]`)

// It has a reminder on 03-31 and notices on 04-02, 04-08 and 04-15. The head gets the last two.
pub const escalated_award = award_with("""
  "chase_days": [14, 1, 7],
  "escalate": \{"from_day": 7, "to": [\{"name": "Dept Head", "email": "head@uni.example"}]}
  """)

// Returns the award with `original`, which it has to contain, replaced.
pub fn edited(award: Str, original: Str, replacement: Str) -> Text {
  require award.contains(original)

  award.replace(original, replacement)
}

// Returns the award with this report ahead of its others.
pub fn plus_report(award: Str, report: Str) -> Text {
  edited(award, `"reports": [`, `"reports": [` + "{report}, ")
}

pub fn add_award(id: Str, body: Str) { expect staff().put("/awards/{id}", body).status() == 201 }

// Asks to save the award reef, which may be refused.
pub fn try_save(body: Str) -> Reply { staff().put("/awards/reef", body) }

// Saves over the award reef, which has to be accepted.
pub fn save_reef(body: Str) -> ignorable Reply {
  reply = try_save(body)
  expect reply.status() == 200
  reply
}

// Runs the scene with the sponsor nsf, which has no holidays, and its award reef saved as `body`.
pub fn with_reef(body: Str, scene: fn(Checkpoint)) {
  with_server(() => {
    set_holidays([])
    add_award("reef", body)
    scene(checkpoint())
  })
}

// Lists the reports and due dates in a reply that shows an award.
pub fn due_dates(award: Reply) -> Text {
  List
    .filled_by(award.int_at("deadlines.size"), at => {
      "{award.text_at("deadlines.{at}.report")} {award.text_at("deadlines.{at}.due")}"
    })
    .join(", ")
}

pub fn extend(effective: Str, new_end: Str) -> Reply {
  body = json.object().put("effective", effective).put("new_end", new_end).finish()
  staff().post("/awards/reef/extensions", body)
}

pub fn submit(report: Str) -> Reply { staff().put("/awards/reef/reports/{report}/submitted", "") }

pub fn unsubmit(report: Str) -> Reply { staff().delete("/awards/reef/reports/{report}/submitted") }

pub fn agree(report: Str, date: Str) -> Reply {
  staff().put("/awards/reef/reports/{report}/agreed", json.object().put("date", date).finish())
}

pub fn take_back_date(report: Str) -> Reply {
  staff().delete("/awards/reef/reports/{report}/agreed")
}

// Sets the clock, and gives the service a few seconds to notice.
pub fn go_to(moment: Str) {
  target = time.parse(moment) else panic("{moment} isn't a time")
  move_clock(target - Moment.from_ms(checkpoint().at))
  wait(5s)
}

// Lets each day begin in turn, up to this one of 2027, as in "04-02".
pub fn pass_days_to(day: Str) {
  today = on("{Moment.from_ms(checkpoint().at)}"[..10])
  for date in today.through(on("2027-{day}"))[1..] { go_to("{date}T00:00:00Z") }
}

// Lists the day that each mail to name@uni.example is dated, as in "04-02".
pub fn days_mailed(since: Checkpoint, name: Str) -> List<Text> {
  since.outgoing_calls("MAIL {name}@uni.example").map(call => {
    sent = zone.parse_email_date(call.header("date"))?.moment() else panic("a mail has a date")
    zone.format("%m-%d", sent)
  })
}

pub fn last_mail(since: Checkpoint, name: Str) -> Reply {
  last_as_reply(since.outgoing_calls("MAIL {name}@uni.example"))
}

// Lists the lead times of the reminders and notices to name@uni.example that have this status.
pub fn leads_listed(name: Str, status: Str) -> List<Text> {
  listed_reminders("status={status}")
    .filter(line => line.ends_with(" {name}@uni.example"))
    .map(line => copy line.words().list()[2])
}

// Lists each reminder's report, due date, lead time and address.
pub fn listed_reminders(query: Str = "") -> List<Text> {
  reply = staff().get("/reminders?{query}")
  List.filled_by(reply.int_at("reminders.size"), at => {
    ["report", "due", "lead_days", "to"]
      .map(field => reply.text_at("reminders.{at}.{field}"))
      .join(" ")
  })
}

// Lists the award, report and days left of each row in a page of the outstanding list.
pub fn outstanding_rows(page: Reply) -> List<Text> {
  List.filled_by(page.int_at("reports.size"), at => {
    ["award", "report", "days_left"].map(field => page.text_at("reports.{at}.{field}")).join(" ")
  })
}

// The same for each page in turn.
pub fn outstanding_pages(query: Str) -> List<List<Text>> {
  var pages = List<List<Text>>(), cursor = ""
  loop {
    page = staff().get("/outstanding?{query}&from={cursor}")
    pages.push(outstanding_rows(page))
    if not page.body.contains(`"next":`) { return pages }
    cursor = page.text_at("next")
  }
}

pub fn outstanding(query: Str = "") -> List<Text> {
  outstanding_rows(staff().get("/outstanding?{query}"))
}
