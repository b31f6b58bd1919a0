// Helpers for the tests that run the whole service on a simulated network, disk and clock. The
// clock starts on Monday 2027-03-01, just after 09:00 UTC.
import json
import time
import server/scenarios {
  Reply, TestClient, as_user, checkpoint, mail_relay_address, move_clock, wait,
}
import ./main

pub fn with_server(scene: fn()) {
  settings: [Str] = [
    "STAFF_TOKENS=ann:[REDACTED]",
    "SMTP={mail_relay_address("relay")}",
    "MAIL_FROM=research@uni.example",
  ]

  scenarios.run(main.main, settings: settings, scene)
}

pub fn staff() -> TestClient {
  as_user("ann").with_header("authorization", "Bearer [REDACTED]")
}

pub fn set_holidays(holidays: [Str]) {
  body = json.object().put("name", "NSF").put("holidays", holidays.map(date => "{date}")).finish()
  expect staff().put("/sponsors/nsf", body).status() is 200 | 201
}

// Its reports are due on 2027-04-01, 2027-07-30, 2028-07-31 and 2028-09-28.
pub const reef_award = """
  \{
    "sponsor": "nsf",
    "title": "Coral reefs",
    "investigators": [
      \{"name": "Ada", "email": "ada@uni.example"},
      \{"name": "Bo", "email": "bo@uni.example"}
    ],
    "start": "2026-07-01",
    "end": "2028-06-30",
    "roll": "following",
    "reports": [
      \{"kind": "final", "due": \{"days": 90}, "after": "end"},
      \{"kind": "annual", "due": \{"days": 30}, "after": "each_period"},
      \{"kind": "interim", "due": \{"months": 9}, "after": "start"}
    ]
  }
  """

// Runs the scene with the sponsor nsf, which has no holidays, and its award reef.
pub fn with_award(scene: fn()) {
  with_server(() => {
    set_holidays([])
    expect staff().put("/awards/reef", reef_award).status() == 201
    scene()
  })
}

// Its one report's unrolled date is Thursday 2027-04-01.
pub const one_year_award = """
  \{
    "sponsor": "nsf",
    "title": "Coral reefs",
    "investigators": [\{"name": "Ada", "email": "ada@uni.example"}],
    "lead_days": [7, 1],
    "start": "2026-04-01",
    "end": "2027-03-31",
    "roll": "following",
    "reports": [\{"kind": "final", "due": \{"days": 1}, "after": "end"}]
  }
  """

// Like `with_award`, but reef is `one_year_award`.
pub fn with_one_year_award(scene: fn()) {
  with_server(() => {
    set_holidays([])
    expect staff().put("/awards/reef", one_year_award).status() == 201
    scene()
  })
}

// Lists the reports and due dates in a reply that shows an award.
pub fn due_dates(award: Reply) -> Text {
  List
    .filled_by(award.int_at("deadlines.size"), at => {
      "{award.text_at("deadlines.{at}.report")} {award.text_at("deadlines.{at}.due")}"
    })
    .join(", ")
}

pub fn extend(effective: Str, new_end: Str) -> Reply {
  body = json.object().put("effective", effective).put("new_end", new_end).finish()
  staff().post("/awards/reef/extensions", body)
}

pub fn submit(report: Str) -> Reply { staff().put("/awards/reef/reports/{report}/submitted", "") }

pub fn unsubmit(report: Str) -> Reply { staff().delete("/awards/reef/reports/{report}/submitted") }

// Sets the clock, and gives the service a few seconds to notice.
pub fn go_to(moment: Str) {
  target = time.parse(moment) else panic("{moment} isn't a time")
  move_clock(target - Moment.from_ms(checkpoint().at))
  wait(5s)
}

// Lists each reminder's report, due date, lead time and address.
pub fn listed_reminders(query: Str = "") -> List<Text> {
  reply = staff().get("/reminders?{query}")
  List.filled_by(reply.int_at("reminders.size"), at => {
    ["report", "due", "lead_days", "to"]
      .map(field => reply.text_at("reminders.{at}.{field}"))
      .join(" ")
  })
}
