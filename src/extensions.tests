// Which holidays an extension is judged by, and when it may take effect.
import time { Date }
import server/scenarios { Reply, start }
import ./business_days { RollRule }
import ./dates { after, on }
import ./fields { EnteredDate }
import ./office {
  chased_award, due_dates, edited, extend, one_year_award, plus_report, save_reef, set_holidays,
  staff, with_reef,
}

with scenarios

fn record_extension() { expect extend("2027-04-02", "2027-09-30").status() == 201 }

// Checks the one report's dates, on the award's page and in the calendar.
fn expect_dates(unrolled: Str, due: Str) {
  award = staff().get("/awards/reef")
  expect award.text_at("deadlines.0.unrolled") == unrolled
  expect award.text_at("deadlines.0.due") == due
  cells = staff().get("/calendar.csv").body.lines()[1].split(',').list()
  expect cells[6] == unrolled and cells[0] == due
}

test "dropping a holiday doesn't undo an extension's move, until that's recorded anew" {
  with_reef(one_year_award, _ => {
    set_holidays(["2027-04-01"])
    record_extension()
    expect_dates(unrolled: "2027-10-01", due: "2027-10-01")

    set_holidays([])
    expect_dates(unrolled: "2027-10-01", due: "2027-10-01")
    start([])
    expect_dates(unrolled: "2027-10-01", due: "2027-10-01")

    expect staff().delete("/awards/reef/extensions/2027-09-30").status() == 200
    expect_dates(unrolled: "2027-04-01", due: "2027-04-01")
    record_extension()
    expect_dates(unrolled: "2027-04-01", due: "2027-04-01")
  })
}

test "a new holiday rolls a deadline that an extension left, and only counts for the next one" {
  with_reef(one_year_award, _ => {
    record_extension()
    expect_dates(unrolled: "2027-04-01", due: "2027-04-01")

    set_holidays(["2027-04-01"])
    expect_dates(unrolled: "2027-04-01", due: "2027-04-02")
    save_reef(one_year_award.replace("Coral", "Oyster"))
    expect_dates(unrolled: "2027-04-01", due: "2027-04-02")

    expect extend("2027-04-02", "2027-12-31").status() == 201
    expect_dates(unrolled: "2027-07-02", due: "2027-07-02")
  })
}

test "under preceding, a new holiday doesn't undo an extension's move" {
  with_reef(one_year_award, _ => {
    save_reef(one_year_award.replace("following", "preceding"))
    expect extend("2027-04-01", "2028-03-31").status() == 201
    expect_dates(unrolled: "2028-04-01", due: "2028-03-31")

    set_holidays(["2027-04-01", "2028-03-31"])
    expect_dates(unrolled: "2028-04-01", due: "2028-03-30")
  })
}

test "new terms are judged by the holidays that the extension was recorded under" {
  with_reef(one_year_award, _ => {
    set_holidays(["2027-04-01"])
    record_extension()
    set_holidays([])

    interim = `{"kind": "interim", "due": {"months": 12}, "after": "start"}`
    changed = plus_report(one_year_award.replace(`"days": 1`, `"days": 0`), interim)
    expect due_dates(save_reef(changed)) == "final 2027-03-31, interim 2027-10-01"
  })
}

test "so are another sponsor and another rolling rule" {
  with_reef(one_year_award, _ => {
    set_holidays(["2027-04-01"])
    record_extension()
    expect staff().put("/sponsors/nih", `{"name": "NIH", "holidays": ["2027-10-01"]}`).status()
      == 201

    with_nih = one_year_award.replace("nsf", "nih")
    save_reef(with_nih)
    expect_dates(unrolled: "2027-10-01", due: "2027-10-04")
    save_reef(with_nih.replace("following", "preceding"))
    expect_dates(unrolled: "2027-04-01", due: "2027-04-01")
    save_reef(with_nih.replace("following", "modified_following"))
    expect_dates(unrolled: "2027-10-01", due: "2027-10-04")
  })
}

// The fortnight from Thursday 2027-03-25, which has the end of a month in the middle.
type Day = Int where 0 <= it < 14

fn date_of(day: Day) -> Text { "{after(on("2027-03-25"), day)}" }

fn close_days(is_closed: [Bool; 14]) {
  var listed = List<Text>()
  for day in 0..14 {
    if is_closed[day] { listed.push(date_of(day)) }
  }

  set_holidays(listed.map(date => date[..]))
}

// Has a report on each day of the fortnight, whose id is that day's number.
fn save_daily_reports(roll: RollRule) -> Reply {
  reports = List.filled_by(14, day => {
    "\{\"id\": \"{day}\", \"kind\": \"interim\", \"due\": \{\"days\": {358 + day}}, \"after\": \"start\"}"
  })

  save_reef(
    one_year_award
      .replace("following", roll.name)
      .replace(`{"kind": "final", "due": {"days": 1}, "after": "end"}`, reports.join(", "))
  )
}

fn by_report(award: Reply, field: Str) -> Map<Text, Text> {
  Map.of_pairs(List.filled_by(14, at => {
    (award.text_at("deadlines.{at}.report"), award.text_at("deadlines.{at}.{field}"))
  }))
}

test "an extension moves just what was due from its effective date on, whatever the holidays become" (
  closed_then: [Bool; 14],
  closed_later: [Bool; 14],
  effective: Day,
) {
  set_time_limit(120s)
  with_reef(one_year_award, _ => {
    close_days(closed_then)
    due_then = RollRule.all.map(roll => by_report(save_daily_reports(roll), "due"))
    expect extend(date_of(effective), "2027-09-30").status() == 201

    close_days(closed_later)
    for at, roll in RollRule.all {
      unrolled = by_report(save_daily_reports(roll), "unrolled")
      for day in 0..14 {
        is_left = due_then[at]["{day}"] < date_of(effective)
        expect unrolled["{day}"] == "{after(on(date_of(day)), if is_left { 0 } else { 183 })}"
      }
    }
  })
}

fn expect_refused(effective: Str, new_end: Str) {
  saved = staff().get("/awards/reef").body
  reply = extend(effective, new_end)
  expect reply.status() == 400 and reply.text_at("field") == "effective"
  expect staff().get("/awards/reef").body == saved
}

test "an extension can't take effect before the award starts, or after its new end" {
  with_reef(one_year_award, _ => {
    for effective in ["2072-03-01", "2001-03-01", "2027-10-01", "2026-03-31"] {
      expect_refused(effective, "2027-09-30")
    }

    expect extend("2072-03-01", "2027-03-31").status() == 409
    expect extend(each("2027-09-30", "2026-04-01"), "2027-09-30").status() == 201
  })
}

test "any extension that's recorded takes effect from the award's start through its new end" (
  tries: [(EnteredDate, EnteredDate); 12],
) {
  set_time_limit(120s)
  with_reef(one_year_award, _ => {
    var end: Date = on("2027-03-31")
    for (effective, new_end) in tries {
      if new_end <= end {
        expect extend("{effective}", "{new_end}").status() == 409
      } else if on("2026-04-01") <= effective and effective <= new_end {
        expect extend("{effective}", "{new_end}").status() == 201
        end = new_end
      } else {
        expect_refused("{effective}", "{new_end}")
      }
    }
  })
}

test "an award's start can be corrected to after an extension's effective date" {
  with_reef(one_year_award, _ => {
    expect extend("2026-04-01", "2027-09-30").status() == 201
    expect due_dates(save_reef(one_year_award.replace("2026-04-01", "2026-05-01")))
      == "final 2027-10-01"
  })
}

test "correcting an award's end changes how far its extension moves a deadline" {
  award = plus_report(chased_award, `{"kind": "interim", "due": {"months": 12}, "after": "start"}`)
  with_reef(award, _ => {
    expect due_dates(extend("2027-03-01", "2027-09-30")) == "interim 2027-10-01, final 2027-10-01"
    corrected = save_reef(edited(award, "2027-03-31", "2027-06-30"))
    expect due_dates(corrected) == "interim 2027-07-02, final 2027-10-01"
  })
}
