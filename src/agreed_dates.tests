// Sets one report's date as the sponsor agreed, and takes it back.
import json
import tasks
import server/scenarios {
  Checkpoint, Reply, anonymous, becomes_true, power_loss, set_peer, start, wait,
}
import ./office {
  agree, chased_award, days_mailed, due_dates, extend, go_to, last_mail, listed_reminders,
  one_year_award, outstanding, pass_days_to, plus_report, reef_award, save_reef, set_holidays,
  staff, submit, take_back_date, try_save, unsubmit, with_reef,
}

with scenarios

// Its interim report is due on 2026-10-01, and its final one on 2027-04-01.
const two_reports = plus_report(
  one_year_award.replace("[7, 1]", `[7], "chase_days": [1]`),
  `{"kind": "interim", "due": {"months": 6}, "after": "start"}`,
)

// Runs the scene with reef saved as that, and its interim report submitted.
fn with_final_open(scene: fn(Checkpoint)) {
  with_reef(two_reports, since => {
    expect submit("interim").status() == 200
    scene(since)
  })
}

fn page() -> Reply { staff().get("/awards/reef") }

// Returns a report's due date in a reply that shows an award, followed by any agreed date.
fn dates_of(award: Reply, report: Str) -> Text {
  expect award.status() == 200
  for deadline in json.parse(award.body).at("deadlines").items() {
    if deadline.at("report").text() != report { continue }
    due = deadline.at("due").text()
    agreed = deadline.at("agreed").opt_text() else return due
    return "{due}, agreed {agreed}"
  }

  panic("the award has no report {report}")
}

fn final_rows(query: Str = "") -> List<Text> {
  staff()
    .get("/calendar.csv?{query}").body
    .lines()
    .filter(line => line.contains(",final,"))
    .map(line => copy line)
}

test "an agreed date is on the page and in the calendar, and mail follows it" {
  with_final_open(since => {
    interim = page().json_at("deadlines.0")
    expect dates_of(agree("final", "2027-05-14"), "final") == "2027-05-14, agreed 2027-05-14"
    power_loss()
    start([])
    expect dates_of(page(), "final") == "2027-05-14, agreed 2027-05-14"
    expect page().json_at("deadlines.0") == interim and not interim.contains("agreed")
    expect final_rows() == ["2027-05-14,reef,Coral reefs,nsf,final,final,2027-05-14,no"]
    expect final_rows("to=2027-04-30").is_empty()

    pass_days_to("05-20")
    expect days_mailed(since, "ada") == ["05-07", "05-15"]
    expect listed_reminders()
      == ["final 2027-05-14 -1 ada@uni.example", "final 2027-05-14 7 ada@uni.example"]
  })
}

test "an overdue report that's given a later date is no longer outstanding, or chased" {
  with_final_open(since => {
    pass_days_to("04-05")
    expect days_mailed(since, "ada") == ["03-25", "04-02"]
    _ = agree("final", "2027-05-14")
    expect outstanding().is_empty() and outstanding("within=39") == ["reef final 39"]
    listed = staff().get("/outstanding?within=39")
    expect not listed.contains("last_sent") and not listed.contains("agreed")

    pass_days_to("05-07")
    expect days_mailed(since, "ada") == ["03-25", "04-02", "05-07"]
  })
}

test "a report whose date is taken back is due by its term, and is chased from the next day" {
  with_final_open(since => {
    original = page().body
    _ = agree("final", "2027-05-14")
    pass_days_to("04-05")
    taken_back = take_back_date("final")
    expect dates_of(taken_back, "final") == "2027-04-01" and taken_back.body == original

    pass_days_to("04-06")
    expect days_mailed(since, "ada") == ["04-06"]
    expect last_mail(since, "ada").contains("5 days late")
    expect listed_reminders() == ["final 2027-04-01 -1 ada@uni.example"]
    again = take_back_date("final")
    expect again.status() == 200 and again.body == original
  })
}

test "an earlier date is reminded of at once, and so is one that replaces it" {
  with_final_open(since => {
    pass_days_to("03-10")
    _ = agree("final", "2027-03-15")
    wait(5s)
    pass_days_to("03-11")
    expect dates_of(agree("final", "2027-03-16"), "final") == "2027-03-16, agreed 2027-03-16"
    wait(5s)
    expect last_mail(since, "ada").header("subject").ends_with("is due 2027-03-16")

    pass_days_to("04-05")
    expect days_mailed(since, "ada") == ["03-10", "03-11", "03-17"]
    expect last_mail(since, "ada").header("subject").ends_with("overdue (due 2027-03-16)")
  })
}

test "a notice that's waiting for the relay is dropped once a later date is agreed" {
  with_final_open(since => {
    set_peer("relay", :down)
    go_to("2027-04-02T09:00:00Z")
    _ = agree("final", "2027-05-14")
    set_peer("relay", :ok)
    expect becomes_true(15m, () => listed_reminders("status=dropped").size == 1)
    expect since.outgoing_calls("MAIL").is_empty()
  })
}

test "an agreed date is rolled off a weekend, and off a holiday that's added later" {
  with_final_open(_ => {
    expect dates_of(agree("final", "2027-07-31"), "final") == "2027-08-02, agreed 2027-07-31"
    set_holidays(["2027-08-02"])
    expect dates_of(page(), "final") == "2027-08-03, agreed 2027-07-31"
    expect final_rows() == ["2027-08-03,reef,Coral reefs,nsf,final,final,2027-07-31,no"]
  })
}

test "a submitted report's date can't be set or taken back, and outlasts its mark" {
  with_final_open(_ => {
    _ = agree("final", "2027-05-14")
    marked = submit("final").body
    expect agree("final", "2027-05-03").status() == 409
    expect take_back_date("final").status() == 409
    expect take_back_date("interim").status() == 200 and page().body == marked
    expect dates_of(unsubmit("final"), "final") == "2027-05-14, agreed 2027-05-14"
  })
}

test "a bad date, an unknown report, a submitted one and an early date are refused in that order" {
  good = `{"date": "2027-05-14"}`
  early = `{"date": "2026-03-31"}`
  cases: [(Str, Str, Int)] = [
    ("reef/reports/final", `{}`, 400),
    ("reef/reports/final", `{"date": null}`, 400),
    ("reef/reports/final", `{"date": "2027-02-30"}`, 400),
    ("reef/reports/final", `{"date": "3000-01-01"}`, 400),
    ("reef/reports/final", early, 400),
    ("reef/reports/annual.1", good, 404),
    ("kelp/reports/final", good, 404),
    ("reef/reports/interim", good, 409),
    ("kelp/reports/final", `{}`, 400),
    ("reef/reports/interim", `{"date": "1899-12-31"}`, 400),
    ("reef/reports/final.x", early, 404),
    ("reef/reports/interim", early, 409),
  ]

  with_final_open(_ => {
    original = page().body
    for (path, body, status) in cases {
      reply = staff().put("/awards/{path}/agreed", body)
      expect reply.status() == status
      if status == 400 { expect reply.text_at("field") == "date" }
    }

    expect take_back_date("annual.1").status() == 404
    expect staff().delete("/awards/kelp/reports/final/agreed").status() == 404
    expect anonymous().put("/awards/reef/reports/final/agreed", good).status() == 401
    expect page().body == original
    expect dates_of(agree("final", "2026-04-01"), "final") == "2026-04-01, agreed 2026-04-01"
  })
}

test "when two people set dates while a third marks a report, each accepted one is kept" {
  with_reef(two_reports, _ => {
    replies = simulate(only: [], () => tasks.map_index(3, at => match at {
      0 => agree("interim", "2027-05-03")
      1 => agree("final", "2027-05-14")
      else => submit("final")
    }))

    expect replies[1].status() is 200 | 409
    final = if replies[1].status() == 200 { "2027-05-14, agreed 2027-05-14" } else { "2027-04-01" }
    expect dates_of(replies[2], "final") == final and dates_of(page(), "final") == final
    expect dates_of(page(), "interim") == "2027-05-03, agreed 2027-05-03"
  })
}

test "saving an award keeps an agreed date, until the last day of its budget period changes" {
  with_reef(reef_award, _ => {
    agreed = "2027-05-03, agreed 2027-05-03"
    set = agree("annual.1", "2027-05-03")
    expect dates_of(set, "annual.1") == agreed and dates_of(set, "annual.2") == "2028-07-31"
    expect dates_of(try_save(reef_award.replace("Coral", "Oyster")), "annual.1") == agreed
    expect dates_of(try_save(reef_award.replace(`"days": 30`, `"days": 60`)), "annual.1") == agreed

    uneven = reef_award.replace(`"roll"`, `"period_ends": ["2027-03-31", "2028-06-30"], "roll"`)
    expect dates_of(try_save(uneven), "annual.1") == "2027-04-30"
    expect dates_of(try_save(reef_award), "annual.1") == "2027-07-30"
  })
}

test "an agreed date is gone for good once its period is renumbered or removed" {
  with_reef(reef_award, _ => {
    original = page().body
    _ = agree("annual.2", "2028-09-01")
    changed = try_save(
      each(
        reef_award.replace("2026-07-01", "2025-07-01"),
        reef_award.replace("2028-06-30", "2027-06-30"),
        reef_award.replace("each_period", "end"),
      )
    )

    expect changed.status() == 200 and not changed.contains("agreed")
    expect try_save(reef_award).body == original
  })
}

test "an agreed date is gone for good once its report or its award is removed" {
  with_reef(two_reports, _ => {
    _ = agree("final", "2027-05-14")
    final_term = `{"kind": "final", "due": {"days": 1}, "after": "end"}`
    removal = each(0..3)
    match removal {
      0 => save_reef(two_reports.replace(", {final_term}", ""))
      1 => save_reef(two_reports.replace(`"after": "end"`, `"after": "each_period"`))
      else => expect staff().delete("/awards/reef").status() == 204
    }

    expect try_save(two_reports).status() == if removal == 2 { 201 } else { 200 }
    expect dates_of(page(), "final") == "2027-04-01"
  })
}

test "a report with no budget period keeps its date, even if the award then starts after it" {
  with_reef(two_reports, _ => {
    _ = agree("final", "2026-04-01")
    later = two_reports.replace("2026-04-01", "2026-05-01").replace("2027-03-31", "2027-04-30")
    expect dates_of(try_save(later), "final") == "2026-04-01, agreed 2026-04-01"
  })
}

test "a submitted report keeps its agreed date, whether its award's save is accepted or refused" {
  with_reef(reef_award, _ => {
    _ = agree("annual.1", "2027-05-03")
    marked = submit("annual.1").body
    expect try_save(reef_award.replace("2026-07-01", "2026-07-15")).status() == 409
    expect try_save(reef_award.replace("each_period", "end")).status() == 409
    expect staff().delete("/awards/reef").status() == 409
    expect try_save(reef_award).body == marked
  })
}

// It adds 14 days to the award.
fn extend_from(effective: Str) -> Reply {
  expect extend(effective, "2027-04-14").status() == 201
  page()
}

fn withdraw(new_end: Str = "2027-04-14") -> Reply {
  staff().delete("/awards/reef/extensions/{new_end}")
}

test "a later extension moves an agreed date that's due from its effective date on" {
  with_final_open(_ => {
    _ = agree("final", "2027-03-13")  // a Saturday
    expect dates_of(extend_from("2027-03-16"), "final") == "2027-03-15, agreed 2027-03-13"
    _ = withdraw()
    expect dates_of(extend_from("2027-03-15"), "final") == "2027-03-29, agreed 2027-03-13"
    expect dates_of(withdraw(), "final") == "2027-03-15, agreed 2027-03-13"
  })
}

test "a date that's set after an extension stands until the next one" {
  with_final_open(_ => {
    _ = extend_from("2027-03-01")
    expect dates_of(agree("final", "2027-05-14"), "final") == "2027-05-14, agreed 2027-05-14"
    expect extend("2027-03-01", "2027-04-28").status() == 201
    expect dates_of(page(), "final") == "2027-05-28, agreed 2027-05-14"
    expect dates_of(agree("final", "2027-05-14"), "final") == "2027-05-14, agreed 2027-05-14"
  })
}

test "once a date is taken back, extensions that were recorded meanwhile judge the term's" {
  with_final_open(_ => {
    (agreed, effective, due) =
      each(("2027-03-15", "2027-04-01", "2027-04-15"), ("2027-05-14", "2027-04-02", "2027-04-01"))
    _ = agree("final", agreed)
    _ = extend_from(effective)
    expect dates_of(take_back_date("final"), "final") == due
  })
}

fn expect_withdrawal_refused(new_end: Str, code: Str) {
  original = page().body
  reply = withdraw(new_end)
  expect reply.status() == 409 and reply.text_at("error") == code and page().body == original
}

test "an extension can only be corrected once the dates that were agreed under it are taken back" {
  with_reef(one_year_award, _ => {
    expect extend("2027-03-01", "2027-09-30").status() == 201
    _ = agree("final", "2027-10-15")
    expect_withdrawal_refused("2027-09-30", "agreed")
    start([])
    expect_withdrawal_refused("2027-09-30", "agreed")
    expect withdraw("2027-09-30").contains("back first")

    _ = take_back_date("final")
    expect withdraw("2027-09-30").status() == 200
    expect extend("2027-03-02", "2027-09-30").status() == 201
    expect dates_of(page(), "final") == "2027-10-01"
    expect dates_of(agree("final", "2027-10-15"), "final") == "2027-10-15, agreed 2027-10-15"
  })
}

test "an extension can be corrected under a submitted report, by taking its mark back first" {
  with_reef(chased_award, _ => {
    expect extend("2027-03-01", "2027-09-30").status() == 201
    expect agree("final", "2027-10-15").status() == 200 and submit("final").status() == 200
    expect_withdrawal_refused("2027-09-30", "agreed")
    refused = take_back_date("final")
    expect refused.status() == 409 and refused.text_at("error") == "submitted"

    expect unsubmit("final").status() == 200 and take_back_date("final").status() == 200
    expect withdraw("2027-09-30").status() == 200
    expect due_dates(extend("2027-03-01", "2027-08-31")) == "final 2027-09-01"

    expect agree("final", "2027-10-15").status() == 200
    marked = submit("final")
    expect dates_of(marked, "final") == "2027-10-15, agreed 2027-10-15"
    expect marked.text_at("deadlines.0.submitted.marked_by") == "ann"
  })
}

test "an agreed date only holds the extensions that were recorded before it was last set" {
  with_reef(one_year_award, _ => {
    _ = agree("final", "2027-05-14")
    _ = extend("2027-03-01", "2027-09-30")
    expect dates_of(page(), "final") == "2027-11-15, agreed 2027-05-14"
    expect dates_of(withdraw("2027-09-30"), "final") == "2027-05-14, agreed 2027-05-14"

    _ = extend("2027-03-01", "2027-09-30")
    _ = agree("final", "2027-10-15")
    _ = extend("2027-09-01", "2027-10-14")
    expect dates_of(page(), "final") == "2027-10-29, agreed 2027-10-15"
    expect_withdrawal_refused("2027-09-30", "not_latest")
    expect dates_of(withdraw("2027-10-14"), "final") == "2027-10-15, agreed 2027-10-15"
    expect_withdrawal_refused("2027-09-30", "agreed")
  })
}

test "when one person sets a date while another withdraws an extension, the date stands" {
  with_final_open(_ => {
    _ = extend_from("2027-03-01")
    replies = simulate(only: [], () => tasks.map_index(2, at => {
      if at == 0 { agree("final", "2027-05-14") } else { withdraw() }
    }))

    was_agreed_under = replies[0].int_at("extensions.size") == 1
    expect replies[1].status() == if was_agreed_under { 409 } else { 200 }
    expect dates_of(page(), "final") == "2027-05-14, agreed 2027-05-14"
  })
}
