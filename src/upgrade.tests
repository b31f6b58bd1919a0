import server/scenarios { Checkpoint, checkpoint, kill, power_loss, start, write_file }
import ./office {
  agree, take_back_date, days_mailed, due_dates, escalated_award, go_to, listed_reminders,
  one_year_award, outstanding, pass_days_to, save_reef, set_holidays, staff, with_server,
}

with scenarios

// Stops the service, and puts these files in the folder `old`.
fn stop_and_load(files: [(Str, [u8])]) {
  kill()
  for (name, bytes) in files { write_file("old/{name}", bytes) }
}

// Restarts the service on these files, and returns a checkpoint from just before it opened them.
fn start_on(files: [(Str, [u8])]) -> ignorable Checkpoint {
  stop_and_load(files)
  since = checkpoint()
  start(["DATA=old"])
  since
}

// The last release without cutoffs wrote this. Each of its awards is `one_year_award`.
// - reef's sponsor, nsf, has the holiday 2027-04-01. It's extended to 2027-09-30 from 2027-04-02.
// - kelp has the same extension, but its sponsor, nih, has no holidays.
// - typo, of nih, is extended to 2027-09-30 from 2072-03-01, and to 2027-12-31 from 2001-03-01.
const old_data = embed "../test/data_before_cutoffs/"

fn all_due_dates() -> List<Text> {
  ["reef", "kelp", "typo"].map(id => due_dates(staff().get("/awards/{id}")))
}

fn expect_steady_dates() {
  expect all_due_dates() == ["final 2027-10-01", "final 2027-04-01", "final 2027-07-02"]

  set_holidays([])
  expect staff().put("/sponsors/nih", `{"name": "NIH", "holidays": ["2027-04-01"]}`).status() == 200
  power_loss()
  start([])
  expect all_due_dates() == ["final 2027-10-01", "final 2027-04-02", "final 2027-07-02"]
}

test "stored extensions are judged by their sponsor's holidays at the upgrade" {
  with_server(() => {
    start_on(old_data)
    expect_steady_dates()
  })
}

test "an upgrade that's cut short is finished by the next start" {
  set_time_limit(5m)
  with_server(() => {
    stop_and_load(old_data)
    simulate(() => start(["DATA=old"]))
    expect_steady_dates()
  })
}

test "stored extensions with mistyped effective dates stay, and their award can be saved" {
  with_server(() => {
    start_on(old_data)
    saved =
      staff().put("/awards/typo", one_year_award.replace("nsf", "nih").replace("Coral", "Oyster"))
    expect saved.status() == 200 and saved.int_at("extensions.size") == 2
    expect saved.json_at("extensions.0") == `{"effective":"2072-03-01","new_end":"2027-09-30"}`
  })
}

// The last release without notices wrote this. Its award reef is `one_year_award`, but with a lead
// time of 90 days, whose reminder was sent on 2027-01-07.
const unchased_data = embed "../test/data_before_chasing/"

test "a stored award's overdue report is listed, and isn't chased until staff ask for that" {
  with_server(() => {
    go_to("2027-04-08T09:00:00Z")
    since = start_on(unchased_data)
    expect outstanding() == ["reef final -7"]
    expect staff().get("/outstanding").text_at("reports.0.last_sent").starts_with("2027-01-07")
    expect staff().get("/awards/reef").json_at("chase_days") == "[]"
    pass_days_to("04-10")
    expect since.outgoing_calls("MAIL").is_empty() and listed_reminders().size == 1

    save_reef(escalated_award)
    pass_days_to("04-11")
    expect days_mailed(since, "ada") == ["04-11"] and days_mailed(since, "head") == ["04-11"]
  })
}

// The last release without agreed dates wrote this, and gave these replies for it. Its award reef
// has an extension, a submitted report, and a reminder and a notice that are sent and still
// current.
const unagreed_data = embed "../test/data_before_agreed/"
const unagreed_page: [u8] = embed "../test/replies_before_agreed/page.json"
const unagreed_calendar: [u8] = embed "../test/replies_before_agreed/calendar.csv"

test "an award that was stored before agreed dates reads as it did, and repeats no mail" {
  with_server(() => {
    since = start_on(unagreed_data)
    expect staff().get("/awards/reef").bytes() == unagreed_page
    expect staff().get("/calendar.csv").bytes() == unagreed_calendar
    pass_days_to("03-03")

    expect agree("final", "2027-12-01").text_at("deadlines.3.due") == "2027-12-01"
    expect take_back_date("final").bytes() == unagreed_page
    pass_days_to("03-05")
    expect since.outgoing_calls("MAIL").is_empty() and listed_reminders("status=sent").size == 2
  })
}

// The last release that never retried a refusal wrote this, and gave these replies for it. Its
// award reef has a submitted report, and a date that was agreed under an extension. It has four
// current reminders: sent, unconfirmed, refused at the address and refused after the last line.
const unretried_data = embed "../test/data_before_retries/"
const unretried_page: [u8] = embed "../test/replies_before_retries/page.json"
const unretried_calendar: [u8] = embed "../test/replies_before_retries/calendar.csv"
const unretried_reminders: [u8] = embed "../test/replies_before_retries/reminders.json"

test "data from before refusals were retried reads as it did, and none of its mail is offered again" {
  with_server(() => {
    since = start_on(unretried_data)
    expect staff().delete("/awards/reef/extensions/2027-09-30").text_at("error") == "agreed"
    expect agree("final", "2027-04-01").status() == 200
    pass_days_to("03-03")

    expect staff().get("/awards/reef").bytes() == unretried_page
    expect staff().get("/calendar.csv").bytes() == unretried_calendar
    expect staff().get("/reminders").bytes() == unretried_reminders
    expect since.outgoing_calls("MAIL").is_empty()
  })
}
