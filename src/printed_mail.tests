// What becomes of mail that SMTP=log only printed.
import server/scenarios {
  Checkpoint, becomes_true, day, kill, mail_relay_address, move_clock, set_peer, start, wait,
}
import ./office {
  chased_award, days_mailed, go_to, leads_listed, pass_days_to, save_reef, staff, with_reef,
}

with scenarios

fn start_with_log() {
  start(["SMTP=log"])
  wait(5s)
}

fn start_with_relay() {
  start(["SMTP={mail_relay_address("relay")}"])
  wait(5s)
}

fn count_printed(since: Checkpoint) -> Int {
  since.log_lines().join("\n").count("Award reef: report final is")
}

fn has_last_sent() -> Bool { staff().get("/outstanding").contains("last_sent") }

// Runs the scene on 03-25, when the 7-day reminder has been printed.
fn with_printed_reminder(scene: fn(Checkpoint)) {
  with_reef(chased_award, since => {
    start_with_log()
    go_to("2027-03-25T09:00:00Z")
    expect count_printed(since) == 1 and not has_last_sent()
    expect leads_listed("ada", "printed") == ["7"]
    scene(since)
  })
}

test "a reminder is printed once, and then mailed once by a real relay" {
  with_printed_reminder(since => {
    start_with_log()
    pass_days_to("03-26")
    expect count_printed(since) == 1 and leads_listed("ada", "printed") == ["7"]

    start_with_relay()
    expect days_mailed(since, "ada") == ["03-26"]
    expect leads_listed("ada", "sent") == ["7"] and has_last_sent()

    start_with_log()
    start_with_relay()
    expect count_printed(since) == 1 and days_mailed(since, "ada") == ["03-26"]
  })
}

test "a printed reminder stays so if it's no longer current when a real relay is first used" {
  with_printed_reminder(since => {
    go_to("2027-03-30T09:00:00Z")
    kill()
    move_clock(day)
    start_with_relay()
    expect days_mailed(since, "ada") == ["03-31"]
    expect leads_listed("ada", "sent") == ["1"] and leads_listed("ada", "printed") == ["7"]
  })
}

test "a printed reminder that's queued anew is missed if the real relay is down for too long" {
  with_printed_reminder(since => {
    set_peer("relay", :down)
    start_with_relay()
    expect leads_listed("ada", "queued") == ["7"]

    pass_days_to("03-31")
    go_to("2027-03-31T09:00:00Z")
    set_peer("relay", :ok)
    expect becomes_true(15m, () => leads_listed("ada", "queued").is_empty())
    expect leads_listed("ada", "missed") == ["7"] and leads_listed("ada", "sent") == ["1"]
    expect days_mailed(since, "ada") == ["03-31"]
  })
}

test "a printed notice waits out a quiet day" {
  with_reef(chased_award, since => {
    start_with_log()
    go_to("2027-04-02T09:00:00Z")
    save_reef(chased_award)
    start_with_relay()
    expect count_printed(since) == 1 and since.outgoing_calls("MAIL").is_empty()
    expect leads_listed("ada", "printed") == ["-1"]

    pass_days_to("04-04")
    expect days_mailed(since, "ada") == ["04-03"]
  })
}
