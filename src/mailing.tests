import server/scenarios {
  becomes_true, checkpoint, kill, last_as_reply, mail_relay_address, move_clock, run_command,
  set_peer, start, wait,
}
import ./office {
  add_award, chased_award, days_mailed, edited, extend, go_to, last_mail, listed_reminders,
  reef_award, save_reef, set_holidays, staff, submit, try_save, unsubmit, with_reef,
}
import ./played_relay {
  Step, close_relay, completes_message, hear_through, open_relay, relay_says,
  start_with_played_relay, take_call,
}

with scenarios

test "each investigator is mailed once at each lead time" {
  with_reef(reef_award, since => {
    var lead_times_passed = 0
    for date in ["2027-03-02", "2027-03-18", "2027-03-25", "2027-03-31"] {
      go_to("{date}T00:00:00Z")
      lead_times_passed += 1
      for name in ["ada", "bo"] {
        expect since.outgoing_calls("MAIL {name}@uni.example").size == lead_times_passed
      }
    }

    go_to("2027-04-01T00:00:00Z")
    expect since.outgoing_calls("MAIL").size == 8 and listed_reminders("status=sent").size == 8

    email = last_as_reply(since.outgoing_calls("MAIL ada@uni.example"))
    expect email.header("subject") == "Award reef: report interim is due 2027-04-01"
    expect email.contains("Dear Ada")
      and email.contains("Thursday, April 1, 2027")
      and email.contains("Coral reefs")
  })
}

test "editing or entering an award again doesn't repeat its reminders" {
  with_reef(reef_award, since => {
    go_to("2027-03-02T09:00:00Z")
    save_reef(reef_award.replace("ada@", "Ada@"))
    wait(5s)
    expect staff().delete("/awards/reef").status() == 204
    add_award("reef", reef_award)
    wait(5s)
    expect since.outgoing_calls("MAIL").size == 2
  })
}

test "a new due date or report id is announced, but a date that's moved back isn't again" {
  with_reef(chased_award, since => {
    go_to("2027-03-25T09:00:00Z")
    go_to("2027-03-26T09:00:00Z")
    set_holidays(["2027-04-01"])
    wait(1m)
    expect days_mailed(since, "ada") == ["03-25", "03-26"]
    expect last_mail(since, "ada").header("subject") == "Award reef: report final is due 2027-04-02"

    set_holidays([])
    wait(1m)
    expect days_mailed(since, "ada") == ["03-25", "03-26"]

    save_reef(edited(chased_award, `"kind"`, `"id": "last", "kind"`))
    wait(1m)
    expect days_mailed(since, "ada") == ["03-25", "03-26", "03-26"]
    expect last_mail(since, "ada").header("subject") == "Award reef: report last is due 2027-04-01"
  })
}

test "reminders wait for a relay that's down" {
  with_reef(reef_award, since => {
    set_peer("relay", :down)
    go_to("2027-03-02T09:00:00Z")
    expect listed_reminders("status=queued").size == 2

    set_peer("relay", :ok)
    expect becomes_true(15m, () => listed_reminders("status=sent").size == 2)
    expect since.outgoing_calls("MAIL").size == 2
  })
}

test "a waiting reminder is dropped if its report is submitted, moved or removed" {
  with_reef(reef_award, since => {
    set_peer("relay", :down)
    go_to("2027-03-02T09:00:00Z")
    reply = match each(0..3) {
      0 => submit("interim")
      1 => extend("2027-03-01", "2028-12-31")
      else => staff().delete("/awards/reef")
    }

    expect reply.status() < 300
    set_peer("relay", :ok)
    expect becomes_true(15m, () => listed_reminders("status=dropped").size == 2)
    expect since.outgoing_calls("MAIL").is_empty()
  })
}

test "a dropped reminder is sent after all if the report wasn't really submitted" {
  with_reef(reef_award, since => {
    set_peer("relay", :down)
    go_to("2027-03-02T09:00:00Z")
    _ = submit("interim")
    set_peer("relay", :ok)
    expect becomes_true(15m, () => listed_reminders("status=dropped").size == 2)

    _ = unsubmit("interim")
    expect becomes_true(15m, () => listed_reminders("status=sent").size == 2)
    expect since.outgoing_calls("MAIL").size == 2
  })
}

// Has the service call with a single reminder, so that the test can play the relay by hand.
fn await_call() {
  kill()
  start_with_played_relay()
  open_relay()
  _ = try_save(reef_award.replace(`{"name": "Ada", "email": "ada@uni.example"},`, ""))
  move_clock(24h)
}

// Plays the relay up to the line that names the sender.
fn greet() {
  await_call()
  expect Step.hello.hear().starts_with("EHLO")
  expect Step.sender.hear().starts_with("MAIL FROM:<research@uni.example>")
}

// Goes on to the line that names its recipient.
fn begin_conversation() {
  greet()
  expect Step.address.hear().starts_with("RCPT TO:<bo@uni.example>")
}

test "a mail isn't completed if its report is submitted while the relay is being slow" {
  with_reef(reef_award, _ => {
    begin_conversation()
    expect Step.data.hear().starts_with("DATA")
    is_submitted = each(true, false)
    if is_submitted { _ = submit("interim") }
    expect completes_message() == not is_submitted
  })
}

// Plays a relay that takes the mail, and pauses this long before each of its six replies.
fn expect_sent_despite(pauses: [Duration]) {
  expected: [Str] = ["EHLO", "MAIL FROM", "RCPT TO", "DATA", "\r\n.\r\n"]
  with_reef(reef_award, _ => {
    await_call()
    take_call()
    for at, step in Step.all {
      wait(pauses[at])
      expect step.hear().contains(expected[at])
    }

    wait(pauses[5])
    expect relay_says("250 taken") is some(line) and line.contains("QUIT")
    close_relay()
    expect becomes_true(1m, () => listed_reminders("status=sent").size == 1)
  })
}

test "a relay that takes half a minute to greet gets the mail" {
  expect_sent_despite([30s, 0s, 0s, 0s, 0s, 0s])
}

test "a relay that takes 13 seconds over each reply gets the mail" { expect_sent_despite([13s; 6]) }

// SMTP lets a relay take five minutes over each reply (RFC 5321, 4.5.3.2).
type PauseSeconds = Int where 0 <= it < 295

test "a relay gets the mail however it spends the time that SMTP allows" (
  pauses: [PauseSeconds; 6],
) {
  set_time_limit(120s)
  expect_sent_despite(pauses.map(seconds => 1s * seconds))
}

test "a relay that takes nearly five minutes over every reply gets the mail" {
  expect_sent_despite([295s; 6])
}

test "a relay that stays silent is given up on, and the reminder is offered again" {
  with_reef(reef_award, _ => {
    begin_conversation()
    wait(301s)
    open_relay()
    expect hear_through(:hello, patience: 2m) is some(heard) and heard[:hello].starts_with("EHLO")
    expect listed_reminders("status=queued").size == 1
  })
}

test "an address that the relay rejects is listed as refused" {
  with_reef(reef_award, _ => {
    begin_conversation()
    relay_says("550 5.1.1 no such user")
    close_relay()
    expect becomes_true(1m, () => listed_reminders("status=refused").size == 1)
  })
}

test "a reminder stays queued if the relay rejects its sender before it hears the address" {
  with_reef(reef_award, _ => {
    greet()
    relay_says("550 Sender verify failed")
    close_relay()
    wait(5s)
    expect listed_reminders("status=queued").size == 1
  })
}

test "a mail that the relay has had in full isn't offered again, even if it says to try later" {
  with_reef(reef_award, _ => {
    begin_conversation()
    _ = Step.data.hear()
    expect completes_message()
    relay_says("451 4.3.0 try later")
    open_relay()
    expect hear_through(:hello, patience: 11m) is none
    expect listed_reminders("status=unconfirmed").size == 1
  })
}

test "a reminder waits for a relay that wants a login, and is sent once that's mended" {
  with_reef(reef_award, _ => {
    greet()
    relay_says("530 5.7.0 log in first")
    close_relay()
    wait(5s)
    expect listed_reminders("status=queued").size == 1

    since = checkpoint()
    start([
      "SMTP={mail_relay_address("relay")}",
      "SMTP_TLS=true",
      "SMTP_LOGIN=office:secret@{relay_host()}",
    ])
    expect becomes_true(15m, () => listed_reminders("status=sent").size == 1)
    expect since.outgoing_calls("MAIL").size == 1
  })
}

fn relay_host() -> Text { mail_relay_address("relay").cut_last(':').0 }

test "it won't start with settings that would send mail or a password to the wrong place" {
  cases: [(Str, Int, Str)] = [
    ("SMTP_TLS=false", 1, "has to be on this machine"),
    ("SMTP_TLS=flase", 2, "SMTP_TLS has to be true or false"),
    ("SMTP_LOGIN=office:hunter2@other.example", 1, "for another host"),
    ("SMTP_LOGIN=office:hunter2", 1, "user:password@HOST"),
  ]

  with_reef(reef_award, _ => {
    kill()
    for (setting, exit_code, reason) in cases {
      ended = run_command("SMTP=relay.uni.example:587 {setting}")
      expect ended.exit_code == exit_code and ended.stderr.contains(reason)
      expect not ended.stderr.contains("hunter2")
    }
  })
}

test "with SMTP=log, each reminder is printed once and listed as printed" {
  with_reef(reef_award, _ => {
    kill()
    start(["SMTP=log"])
    since = checkpoint()
    go_to("2027-03-02T09:00:00Z")
    wait(1m)
    expect listed_reminders("status=printed").size == 2
    expect since.log_lines().join("\n").count("report interim is due 2027-04-01") == 2
    expect since.outgoing_calls("MAIL").is_empty()
  })
}
