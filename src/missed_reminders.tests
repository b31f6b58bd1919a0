// What becomes of a reminder that the relay never takes.
import server/scenarios { becomes_true, checkpoint, day, kill, move_clock, wait, set_peer, start }
import ./office {
  add_award, edited, go_to, listed_reminders, one_year_award, save_reef, set_holidays, staff,
  submit, with_reef,
}
import ./played_relay {
  Step, close_relay, completes_message, hear_through, hold_before_message, open_relay, relay_says,
  start_with_played_relay,
}

with scenarios

const week_before = "final 2027-04-01 7 ada@uni.example"
const day_before = "final 2027-04-01 1 ada@uni.example"

// Opens the relay for the service's next try, and gives `reply` to the step `last`. Returns what
// the service sent at that step, or none if it doesn't call.
fn answer_next_try(last: Step, reply: Str) -> Text? {
  open_relay()
  heard = hear_through(last, patience: 11m)
  relay_says(reply)
  close_relay()
  (try heard)[last]
}

fn deny_relaying() {
  expect answer_next_try(:address, "554 5.7.1 Relay access denied") is some(line)
    and line.contains("RCPT TO:<ada@uni.example>")
}

fn take_mail() -> Text? { answer_next_try(:message, "250 taken") }

test "a reminder that the relay denies until its time has passed is missed, and stays so" {
  with_reef(one_year_award, _ => {
    start_with_played_relay()
    add_award("kelp", one_year_award)
    go_to("2027-03-25T09:00:00Z")
    deny_relaying()
    expect listed_reminders("status=queued") == [week_before, week_before]

    expect staff().put("/awards/kelp/reports/final/submitted", "").status() == 200
    deny_relaying()
    expect becomes_true(15m, () => listed_reminders("award=kelp&status=dropped") == [week_before])

    go_to("2027-03-31T00:00:00Z")
    expect take_mail() is some(mail) and mail.contains("Award reef: report final is due 2027-04-01")
    expect take_mail() is none
    expect listed_reminders("status=sent") == [day_before]
    expect listed_reminders("award=reef&status=dropped").is_empty()
    expect listed_reminders("award=reef&status=missed") == [week_before]

    _ = submit("final")
    go_to("2027-04-02T00:00:00Z")
    expect listed_reminders("status=missed") == [week_before] and listed_reminders().size == 3
  })
}

// What staff may do while the 7-day reminder is queued, and what that then has to end as.
table Edit      | status: Str {
  nothing       | "missed"
  title         | "missed"
  address_case  | "missed"
  other_lead    | "missed"
  other_holiday | "missed"
  address       | "dropped"
  lead          | "dropped"
  report_id     | "dropped"
  due_date      | "dropped"
  submission    | "dropped"
  removal       | "dropped"
}

fn Edit.make(self) {
  match self {
    :nothing => {}
    :title => save_reef(edited(one_year_award, "Coral", "Oyster"))
    :address_case => save_reef(edited(one_year_award, "ada@", "ADA@"))
    :other_lead => save_reef(edited(one_year_award, "[7, 1]", "[7, 2]"))
    :other_holiday => set_holidays(["2027-03-31"])
    :address => save_reef(edited(one_year_award, "ada@", "bo@"))
    :lead => save_reef(edited(one_year_award, "[7, 1]", "[8, 1]"))
    :report_id => save_reef(edited(one_year_award, `"kind"`, `"id": "last", "kind"`))
    :due_date => set_holidays(["2027-04-01"])
    :submission => expect submit("final").status() == 200
    :removal => expect staff().delete("/awards/reef").status() == 204
  }
}

// Runs the scene with the 7-day reminder queued, and the relay down.
fn with_waiting_reminder(scene: fn()) {
  with_reef(one_year_award, _ => {
    set_peer("relay", :down)
    go_to("2027-03-25T09:00:00Z")
    expect listed_reminders("status=queued") == [week_before]
    scene()
  })
}

test "an unsent reminder is missed if its award still asks for it, and is otherwise dropped" {
  set_time_limit(120s)
  with_waiting_reminder(() => {
    change = each(Edit.all)
    change.make()
    go_to(each("2027-03-31T09:00:00Z", "2027-04-02T09:00:00Z"))
    expect becomes_true(15m, () => not listed_reminders("status=queued").has(week_before))
    expect listed_reminders("status={change.status}") == [week_before]
  })
}

test "a missed reminder is sent after all if it becomes current again" {
  with_waiting_reminder(() => {
    since = checkpoint()
    go_to("2027-03-31T09:00:00Z")
    expect becomes_true(15m, () => listed_reminders("status=missed") == [week_before])

    save_reef(edited(one_year_award, "[7, 1]", "[7]"))
    set_peer("relay", :ok)
    expect becomes_true(15m, () => listed_reminders("status=sent") == [week_before])
    go_to("2027-04-02T09:00:00Z")
    expect since.outgoing_calls("MAIL").size == 1 and listed_reminders("status=missed").is_empty()
  })
}

test "a reminder is missed if the service is stopped until after the due date" {
  with_waiting_reminder(() => {
    since = checkpoint()
    kill()
    move_clock(day * 8)
    set_peer("relay", :ok, optional: true)
    start([])
    expect becomes_true(15m, () => listed_reminders("status=missed") == [week_before])
    expect listed_reminders().size == 1 and since.outgoing_calls("MAIL").is_empty()
  })
}

test "a reminder whose time passes while the relay is being slow is missed, and isn't completed" {
  with_reef(one_year_award, _ => {
    start_with_played_relay()
    open_relay()
    go_to("2027-04-01T23:58:00Z")
    hold_before_message()

    wait(3m)
    expect not completes_message()
    expect becomes_true(15m, () => listed_reminders("status=missed") == [day_before])
  })
}

test "a reminder that a fast clock queued early is missed until its day really comes" {
  with_waiting_reminder(() => {
    go_to("2027-03-20T09:00:00Z")
    expect becomes_true(15m, () => listed_reminders("status=missed") == [week_before])

    set_peer("relay", :ok)
    go_to("2027-03-25T00:00:00Z")
    expect becomes_true(15m, () => listed_reminders("status=sent") == [week_before])
  })
}
