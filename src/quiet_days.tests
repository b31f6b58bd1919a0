// No notice is queued for the rest of the day on which staff edit its award.
import tasks
import server/scenarios { becomes_true, checkpoint, kill, power_loss, set_peer, start, wait }
import ./office {
  add_award, agree, days_mailed, escalated_award, extend, go_to, last_mail, leads_listed,
  listed_reminders, pass_days_to, plus_report, save_reef, set_holidays, staff, submit,
  take_back_date, try_save, unsubmit, with_reef, with_server,
}

with scenarios

// Runs from the submission of reef's report to the taking back of its mark, on 04-20.
fn submit_and_take_back() {
  go_to("2027-03-30T09:00:00Z")
  pass_days_to("04-05")
  _ = submit("final")
  pass_days_to("04-20")
  _ = unsubmit("final")
  go_to("2027-04-20T23:59:50Z")
}

test "when a mark is taken back, the latest notice goes out as the next day begins" {
  with_reef(escalated_award, since => {
    submit_and_take_back()
    expect listed_reminders().size == 2
    wait(10s)
    expect days_mailed(since, "ada") == ["03-31", "04-02", "04-21"]
    expect days_mailed(since, "head") == ["04-21"]
    for name in ["ada", "head"] { expect last_mail(since, name).contains("20 days late") }
    expect leads_listed("ada", "sent") == ["-14", "-1", "1"] and listed_reminders().size == 4
  })
}

test "a report that's marked again on the same day gets no notice" {
  with_reef(escalated_award, since => {
    submit_and_take_back()
    _ = submit("final")
    pass_days_to("04-22")
    expect listed_reminders().size == 2 and since.outgoing_calls("MAIL").size == 2
  })
}

test "an award that's entered late has the day for its old reports to be marked" {
  with_server(() => {
    set_holidays([])
    go_to("2027-04-12T09:00:00Z")
    since = checkpoint()
    interim = `{"kind": "interim", "due": {"days": 12}, "after": "start"}`
    add_award("reef", plus_report(escalated_award, interim))
    wait(1m)
    power_loss()
    start([])
    wait(1m)
    expect submit("interim").text_at("deadlines.0.due") == "2026-04-13"
    go_to("2027-04-12T23:59:50Z")
    expect listed_reminders().is_empty()

    pass_days_to("04-14")
    expect listed_reminders()
      == ["final 2027-04-01 -7 ada@uni.example", "final 2027-04-01 -7 head@uni.example"]
    for name in ["ada", "head"] {
      expect days_mailed(since, name) == ["04-13"]
      expect last_mail(since, name).contains("12 days late")
    }
  })
}

table Request    | status: Int | holds: Bool {
  save           | 200         | true
  extend         | 201         | true
  withdraw       | 200         | true
  take_back      | 200         | true
  set_date       | 200         | true
  set_same_date  | 200         | true
  drop_date      | 200         | true
  drop_no_date   | 200         | false
  mark           | 200         | false
  take_back_none | 200         | false
  save_another   | 201         | false
  bad_save       | 400         | false
  lose_submitted | 409         | false
  bad_extension  | 400         | false
  bad_withdrawal | 404         | false
  bad_take_back  | 404         | false
  early_date     | 400         | false
  marked_date    | 409         | false
}

const distant_report = `{"id": "open", "kind": "interim", "due": {"days": 900}, "after": "end"}`

// Besides its final report, it has two that aren't due for years.
const three_reports = plus_report(
  plus_report(escalated_award, distant_report),
  distant_report.replace("open", "marked"),
)

fn Request.make(self) -> Int {
  reply = match self {
    :save => try_save(three_reports)
    :extend => extend("2027-06-01", "2027-12-31")
    :withdraw => staff().delete("/awards/reef/extensions/2027-09-30")
    :take_back => unsubmit("marked")
    :set_date => agree("open", "2030-06-04")
    :set_same_date => agree("open", "2030-06-03")
    :drop_date => take_back_date("open")
    :drop_no_date => take_back_date("final")
    :mark => submit("open")
    :take_back_none => unsubmit("open")
    :save_another => staff().put("/awards/kelp", escalated_award)
    :bad_save => try_save(three_reports.replace("nsf", "nih"))
    :lose_submitted => try_save(escalated_award)
    :bad_extension => extend("2072-06-01", "2027-12-31")
    :bad_withdrawal => staff().delete("/awards/reef/extensions/2027-12-31")
    :bad_take_back => unsubmit("unknown")
    :early_date => agree("open", "2026-03-31")
    :marked_date => agree("marked", "2030-06-03")
  }

  reply.status()
}

// Runs the scene on 04-02, when the final report is due. Without the holiday, it's a day late.
fn with_notice_behind_holiday(scene: fn()) {
  with_reef(three_reports, _ => {
    set_holidays(["2027-04-01"])
    expect agree("open", "2030-06-03").status() == 200
    expect extend("2027-06-01", "2027-09-30").status() == 201 and submit("marked").status() == 200
    go_to("2027-04-02T09:00:00Z")
    scene()
  })
}

test "just the edits that the rule names hold notices, and changing holidays doesn't" {
  set_time_limit(120s)
  with_notice_behind_holiday(() => {
    request = each(Request.all)
    expect request.make() == request.status
    set_holidays([])
    wait(5s)
    expect leads_listed("ada", "sent").has("-1") == not request.holds
    pass_days_to("04-03")
    expect listed_reminders("award=reef").has("final 2027-04-01 -1 ada@uni.example")
  })
}

test "when two people take back a mark while a third marks a report, the day is still quiet" {
  set_time_limit(120s)
  with_notice_behind_holiday(() => {
    requests: [Request] = [:take_back, :mark, :take_back]
    expect simulate(only: [], () => tasks.map_index(3, at => requests[at].make())) == [200; 3]
    set_holidays([])
    wait(5s)
    expect not leads_listed("ada", "sent").has("-1")
  })
}

test "a quiet day holds neither a reminder nor a notice that's already queued" {
  with_reef(escalated_award, since => {
    set_peer("relay", :down)
    go_to("2027-04-02T09:00:00Z")
    interim = `{"kind": "interim", "due": {"days": 2}, "after": "end"}`
    save_reef(plus_report(escalated_award, interim))
    set_peer("relay", :ok)
    expect becomes_true(15m, () => days_mailed(since, "ada") == ["04-02", "04-02"])
    expect leads_listed("ada", "sent") == ["-1", "1"]
  })
}

test "a dropped notice isn't queued again until the quiet day is over" {
  with_reef(escalated_award, since => {
    set_peer("relay", :down)
    go_to("2027-04-02T09:00:00Z")
    _ = submit("final")
    set_peer("relay", :ok)
    expect becomes_true(15m, () => leads_listed("ada", "dropped") == ["-1"])
    _ = unsubmit("final")
    wait(1m)
    pass_days_to("04-04")
    expect days_mailed(since, "ada") == ["04-03"]
  })
}

test "a quiet day ends at the office's midnight" {
  with_server(() => {
    start(["TIME_ZONE=America/Chicago"])
    set_holidays([])
    go_to(each("2027-04-12T05:00:00Z", "2027-04-13T04:00:00Z"))
    add_award("reef", escalated_award)
    go_to("2027-04-13T04:59:50Z")
    expect listed_reminders().is_empty()
    wait(10s)
    expect listed_reminders("status=sent").size == 2
  })
}

test "an edit under a clock that's years fast doesn't hold notices once it's put right" {
  with_server(() => {
    set_holidays([])
    go_to("2035-01-01T09:00:00Z")
    add_award("reef", escalated_award)
    go_to("2027-04-01T23:58:00Z")
    wait(3m)
    expect leads_listed("ada", "sent") == ["-1", "1"]
  })
}
