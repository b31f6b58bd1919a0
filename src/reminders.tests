import server/scenarios { day, kill, move_clock, start, wait }
import ./office {
  extend, go_to, listed_reminders, reef_award, set_holidays, staff, submit, unsubmit, with_reef,
}

with scenarios

test "each investigator's reminder is queued on its day" {
  with_reef(reef_award, _ => {
    go_to("2027-03-01T23:59:00Z")
    expect listed_reminders().is_empty()

    wait(2m)
    expect listed_reminders()
      == ["interim 2027-04-01 30 ada@uni.example", "interim 2027-04-01 30 bo@uni.example"]

    go_to("2027-03-17T23:59:00Z")
    expect listed_reminders().size == 2
    wait(2m)
    expect listed_reminders().has("interim 2027-04-01 14 bo@uni.example")
  })
}

test "a day begins in the office's time zone" {
  with_reef(reef_award, _ => {
    kill()
    start(["TIME_ZONE=America/Chicago"])
    set_holidays(["2027-01-01"])
    go_to("2027-03-02T05:59:00Z")
    expect listed_reminders().is_empty()
    wait(2m)
    expect listed_reminders().size == 2
  })
}

test "after an outage, only the latest reminder is queued, and none once the report is due" {
  with_reef(reef_award, _ => {
    kill()
    move_clock(day * 26)
    start([])
    wait(5s)
    expect listed_reminders()
      == ["interim 2027-04-01 7 ada@uni.example", "interim 2027-04-01 7 bo@uni.example"]

    go_to("2027-04-02T00:00:00Z")
    expect listed_reminders().size == 2
  })
}

test "a submitted report has no reminders until the mark is taken back" {
  with_reef(reef_award, _ => {
    _ = submit("interim")
    go_to("2027-03-03T09:00:00Z")
    expect listed_reminders().is_empty()

    _ = unsubmit("interim")
    wait(5s)
    expect listed_reminders().size == 2
  })
}

test "reminders follow a due date that an extension or a holiday has moved" {
  with_reef(reef_award, _ => {
    _ = extend("2027-03-01", "2028-07-30")
    go_to("2027-04-02T09:00:00Z")
    expect listed_reminders()[0] == "interim 2027-04-30 30 ada@uni.example"

    set_holidays(["2027-04-30"])
    go_to("2027-04-03T09:00:00Z")
    expect listed_reminders().has("interim 2027-05-03 30 ada@uni.example")
    expect listed_reminders().size == 4
  })
}

test "an award can have its own lead times, and reminders can be listed by award" {
  with_reef(reef_award, _ => {
    _ = staff().put("/awards/kelp", reef_award.replace(`"roll"`, `"lead_days": [60], "roll"`))
    go_to("2027-03-02T09:00:00Z")
    expect listed_reminders("award=kelp")
      == ["interim 2027-04-01 60 ada@uni.example", "interim 2027-04-01 60 bo@uni.example"]

    next = staff().get("/reminders?limit=3").text_at("next")
    expect listed_reminders("from={next}") == ["interim 2027-04-01 30 bo@uni.example"]
  })
}

test "reminders still go out after the clock has been years fast" {
  with_reef(reef_award, _ => {
    go_to("2035-01-01T00:00:00Z")
    wait(each(0s, 5m))
    go_to("2027-03-01T23:50:00Z")
    wait(9m)
    expect listed_reminders().is_empty()
    wait(2m)
    expect listed_reminders().size == 2
  })
}

test "a change of time zone holds for an award that's already waiting" {
  with_reef(reef_award, _ => {
    wait(5s)
    kill()
    start(["TIME_ZONE=Asia/Tokyo"])
    go_to("2027-03-01T14:59:00Z")
    expect listed_reminders().is_empty()
    wait(2m)
    expect listed_reminders().size == 2
  })
}
