// Overdue notices to an award's investigators.
import server/scenarios { becomes_true, kill, power_loss, set_peer, start, wait }
import ./office {
  award_with, days_mailed, extend, go_to, last_mail, leads_listed, listed_reminders, one_year_award,
  pass_days_to, save_reef, set_holidays, staff, submit, try_save, with_reef,
}
import ./played_relay {
  completes_message, hold_before_message, open_relay, start_with_played_relay,
}

with scenarios

const chased = award_with(`"chase_days": [14, 1, 7]`)

test "an investigator gets one notice as each chase day begins, across restarts" {
  with_reef(chased, since => {
    go_to("2027-03-30T09:00:00Z")
    for day in ["04-02", "04-08", "04-16"] {
      pass_days_to(day)
      power_loss()
      start([])
    }

    go_to("2029-01-01T00:00:00Z")
    expect days_mailed(since, "ada") == ["03-31", "04-02", "04-08", "04-15"]
    expect leads_listed("ada", "sent") == ["-14", "-7", "-1", "1"]
  })
}

test "a notice names the award, the report, how late it is and every investigator" {
  with_reef(chased.replace(`}],`, `}, {"name": "Bo Li", "email": "bo@uni.example"}],`), since => {
    go_to("2027-04-02T00:00:00Z")
    for name in ["ada", "bo"] {
      email = last_mail(since, name)
      expect email.header("subject") == "Award reef: report final is overdue (due 2027-04-01)"
      for part in ["Coral reefs", "Report: final", "April 1, 2027", "1 day late", "Ada; Bo Li"] {
        expect email.body.contains(part)
      }
    }
  })
}

test "a chase day begins in the office's time zone" {
  with_reef(chased, since => {
    start(["TIME_ZONE=America/Chicago"])
    go_to("2027-04-02T04:59:50Z")
    expect leads_listed("ada", "sent") == ["1"]
    wait(10s)
    expect last_mail(since, "ada").contains("1 day late")
  })
}

test "after an outage only the latest notice is sent, however long ago its day was" {
  with_reef(chased, since => {
    go_to("2029-04-01T00:00:00Z")
    expect listed_reminders() == ["final 2027-04-01 -14 ada@uni.example"]
    expect last_mail(since, "ada").contains("731 days late")
  })
}

test "a submitted report gets no more notices" {
  with_reef(chased, since => {
    go_to("2027-04-05T09:00:00Z")
    _ = submit("final")
    pass_days_to("04-16")
    expect days_mailed(since, "ada") == ["04-05"]
  })
}

// What staff may do while the day-1 notice is queued, and what that has to end as on day 7.
table Edit    | status: Str {
  nothing     | "missed"
  other_chase | "missed"
  chase       | "dropped"
  address     | "dropped"
  holiday     | "dropped"
  extension   | "dropped"
  submission  | "dropped"
}

fn Edit.make(self) {
  match self {
    :nothing => {}
    :other_chase => save_reef(chased.replace("[14, 1, 7]", "[1, 5]"))
    :chase => save_reef(chased.replace("[14, 1, 7]", "[7]"))
    :address => save_reef(chased.replace("ada@", "bo@"))
    :holiday => set_holidays(["2027-04-01"])
    :extension => expect extend("2027-03-15", "2027-09-30").status() == 201
    :submission => expect submit("final").status() == 200
  }
}

const first_notice = "final 2027-04-01 -1 ada@uni.example"

test "an unsent notice is missed if only a later chase day overtook it, and is otherwise dropped" {
  set_time_limit(120s)
  with_reef(chased, _ => {
    set_peer("relay", :down)
    go_to("2027-04-02T09:00:00Z")
    expect listed_reminders("status=queued") == [first_notice]

    change = each(Edit.all)
    change.make()
    go_to("2027-04-08T09:00:00Z")
    expect becomes_true(15m, () => listed_reminders("status={change.status}") == [first_notice])
  })
}

test "a notice that a fast clock queued early is missed until its day really comes" {
  with_reef(chased, since => {
    set_peer("relay", :down)
    go_to("2027-04-02T09:00:00Z")
    go_to("2027-03-20T09:00:00Z")
    set_peer("relay", :ok)
    expect becomes_true(15m, () => listed_reminders("status=missed") == [first_notice])
    go_to("2027-04-02T00:00:00Z")
    expect becomes_true(15m, () => days_mailed(since, "ada") == ["04-02"])
  })
}

test "a notice isn't completed if its report stops being overdue while the relay is being slow" {
  with_reef(chased, _ => {
    start_with_played_relay()
    open_relay()
    go_to("2027-04-02T09:00:00Z")
    hold_before_message()

    change = each(Edit.nothing, Edit.holiday, Edit.extension, Edit.submission)
    change.make()
    expect completes_message() == (change is :nothing)
  })
}

test "an award shows its chase days, which are none by default, and bad ones are refused" {
  with_reef(chased, _ => {
    cases: [(Str, Str)] = [
      ("[0]", "chase_days[0]"),
      ("[1, 367]", "chase_days[1]"),
      ("[1.5]", "chase_days[0]"),
      ("[1, 2, 3, 4, 5, 6, 7, 8, 9, 10, 11]", "chase_days"),
    ]

    for (days, field) in cases {
      reply = try_save(award_with("\"chase_days\": {days}"))
      expect reply.status() == 400 and reply.text_at("field") == field
    }

    expect staff().get("/awards/reef").json_at("chase_days") == "[14,1,7]"
    save_reef(award_with(`"chase_days": [1, 2, 3, 4, 5, 6, 7, 8, 9, 366]`))
    expect try_save(one_year_award).json_at("chase_days") == "[]"
  })
}
