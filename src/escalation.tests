// Overdue notices to an award's contacts.
import server/scenarios { becomes_true, power_loss, send_sigterm, set_peer, start }
import ./office {
  days_mailed, escalated_award, extend, go_to, last_mail, leads_listed, one_year_award,
  pass_days_to, save_reef, set_holidays, staff, try_save, with_reef,
}

with scenarios

const head = `{"name": "Dept Head", "email": "head@uni.example"}`

test "a contact gets the later notices and no reminders, once each across restarts" {
  with_reef(escalated_award, since => {
    go_to("2027-03-30T09:00:00Z")
    for day in ["04-01", "04-08", "04-15"] {
      pass_days_to(day)
      if day == "04-08" { power_loss() } else { send_sigterm() }
      start([])
    }

    pass_days_to("06-01")
    expect days_mailed(since, "ada") == ["03-31", "04-02", "04-08", "04-15"]
    expect days_mailed(since, "head") == ["04-08", "04-15"]
    expect since.outgoing_calls("MAIL").size == 6
    expect leads_listed("ada", "sent") == ["-14", "-7", "-1", "1"]

    email = last_mail(since, "head")
    expect email.header("subject") == "Award reef: report final is overdue (due 2027-04-01)"
    for part in ["Dear Dept Head", "as a contact", "Coral reefs", "14 days late", ": Ada"] {
      expect email.body.contains(part)
    }
  })
}

test "notices follow a due date that an extension has moved" {
  with_reef(escalated_award, since => {
    go_to("2027-03-30T09:00:00Z")
    pass_days_to("04-05")
    expect extend("2027-03-15", "2027-09-30").text_at("deadlines.0.due") == "2027-10-01"
    pass_days_to("04-16")
    go_to("2027-09-29T09:00:00Z")
    pass_days_to("10-03")
    expect days_mailed(since, "ada") == ["03-31", "04-02", "09-30", "10-02"]
    expect days_mailed(since, "head").is_empty()
    expect last_mail(since, "ada").contains("is overdue (due 2027-10-01)")
  })
}

test "an extension that takes effect after the due date changes no notice" {
  with_reef(escalated_award, since => {
    go_to("2027-03-30T09:00:00Z")
    pass_days_to("04-05")
    expect extend("2027-04-05", "2027-09-30").text_at("deadlines.0.due") == "2027-04-01"
    pass_days_to("04-16")
    expect days_mailed(since, "ada") == ["03-31", "04-02", "04-08", "04-15"]
    expect days_mailed(since, "head") == ["04-08", "04-15"]
  })
}

test "chase days count from the rolled date, and a contact who's an investigator gets one mail" {
  body = escalated_award.replace(head, head + `, {"name": "Dr Park", "email": "ADA@UNI.EXAMPLE"}`)
  with_reef(body, since => {
    set_holidays(["2027-04-01", "2027-04-02"])
    go_to("2027-03-30T09:00:00Z")
    pass_days_to("04-20")
    expect days_mailed(since, "ada") == ["04-04", "04-06", "04-12", "04-19"]
    expect days_mailed(since, "head") == ["04-12", "04-19"]
    expect since.outgoing_calls("MAIL").size == 6
    expect last_mail(since, "ada").body.starts_with("Dear Ada,")
    expect last_mail(since, "ada").body.contains("your award")
  })
}

test "a contact's first notice is that of the first chase day from theirs on" {
  with_reef(escalated_award.replace(`"from_day": 7`, `"from_day": 2`), since => {
    go_to("2027-04-01T09:00:00Z")
    pass_days_to("04-09")
    expect days_mailed(since, "head") == ["04-08"]
  })
}

test "after the relay has been down, the latest notice says how late the report is by then" {
  with_reef(escalated_award, since => {
    go_to("2027-03-31T09:00:00Z")
    set_peer("relay", :down)
    pass_days_to("04-09")
    go_to("2027-04-09T09:00:00Z")
    set_peer("relay", :ok)
    expect becomes_true(15m, () => since.outgoing_calls("MAIL").size == 3)
    expect becomes_true(15m, () => leads_listed("ada", "missed") == ["-1"])
    expect leads_listed("ada", "sent") == ["-7", "1"] and leads_listed("head", "sent") == ["-7"]
    for name in ["ada", "head"] { expect last_mail(since, name).contains("8 days late") }
  })
}

test "a contact's unsent notice is missed only if the award still escalates it to them" {
  cases: [(Str, Str, Str)] = [
    ("head@", "HEAD@", "missed"),
    ("head@", "dean@", "dropped"),
    (`"from_day": 7`, `"from_day": 8`, "dropped"),
  ]

  with_reef(escalated_award, _ => {
    set_peer("relay", :down)
    go_to("2027-04-08T09:00:00Z")
    (original, replacement, status) = cases[each(0..3)]
    save_reef(escalated_award.replace(original, replacement))
    go_to("2027-04-15T09:00:00Z")
    expect becomes_true(15m, () => leads_listed("head", status) == ["-7"])
  })
}

fn contacts(count: Int) -> Text {
  List.filled_by(count, at => head.replace("head@", "head{at}@")).join(", ")
}

test "an award shows its escalation, and a bad one is refused" {
  cases: List<(Text, Text, Text)> = [
    (`"from_day": 7`, `"from_day": 15`, "escalate.from_day"),
    (`"from_day": 7`, `"from_day": 0`, "escalate.from_day"),
    (`"from_day": 7,`, "", "escalate.from_day"),
    (`"chase_days": [14, 1, 7],`, "", "escalate.from_day"),
    (head, "", "escalate.to"),
    (head, contacts(6), "escalate.to"),
    (head, "{head}, {head.replace("head@", "HEAD@")}", "escalate.to"),
    ("head@", "head", "escalate.to[0].email"),
  ]

  with_reef(escalated_award, _ => {
    for (original, replacement, field) in cases {
      reply = try_save(escalated_award.replace(original, replacement))
      expect reply.status() == 400 and reply.text_at("field") == field
    }

    expect staff().get("/awards/reef").json_at("escalate")
      == `{"from_day":7,"to":[{"name":"Dept Head","email":"head@uni.example"}]}`
    save_reef(escalated_award.replace(`"from_day": 7`, `"from_day": 14`).replace(head, contacts(5)))
    expect not try_save(one_year_award).contains("escalate")
  })
}
