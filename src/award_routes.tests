import tasks
import server/scenarios { power_loss, start, wait }
import ./office {
  chased_award, due_dates, edited, extend, reef_award, save_reef, set_holidays, staff, submit,
  try_save, unsubmit, with_reef,
}

with scenarios

test "an award's deadlines are listed by date, and outlast a power loss" {
  with_reef(reef_award, _ => {
    power_loss()
    start([])
    award = staff().get("/awards/reef")
    expect due_dates(award)
      == "interim 2027-04-01, annual.1 2027-07-30, annual.2 2028-07-31, final 2028-09-28"
    expect award.text_at("deadlines.2.unrolled") == "2028-07-30"
    expect staff().get("/awards").text_at("awards.0.title") == "Coral reefs"
  })
}

test "deadlines follow a change to the holidays or to the terms" {
  with_reef(reef_award, _ => {
    set_holidays(["2027-07-30"])
    expect staff().get("/awards/reef").text_at("deadlines.1.due") == "2027-08-02"

    changed = try_save(edited(reef_award, "following", "modified_following"))
    expect changed.status() == 200 and changed.text_at("deadlines.1.due") == "2027-07-29"
  })
}

test "budget periods can be uneven" {
  with_reef(reef_award, _ => {
    periods = `"period_ends": ["2026-12-31", "2027-12-31", "2028-06-30"], "roll"`
    changed = try_save(edited(reef_award, `"roll"`, periods))
    expect due_dates(changed).starts_with(
      "annual.1 2027-02-01, interim 2027-04-01, annual.2 2028-01-31, annual.3 2028-07-31"
    )
  })
}

test "terms that make no sense are refused, and change nothing" {
  cases: [(Str, Str, Str)] = [
    ("nsf", "nih", "sponsor"),
    ("2028-06-30", "2026-06-30", "end"),
    ("2028-06-30", "2999-06-30", "end"),
    ("2028-06-30", "2226-06-30", "reports"),
    ("following", "nearest", "roll"),
    ("interim", "final", "reports"),
    ("bo@uni.example", "ADA@uni.example", "investigators"),
    ("bo@uni.example", `bo@uni.example\r\nBcc: x@y.example`, "investigators[1].email"),
    (`"roll"`, `"lead_days": [-1], "roll"`, "lead_days[0]"),
    ("90", "-1", "reports[0].due.days"),
    (`"roll"`, `"period_ends": [], "roll"`, "period_ends"),
    (`"roll"`, `"period_ends": ["2027-06-30"], "roll"`, "period_ends"),
    (`"roll"`, `"period_ends": ["2026-06-30", "2028-06-30"], "roll"`, "period_ends"),
    (`"roll"`, `"period_ends": ["2028-06-30", "2028-06-30"], "roll"`, "period_ends"),
    (`"roll"`, `"period_ends": ["2029-06-30", "2028-06-30"], "roll"`, "period_ends"),
  ]

  with_reef(reef_award, _ => {
    saved = staff().get("/awards/reef").body
    for (original, replacement, field) in cases {
      reply = try_save(edited(reef_award, original, replacement))
      expect reply.status() == 400
      expect reply.text_at("field") == field
    }

    expect staff().get("/awards/reef").body == saved
  })
}

test "a term may be as long as 3,660 days or 120 months" {
  with_reef(chased_award, _ => {
    (term, due) = each((`"days": 3660`, "2037-04-07"), (`"months": 120`, "2037-03-31"))
    expect due_dates(save_reef(edited(chased_award, `"days": 1`, term))) == "final {due}"
  })
}

test "a longer term is refused, as are too many lead times and too few or too many people" {
  ada = `{"name": "Ada", "email": "ada@uni.example"}`
  cases: List<(Text, Text, Text)> = [
    (`"days": 1`, `"days": 3661`, "reports[0].due.days"),
    (`"days": 1`, `"months": 121`, "reports[0].due.months"),
    ("[7, 1]", "[1, 2, 3, 4, 5, 6, 7, 8, 9, 10, 11]", "lead_days"),
    (ada, "", "investigators"),
    (ada, List.filled_by(11, at => ada.replace("ada@", "ada{at}@")).join(", "), "investigators"),
  ]

  with_reef(chased_award, _ => {
    for (original, replacement, field) in cases {
      reply = try_save(edited(chased_award, original, replacement))
      expect reply.status() == 400 and reply.text_at("field") == field
    }
  })
}

test "an award can be removed" {
  with_reef(reef_award, _ => {
    expect staff().delete("/awards/reef").status() == 204
    expect staff().delete("/awards/reef").status() == 404
    expect staff().get("/awards/reef").status() == 404
  })
}

test "an extension moves only the later deadlines, and stays when the award is edited" {
  with_reef(reef_award, _ => {
    extended = extend("2028-06-01", "2028-12-31")
    expect extended.status() == 201 and extended.text_at("current_end") == "2028-12-31"
    expect due_dates(extended)
      == "interim 2027-04-01, annual.1 2027-07-30, annual.2 2029-01-30, final 2029-04-02"
    expect due_dates(try_save(edited(reef_award, "Coral", "Oyster"))) == due_dates(extended)
    expect try_save(edited(reef_award, "2028-06-30", "2028-12-31")).status() == 400
  })
}

test "an extension has to end later than the award does, and there can be 20" {
  with_reef(reef_award, _ => {
    expect extend("2028-06-01", "2028-06-30").status() == 409
    for year in 2029..2049 { expect extend("2028-06-01", "{year}-06-30").status() == 201 }
    expect extend("2028-06-01", "2049-06-30").text_at("error") == "too_many"
    expect extend("2072-03-01", "2049-06-30").text_at("error") == "too_many"
  })
}

test "when two people record the same extension at once, it counts once" {
  with_reef(reef_award, _ => {
    statuses =
      simulate(only: [], () => tasks.map_index(2, _ => extend("2028-06-01", "2028-12-31").status()))
    expect statuses.has(201) and statuses.has(409)
    expect staff().get("/awards/reef").int_at("extensions.size") == 1
  })
}

test "extensions can be withdrawn, latest first" {
  with_reef(reef_award, _ => {
    original = staff().get("/awards/reef").body
    for new_end in ["2028-12-31", "2029-06-30"] { _ = extend("2028-06-01", new_end) }
    expect staff().delete("/awards/reef/extensions/2028-12-31").status() == 409
    expect staff().delete("/awards/reef/extensions/2029-06-30").status() == 200
    expect staff().delete("/awards/reef/extensions/2029-06-30").status() == 404
    expect staff().delete("/awards/reef/extensions/2028-12-31").body == original
  })
}

test "a report can be marked submitted, and the mark taken back" {
  with_reef(reef_award, _ => {
    marked = submit("annual.1")
    expect marked.text_at("deadlines.1.submitted.marked_by") == "ann"
    expect marked.body.count("marked_by") == 1

    wait(1m)
    expect submit("annual.1").body == marked.body
    expect not unsubmit("annual.1").contains("marked_by")
    expect submit("annual.3").status() == 404 and unsubmit("annual").status() == 404
  })
}

test "a submitted report can't be removed by editing or removing its award" {
  with_reef(reef_award, _ => {
    _ = submit("annual.2")
    expect try_save(edited(reef_award, "2028-06-30", "2027-06-30")).status() == 409
    expect staff().delete("/awards/reef").status() == 409
    renamed = try_save(edited(reef_award, "Coral", "Oyster"))
    expect renamed.text_at("deadlines.2.submitted.marked_by") == "ann"
  })
}
