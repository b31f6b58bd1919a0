import server/scenarios { Reply, power_loss, start }
import ./office { due_dates, reef_award, set_holidays, staff, with_award }

with scenarios

fn save_with(original: Str, replacement: Str) -> Reply {
  expect reef_award.contains(original)
  staff().put("/awards/reef", reef_award.replace(original, replacement))
}

test "an award's deadlines are listed by date, and outlast a power loss" {
  with_award(() => {
    power_loss()
    start([])
    award = staff().get("/awards/reef")
    expect due_dates(award)
      == "interim 2027-04-01, annual.1 2027-07-30, annual.2 2028-07-31, final 2028-09-28"
    expect award.text_at("deadlines.2.unrolled") == "2028-07-30"
    expect staff().get("/awards").text_at("awards.0.title") == "Coral reefs"
  })
}

test "deadlines follow a change to the holidays or to the terms" {
  with_award(() => {
    set_holidays(["2027-07-30"])
    expect staff().get("/awards/reef").text_at("deadlines.1.due") == "2027-08-02"

    changed = save_with("following", "modified_following")
    expect changed.status() == 200 and changed.text_at("deadlines.1.due") == "2027-07-29"
  })
}

test "budget periods can be uneven" {
  with_award(() => {
    changed =
      save_with(`"roll"`, `"period_ends": ["2026-12-31", "2027-12-31", "2028-06-30"], "roll"`)
    expect due_dates(changed).starts_with(
      "annual.1 2027-02-01, interim 2027-04-01, annual.2 2028-01-31, annual.3 2028-07-31"
    )
  })
}

test "terms that make no sense are refused, and change nothing" {
  cases: [(Str, Str, Str)] = [
    ("nsf", "nih", "sponsor"),
    ("2028-06-30", "2026-06-30", "end"),
    ("2028-06-30", "2999-06-30", "end"),
    ("2028-06-30", "2226-06-30", "reports"),
    ("following", "nearest", "roll"),
    ("interim", "final", "reports"),
    ("90", "-1", "reports[0].due.days"),
    (`"roll"`, `"period_ends": [], "roll"`, "period_ends"),
    (`"roll"`, `"period_ends": ["2027-06-30"], "roll"`, "period_ends"),
    (`"roll"`, `"period_ends": ["2026-06-30", "2028-06-30"], "roll"`, "period_ends"),
    (`"roll"`, `"period_ends": ["2028-06-30", "2028-06-30"], "roll"`, "period_ends"),
    (`"roll"`, `"period_ends": ["2029-06-30", "2028-06-30"], "roll"`, "period_ends"),
  ]

  with_award(() => {
    saved = staff().get("/awards/reef").body
    for (original, replacement, field) in cases {
      reply = save_with(original, replacement)
      expect reply.status() == 400
      expect reply.text_at("field") == field
    }

    expect staff().get("/awards/reef").body == saved
  })
}

test "an award can be removed" {
  with_award(() => {
    expect staff().delete("/awards/reef").status() == 204
    expect staff().delete("/awards/reef").status() == 404
    expect staff().get("/awards/reef").status() == 404
  })
}
