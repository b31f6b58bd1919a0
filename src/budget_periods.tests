// Edits an award's budget periods after some of their reports have been submitted.
import server/scenarios { checkpoint }
import ./office { go_to, reef_award, staff, submit, with_award }

with scenarios

test "adding an earlier budget period doesn't bring a reminder of a submitted report" {
  with_award(() => {
    since = checkpoint()
    _ = submit("annual.1")  // It's for the period that ends on 2027-06-30, and is due on July 30.
    _ = staff().put(
      "/awards/reef",
      each(
        reef_award.replace("2026-07-01", "2025-07-01"),
        reef_award.replace(
          `"roll"`,
          `"period_ends": ["2026-12-31", "2027-06-30", "2028-06-30"], "roll"`,
        ),
      ),
    )

    go_to("2027-07-20T09:00:00Z")
    expect since.outgoing_calls("MAIL").is_empty()
  })
}

test "removing a budget period doesn't silence the next one's reminders" {
  with_award(() => {
    since = checkpoint()
    _ = submit("annual.1")
    _ = staff().put("/awards/reef", reef_award.replace("2026-07-01", "2027-07-01"))
    go_to("2028-07-20T09:00:00Z")
    expect since.outgoing_calls("MAIL").size == 2
  })
}
