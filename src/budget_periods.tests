// Edits an award's budget periods after some of their reports have been submitted.
import json
import server/scenarios { Reply, checkpoint, last_as_reply, wait }
import ./dates { on }
import ./office {
  go_to, reef_award, save_reef, set_holidays, staff, submit, try_save, unsubmit, with_reef,
  with_server,
}

with scenarios

test "adding an earlier budget period doesn't bring a reminder of a submitted report" {
  with_reef(reef_award, since => {
    _ = submit("annual.1")  // It's for the period that ends on 2027-06-30, and is due on July 30.
    _ = try_save(
      each(
        reef_award.replace("2026-07-01", "2025-07-01"),
        reef_award.replace(
          `"roll"`,
          `"period_ends": ["2026-12-31", "2027-06-30", "2028-06-30"], "roll"`,
        ),
      )
    )

    go_to("2027-07-20T09:00:00Z")
    expect since.outgoing_calls("MAIL").is_empty()
  })
}

test "removing a budget period doesn't silence the next one's reminders" {
  with_reef(reef_award, since => {
    _ = submit("annual.1")
    _ = try_save(reef_award.replace("2026-07-01", "2027-07-01"))
    go_to("2028-07-20T09:00:00Z")
    expect since.outgoing_calls("MAIL").size == 2
  })
}

test "a submitted report's period can be corrected once its mark is taken back" {
  with_reef(reef_award, _ => {
    corrected = reef_award.replace("2026-07-01", "2026-07-15")
    _ = submit("annual.1")
    refused = try_save(corrected)
    expect refused.status() == 409 and refused.contains("Take its mark back")

    _ = unsubmit("annual.1")
    save_reef(corrected)
  })
}

type Month = Int where 4 <= it <= 9

// Each budget period ends on the 10th of one of these months, and its report is due that day.
fn save_periods(months: [Month], lead_days: [Int]) -> Reply {
  ends = months.map(month => "2027-0{month}-10")
  terms = """
    \{
      "sponsor": "nsf",
      "title": "Coral reefs",
      "investigators": [\{"name": "Ada", "email": "ada@uni.example"}],
      "lead_days": {lead_days},
      "start": "2027-01-01",
      "end": "{ends[ends.size - 1]}",
      "period_ends": {json.encode(ends)},
      "roll": "following",
      "reports": [\{"kind": "annual", "due": \{"days": 0}, "after": "each_period"}]
    }
    """

  try_save(terms)
}

fn submitted_months() -> List<Int> {
  award = staff().get("/awards/reef")
  List
    .filled_by(award.int_at("deadlines.size"), at => award.json_at("deadlines.{at}"))
    .filter(deadline => deadline.contains("marked_by"))
    .map(deadline => on(json.parse(deadline).at("unrolled").text()).month)
}

type Months = List<Month> where 1 <= it.size <= 6

test "however the periods are edited, the same periods' reports stay submitted" (
  first: Months,
  marks: Set<Month>,
  second: Months,
) {
  set_time_limit(120s)
  (before, after) = (Set.of(first).keys().sorted(), Set.of(second).keys().sorted())
  submitted = before.filter(month => marks.has(month))
  with_server(() => {
    since = checkpoint()
    set_holidays([])
    expect save_periods(before, lead_days: []).status() == 201
    for at, month in before {
      if marks.has(month) { expect submit("annual.{at + 1}").status() == 200 }
    }

    status = save_periods(after, lead_days: [366]).status()
    wait(5s)
    expect submitted_months() == submitted.map(month => Int(month))

    reminded = since.outgoing_calls("MAIL").map(call => {
      on(last_as_reply([call]).header("subject").last_bytes(10)).month
    })

    open = if status == 200 { after.filter(month => not submitted.has(month)) } else { [] }
    expect reminded.sorted() == open.map(month => Int(month))

    // The periods after the last submitted one can always be changed.
    settled = before.count(month => submitted.any(last => month <= last))
    if after.first_items(settled) == before[..settled] { expect status == 200 }
  })
}
