// Saves an award with other dates or terms after some of its reports have been submitted.
import json
import time { Date }
import server/scenarios { Reply }
import ./dates { after, on }
import ./office {
  agree, chased_award, days_mailed, due_dates, edited, extend, go_to, one_year_award, outstanding,
  pass_days_to, plus_report, reef_award, staff, submit, try_save, unsubmit, with_reef,
}
import ./schedule { Anchor }

with scenarios

fn expect_refused(body: Str) {
  page = staff().get("/awards/reef").body
  reply = try_save(body)
  expect reply.status() == 409 and reply.contains("Take its mark back first")
  expect staff().get("/awards/reef").body == page
}

test "a renewal is refused until the old final report's mark is taken back" {
  with_reef(one_year_award, since => {
    renewal = one_year_award.replace("2026-04-01", "2027-04-01").replace("2027-03-31", "2027-12-31")
    _ = submit("final")
    expect_refused(renewal)

    _ = unsubmit("final")
    renewed = try_save(renewal)
    expect renewed.status() == 200 and due_dates(renewed) == "final 2028-01-03"
    expect not renewed.contains("marked_by") and outstanding("within=366") == ["reef final 308"]

    go_to("2027-12-25T09:00:00Z")
    pass_days_to("12-28")
    expect days_mailed(since, "ada") == ["12-27"]
  })
}

test "a submitted final report keeps the day that it counts from, and the rest can be edited" {
  with_reef(one_year_award, _ => {
    _ = submit("final")
    expect_refused(one_year_award.replace("2027-03-31", "2027-06-30"))
    expect_refused(one_year_award.replace(`"after": "end"`, `"after": "start"`))
    expect try_save(one_year_award.replace("Coral", "Oyster")).status() == 200
    expect try_save(one_year_award.replace("2026-04-01", "2026-05-01")).status() == 200

    longer = one_year_award.replace(`"days": 1`, `"days": 30`)
    saved = try_save(longer)
    expect saved.status() == 200 and due_dates(saved) == "final 2027-04-30"
    expect saved.text_at("deadlines.0.submitted.marked_by") == "ann"
    expect extend("2027-03-01", "2027-09-30").status() == 201 and try_save(longer).status() == 200
  })
}

test "a submitted interim report holds the award's start, but not its end" {
  interim = `{"kind": "interim", "due": {"months": 6}, "after": "start"}`
  award = plus_report(one_year_award, interim)
  with_reef(award, _ => {
    _ = submit("interim")
    expect_refused(award.replace("2026-04-01", "2026-05-01"))
    saved = try_save(award.replace("2027-03-31", "2027-06-30"))
    expect saved.status() == 200 and due_dates(saved) == "interim 2026-10-01, final 2027-07-01"
  })
}

// There are few days to choose from, so that two drafts often count from the same one.
type Day = Int where 1 <= it <= 3

// An award with a final report, and an annual one that's due after each budget period. Its start,
// its periods' last days and its end are the earliest of `days`, the later ones and the latest.
type Draft { days: [Day; 3], final_after: Anchor, wait: Day }

fn Draft.dates(self) -> List<Date> { @days.sorted().map(day => after(on("2027-06-01"), day)) }

fn Draft.period_ends(self) -> List<Date> { Set.of(@dates()[1..]).keys() }

fn Draft.body(self) -> Text {
  """
    \{
      "sponsor": "nsf",
      "title": "Coral reefs",
      "investigators": [\{"name": "Ada", "email": "ada@uni.example"}],
      "start": "{@dates()[0]}",
      "end": "{@dates()[2]}",
      "period_ends": {json.encode(@period_ends())},
      "roll": "following",
      "reports": [
        \{"kind": "annual", "due": \{"days": {@wait}}, "after": "each_period"},
        \{"kind": "final", "due": \{"months": {@wait}}, "after": "{@final_after.name}"}
      ]
    }
    """
}

// Returns the day that each report counts from.
fn Draft.reports(self) -> Map<Text, Date> {
  var reports = Map<Text, Date>()
  for at, period_end in @period_ends() {
    reports["annual.{at + 1}"] = period_end
    if @final_after is :each_period { reports["final.{at + 1}"] = period_end }
  }

  if @final_after is :start { reports["final"] = @dates()[0] }
  if @final_after is :end { reports["final"] = @dates()[2] }
  reports
}

test "a save is accepted just if each submitted report still counts from the same day" (
  first: Draft,
  marks: [Bool; 4],
  is_agreed: Bool,
  is_extended: Bool,
  edits: [Draft; 4],
) {
  set_time_limit(120s)
  with_reef(first.body(), _ => {
    if is_extended { expect extend("2027-06-04", "2027-12-31").status() == 201 }
    var submitted = Map<Text, Date>()
    for at, report in first.reports().keys() {
      if is_agreed { expect agree(report, "2027-08-02").status() == 200 }
      if marks[at] {
        expect submit(report).status() == 200
        submitted[report] = first.reports()[report]
      }
    }

    for draft in edits {
      is_same_work = submitted.all((report, day) => draft.reports().get(report) == day)
      expect try_save(draft.body()).status() == if is_same_work { 200 } else { 409 }
      expect staff().get("/awards/reef").body.count("marked_by") == submitted.size
    }
  })
}

test "an extended award's id can be reused for a renewal once the award is removed" {
  with_reef(chased_award, _ => {
    renewal = chased_award.replace("2026-04-01", "2027-10-01").replace("2027-03-31", "2028-09-30")
    expect extend("2027-03-01", "2027-09-30").status() == 201
    expect agree("final", "2027-10-15").status() == 200
    refused = try_save(renewal)
    expect refused.status() == 400 and refused.text_at("field") == "end"

    expect staff().delete("/awards/reef").status() == 204
    renewed = try_save(renewal)
    expect renewed.status() == 201 and due_dates(renewed) == "final 2028-10-02"
    expect renewed.int_at("extensions.size") == 0 and not renewed.contains("agreed")
  })
}

// Each save also breaks the later cases' rules.
test "a save that breaks several rules is told of a removal first, and then of a budget period" {
  later_start = edited(reef_award, "2026-07-01", "2026-07-15")
  cases: List<(Text, Text)> = [
    (
      edited(later_start, `"kind": "interim"`, `"id": "first", "kind": "interim"`),
      "That would remove a report that's marked submitted.",
    ),
    (
      later_start,
      "That would change the budget period of a submitted report. Take its mark back first.",
    ),
    (
      edited(later_start, `"roll"`, `"period_ends": ["2027-06-30", "2028-06-30"], "roll"`),
      "That would change the day that a submitted report counts from. Take its mark back first.",
    ),
  ]

  with_reef(reef_award, _ => {
    expect submit("annual.1").status() == 200 and submit("interim").status() == 200
    for (body, message) in cases {
      reply = try_save(body)
      expect reply.status() == 409 and reply.text_at("message") == message
    }
  })
}
