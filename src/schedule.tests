import ./dates { after, on }

fn calendar_of(holidays: [Str]) -> Calendar {
  Calendar.of(holidays.map(holiday => on(holiday))) else panic("the months are open")
}

fn two_years(roll: RollRule) -> Terms {
  Terms {
    start: on("2027-01-01"),
    end: on("2028-12-31"),
    period_ends: [on("2027-12-31"), on("2028-12-31")],
    roll,
    reports: [
      Term { id: "interim", kind: :interim, due: :months(6), after: :start },
      Term { id: "annual", kind: :annual, due: :months(2), after: :each_period },
      Term { id: "final", kind: :final, due: :days(90), after: :end },
    ],
  }
}

fn described(found: [Deadline]) -> List<Text> {
  found.map(deadline => "{deadline.report} {deadline.unrolled} {deadline.due}")
}

test "reports are counted from the start, each budget period and the end" {
  expect described(deadlines(two_years(:following), [], Map(), calendar_of(["2027-07-01"]))) == [
    "interim 2027-07-01 2027-07-02",
    "annual.1 2028-02-29 2028-02-29",
    "annual.2 2029-02-28 2029-02-28",
    "final 2029-03-31 2029-04-02",
  ]
}

test "the award's own rule rolls its deadlines" {
  holidays = calendar_of(["2027-07-01"])
  expect deadlines(two_years(:preceding), [], Map(), holidays)[0].due == on("2027-06-30")
  expect deadlines(two_years(:modified_following), [], Map(), holidays)[0].due == on("2027-07-02")
  expect deadlines(two_years(:modified_following), [], Map(), holidays)[3].due == on("2029-03-30")
}

test "a month later keeps the day of the month" {
  expect Wait.months(1).after(on("2027-09-30")) == on("2027-10-30")
  expect Wait.months(1).after(on("2027-01-31")) == on("2027-02-28")
  expect Wait.days(0).after(on("2027-01-31")) == on("2027-01-31")
}

fn yearly(start: Str, end: Str) -> Text {
  yearly_period_ends(on(start), on(end)).map(date => "{date}").join(" ")
}

test "budget periods are a year long, apart from the last" {
  expect yearly("2027-07-01", "2029-06-30") == "2028-06-30 2029-06-30"
  expect yearly("2027-07-01", "2028-07-01") == "2028-06-30 2028-07-01"
  expect yearly("2027-01-01", "2028-12-31") == "2027-12-31 2028-12-31"
  expect yearly("2027-07-01", "2027-07-01") == "2027-07-01"
  expect yearly("2028-02-29", "2029-12-31") == "2029-02-28 2029-12-31"
}

test "no default period is longer than a leap year, and only the last is shorter than a year" {
  for start in on("2027-01-01").through(on("2028-12-31")) {
    ends = yearly_period_ends(start, on("2033-06-30"))
    var previous = after(start, -1)
    for at, end in ends {
      days = time.days_between(previous, end)
      expect days <= 366 and (days >= 365 or at == ends.size - 1)
      previous = end
    }
  }
}

test "any terms that staff can enter give a deadline for each report" (terms: Terms) {
  count =
    terms.reports.sum(term => if term.after is :each_period { terms.period_ends.size } else { 1 })
  expect deadlines(terms, [], Map(), calendar_of(["1900-01-01", "2999-12-31"])).size == count
}

fn extension(effective: Str, new_end: Str) -> Extension {
  Extension(on(effective), on(new_end), calendar_of([]))
}

fn due_dates(roll: RollRule, extensions: [Extension]) -> Text {
  deadlines(two_years(roll), extensions, Map(), calendar_of([]))
    .map(deadline => "{deadline.due}")
    .join(" ")
}

test "an extension moves the deadlines from its effective date on" {
  expect due_dates(:following, []) == "2027-07-01 2028-02-29 2029-02-28 2029-04-02"
  expect due_dates(:following, [extension("2029-02-28", "2029-06-30")])
    == "2027-07-01 2028-02-29 2029-08-30 2029-09-28"
  expect due_dates(:following, [extension("2029-03-01", "2029-06-30")])
    == "2027-07-01 2028-02-29 2029-02-28 2029-09-28"
}

// The final report's unrolled date is Saturday 2029-03-31.
test "it's the rolled date that's compared with the effective date" {
  expect due_dates(:following, [extension("2029-04-01", "2029-06-30")]).ends_with("2029-09-28")
  expect due_dates(:preceding, [extension("2029-03-31", "2029-06-30")]).ends_with("2029-03-30")
}

test "a second extension starts from where the first left off, even if it's backdated" {
  first = extension("2028-03-15", "2029-06-30")
  expect due_dates(:following, [first, extension("2028-01-01", "2029-07-31")])
    == "2027-07-01 2028-03-31 2029-10-01 2029-10-29"
}

test "each extension keeps earlier deadlines and moves the rest as far as the end" (
  roll: RollRule,
  closed: List<u8>,
  steps: List<(u8, u8)>,
) {
  terms = two_years(roll)
  calendar = Calendar.of(closed.map(days => after(on("2029-02-01"), days))) else return
  var extensions = List<Extension>(), end = terms.end
  for (weeks, extra_days) in steps.first_items(20) {
    (effective, days) = (after(terms.start, Int(weeks) * 7), Int(extra_days) + 1)
    before = deadlines(terms, extensions, Map(), calendar)
    end = after(end, days)
    extensions.push(Extension(effective, end, calendar))

    now = deadlines(terms, extensions, Map(), calendar)
    expect now.size == before.size
    for at, was in before {
      if was.due < effective {
        expect now[at] == was
      } else {
        expect now[at].counted_from == after(was.counted_from, days) and now[at].due >= was.due
      }
    }
  }
}

fn agreed_final(date: Str, extensions_before: Size) -> Agreements {
  Map.of_pairs([("final", Agreement { date: on(date), extensions_before })])
}

// 2029-06-30 is a Saturday.
test "an agreed date takes the place of one report's term, and is rolled by the award's rule" {
  (roll, due) = each(
    (RollRule.following, "2029-07-02"),
    (RollRule.preceding, "2029-06-28"),
    (RollRule.modified_following, "2029-06-28"),
  )
  holidays = calendar_of(["2029-06-29"])
  found = deadlines(two_years(roll), [], agreed_final("2029-06-30", 0), holidays)
  expect described(found[3..]) == ["final 2029-06-30 {due}"]
  expect found[..3] == deadlines(two_years(roll), [], Map(), holidays)[..3]
}

// By its term, the final report is due on 2029-04-02. The extensions add 7 days and then 14.
fn final_due(agreed: Str, extensions_before: Size) -> Text {
  extensions = [extension("2029-03-01", "2029-01-07"), extension("2029-03-01", "2029-01-21")]
  agreements = agreed_final(agreed, extensions_before)
  "{deadlines(two_years(:following), extensions, agreements, calendar_of([]))[3].due}"
}

test "an agreed date is only moved by later extensions, from their effective date on" {
  expect final_due("2029-03-01", extensions_before: 0) == "2029-03-22"
  expect final_due("2029-03-01", extensions_before: 1) == "2029-03-15"
  expect final_due("2029-03-01", extensions_before: 2) == "2029-03-01"
  expect final_due("2029-02-28", extensions_before: 0) == "2029-02-28"
}
