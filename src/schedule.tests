import ./dates { on }

fn calendar_of(holidays: [Str]) -> Calendar {
  Calendar.of(holidays.map(holiday => on(holiday))) else panic("the months are open")
}

fn two_years(roll: RollRule) -> Terms {
  Terms {
    start: on("2027-01-01"),
    end: on("2028-12-31"),
    period_ends: [on("2027-12-31"), on("2028-12-31")],
    roll,
    reports: [
      Term { id: "interim", kind: :interim, due: :months(6), after: :start },
      Term { id: "annual", kind: :annual, due: :months(2), after: :each_period },
      Term { id: "final", kind: :final, due: :days(90), after: :end },
    ],
  }
}

fn described(found: [Deadline]) -> List<Text> {
  found.map(deadline => "{deadline.report} {deadline.unrolled} {deadline.due}")
}

test "reports are counted from the start, each budget period and the end" {
  expect described(deadlines(two_years(:following), calendar_of(["2027-07-01"]))) == [
    "interim 2027-07-01 2027-07-02",
    "annual.1 2028-02-29 2028-02-29",
    "annual.2 2029-02-28 2029-02-28",
    "final 2029-03-31 2029-04-02",
  ]
}

test "the award's own rule rolls its deadlines" {
  holidays = calendar_of(["2027-07-01"])
  expect deadlines(two_years(:preceding), holidays)[0].due == on("2027-06-30")
  expect deadlines(two_years(:modified_following), holidays)[0].due == on("2027-07-02")
  expect deadlines(two_years(:modified_following), holidays)[3].due == on("2029-03-30")
}

test "a month later keeps the day of the month" {
  expect Wait.months(1).after(on("2027-09-30")) == on("2027-10-30")
  expect Wait.months(1).after(on("2027-01-31")) == on("2027-02-28")
  expect Wait.days(0).after(on("2027-01-31")) == on("2027-01-31")
}

fn yearly(start: Str, end: Str) -> Text {
  yearly_period_ends(on(start), on(end)).map(date => "{date}").join(" ")
}

test "budget periods are a year long, apart from the last" {
  expect yearly("2027-07-01", "2029-06-30") == "2028-06-30 2029-06-30"
  expect yearly("2027-07-01", "2028-07-01") == "2028-06-30 2028-07-01"
  expect yearly("2027-01-01", "2028-12-31") == "2027-12-31 2028-12-31"
  expect yearly("2027-07-01", "2027-07-01") == "2027-07-01"
  expect yearly("2028-02-29", "2029-12-31") == "2029-02-28 2029-12-31"
}

test "any terms that staff can enter give a deadline for each report" (terms: Terms) {
  count =
    terms.reports.sum(term => if term.after is :each_period { terms.period_ends.size } else { 1 })
  expect deadlines(terms, calendar_of(["1900-01-01", "2999-12-31"])).size == count
}
