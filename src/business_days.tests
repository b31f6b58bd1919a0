import ./dates { after, on }

// Returns what following, preceding and modified following each give.
fn rolled(date: Str, holidays: [Str] = []) -> Text {
  calendar = Calendar.of(holidays.map(holiday => on(holiday))) else panic("the months are open")
  RollRule.all.map(rule => "{calendar.roll(on(date), rule)}").join(" ")
}

test "a business day stays where it is" {
  expect rolled("2027-03-03") == "2027-03-03 2027-03-03 2027-03-03"
}

test "a Saturday rolls past a holiday on either side" {
  expect rolled("2027-07-03") == "2027-07-05 2027-07-02 2027-07-05"
  expect rolled("2027-07-03", ["2027-07-02", "2027-07-05"]) == "2027-07-06 2027-07-01 2027-07-06"
}

test "only modified following turns back at the end of a month or a year" {
  expect rolled("2027-05-29", ["2027-05-31"]) == "2027-06-01 2027-05-28 2027-05-28"
  expect rolled("2027-12-31", ["2027-12-31"]) == "2028-01-03 2027-12-30 2027-12-30"
}

test "preceding may leave the month" {
  expect rolled("2027-08-01") == "2027-08-02 2027-07-30 2027-08-02"
}

test "a month needs one business day, and one is enough" {
  february = on("2027-02-01").through(on("2027-02-28"))
  expect Calendar.of(february) is none
  expect Calendar.of(february.filter(date => date.weekday() <= 5)) is none

  calendar = Calendar.of(february[1..]) else panic("February 1 is open")
  expect calendar.roll(on("2027-02-28"), :modified_following) == on("2027-02-01")
}

test "modified following is following, unless that leaves the month" (
  offset: u8,
  closed: List<u8>,
) {
  first = on("2027-11-01")
  calendar = Calendar.of(closed.map(days => after(first, days))) else return
  date = after(first, offset)
  next = calendar.roll(date, :following)
  expected = if next.month == date.month { next } else { calendar.roll(date, :preceding) }
  expect calendar.roll(date, :modified_following) == expected
}
