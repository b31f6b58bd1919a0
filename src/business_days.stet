// A sponsor's business days, and the rules for rolling a date onto one.
import time { Date }
import server/store

pub type RollRule = following | preceding | modified_following

// Every month has a business day, or modified following would have no answer for it.
pub type Calendar { pub readonly holidays: Set<Date> }
  claim every holiday in @holidays { has_open_day(@holidays, holiday) }

pub Calendar is store.Row

// Returns none if the holidays leave some month without a business day.
pub fn Calendar.of(holidays: [Date]) -> Calendar? {
  claim if result is some(calendar) {
    every date: Date { calendar.holidays.has(date) == holidays.has(date) }
  }

  // They're only refused if they close every weekday of some month.
  claim if result is none {
    any holiday in holidays {
      every date: Date {
        if same_month(date, holiday) and date.weekday() <= 5 { holidays.has(date) }
      }
    }
  }

  listed = Set.of(holidays)
  if not listed.all(holiday => has_open_day(listed, holiday)) { return none }
  Calendar { holidays: listed }
}

// Returns whether there's a business day in the month of `date`.
fn has_open_day(holidays: Set<Date>, date: Date) -> Bool {
  any day in 1..32 { is_open(holidays, date.with_day(day)) }
}

fn is_open(holidays: Set<Date>, date: Date) -> Bool {
  date.weekday() <= 5 and not holidays.has(date)
}

// What the claims mean by a business day. It shares nothing with the code that it checks.
pub spec fn Calendar.is_business_day(self, date: Date) -> Bool {
  date.weekday() != 6 and date.weekday() != 7 and not @holidays.has(date)
}

pub spec fn same_month(a: Date, b: Date) -> Bool { a.year == b.year and a.month == b.month }

// Whether `rolled` is the business day that `rule` gives for `date`.
pub spec fn Calendar.rolls_to(self, date: Date, rule: RollRule, rolled: Date) -> Bool {
  @is_business_day(rolled) and match rule {
    :following => date <= rolled and every other: Date {
      if date <= other and other < rolled { not @is_business_day(other) }
    }
    :preceding => rolled <= date and every other: Date {
      if rolled < other and other <= date { not @is_business_day(other) }
    }
    // The month's first business day from `date` on, or its last if there's no such day.
    :modified_following => same_month(rolled, date) and every other: Date {
      if same_month(other, date) and @is_business_day(other) {
        if other.day >= date.day {
          date.day <= rolled.day <= other.day
        } else {
          other.day <= rolled.day
        }
      }
    }
  }
}

pub fn Calendar.roll(self, date: Date, rule: RollRule) -> Date {
  claim @rolls_to(date, rule, result)

  // That's the contract. These state two of SPEC.md's rules on their own.
  claim @is_business_day(result)
  claim if rule is :modified_following { same_month(result, date) }

  match rule {
    :following => @following(date)
    :preceding => @preceding(date)
    :modified_following => @modified_following(date)
  }
}

fn Calendar.following(self, date: Date) -> Date {
  claim @rolls_to(date, :following, result)

  var day = date
  while not is_open(@holidays, day) {
    day = day.plus_days(1) else panic("deadlines are far from the year 9999")
  }

  day
}

fn Calendar.preceding(self, date: Date) -> Date {
  claim @rolls_to(date, :preceding, result)

  var day = date
  while not is_open(@holidays, day) {
    day = day.plus_days(-1) else panic("deadlines are far from the year 0")
  }

  day
}

fn Calendar.modified_following(self, date: Date) -> Date {
  claim @rolls_to(date, :modified_following, result)
  claim never panics

  for day in date.day..time.days_in_month(date.year, date.month) + 1 {
    invariant @is_closed(date, date.day, day)

    if is_open(@holidays, date.with_day(day)) { return date.with_day(day) }
  }

  for day in reverse 1..date.day {
    invariant @is_closed(date, day, 32)

    if is_open(@holidays, date.with_day(day)) { return date.with_day(day) }
  }

  // One of the first three days is a weekday. It's open, or it's a holiday and so another day is.
  prove any day in 1..4 { date.with_day(day).weekday() <= 5 } by {
    prove date.with_day(1).weekday() <= 5 or date.with_day(3).weekday() <= 5
  }

  panic("every month has a business day")
}

// Whether the days `first..end` of the month of `date` have no business day.
spec fn Calendar.is_closed(self, date: Date, first: Int, end: Int) -> Bool {
  every other: Date {
    if same_month(other, date) and first <= other.day < end { not @is_business_day(other) }
  }
}

// The business days on either side of a date: the last one before it, and the first from it on.
// Whatever the rule, they settle which dates roll to before it. So saving these two is as good as
// saving all of the holidays.
pub data Cutoff { last_before: Date, first_from: Date }

pub fn Calendar.cutoff(self, date: Date) -> Cutoff {
  claim result.stands_for(self, date)

  eve = date.plus_days(-1) else panic("entered dates are far from the year 0")
  Cutoff { last_before: @preceding(eve), first_from: @following(date) }
}

// Returns whether `rule` rolled `unrolled` to before the cutoff's date, when the cutoff was made.
pub fn Cutoff.was_due_before(self, unrolled: Date, rule: RollRule) -> Bool {
  match rule {
    :following => unrolled <= @last_before
    :preceding => unrolled < @first_from
    :modified_following => unrolled <= @last_before or unrolled < @first_from.with_day(1)
  }
}

// Whether the cutoff always answers as rolling by `calendar` and comparing with `date` would.
pub spec fn Cutoff.stands_for(self, calendar: Calendar, date: Date) -> Bool {
  every unrolled: Date {
    every rule: RollRule {
      every rolled: Date {
        if calendar.rolls_to(unrolled, rule, rolled) {
          @was_due_before(unrolled, rule) == (rolled < date)
        }
      }
    }
  }
}
