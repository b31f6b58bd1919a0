// Works out an award's deadlines from its terms, its agreed dates and its extensions. They're never
// stored, so they can't go stale.
part report_ids, proofs/agreed_dates, proofs/extensions

import json { Json }
import time { Date }
import ./business_days { Calendar, Cutoff, RollRule, same_month }
import ./fields { EnteredDate, Id }

pub type Kind = interim | annual | final
pub type Anchor = start | end | each_period

pub type Days = Int where 0 <= it <= 3_660
pub type Months = Int where 0 <= it <= 120
pub type Wait = days(Days) | months(Months)

// One line of an award's terms, such as "a final report is due 90 days after the end".
pub data Term is Json { id: Id, kind: Kind, due: Wait, after: Anchor }

// `period_ends` has the last day of each budget period. `end` is the one before any extension.
pub data Terms {
  start: EnteredDate,
  end: EnteredDate,
  period_ends: List<EnteredDate>,
  roll: RollRule,
  reports: List<Term>,
}

// A no-cost extension, which moves the award's end to `new_end`. `cutoff` stands for the sponsor's
// holidays when it was recorded. It's only none in old data, until upgrade.stet has run.
pub data Extension { effective: EnteredDate, new_end: EnteredDate, cutoff: Cutoff? = none }

// `calendar` is the sponsor's at this moment.
pub fn Extension.new(
  effective: EnteredDate,
  new_end: EnteredDate,
  calendar: Calendar,
) -> Extension {
  claim result.effective == effective and result.new_end == new_end
  claim result.is_judged_by(calendar)

  Extension { effective, new_end, cutoff: calendar.cutoff(effective) }
}

pub spec fn Extension.is_judged_by(self, calendar: Calendar) -> Bool {
  @cutoff is some(cutoff) and cutoff.stands_for(calendar, @effective)
}

// Whether the deadline falls before the effective date, by the holidays that it's judged by.
spec fn Extension.leaves(self, deadline: Deadline, roll: RollRule) -> Bool {
  @cutoff is some(cutoff) and cutoff.was_due_before(deadline.unrolled, roll)
}

// A date that the sponsor agreed for one report, in place of its term's. It already allows for the
// award's first `extensions_before` extensions, so only the ones after those can move it.
pub data Agreement { date: EnteredDate, extensions_before: Size }

// An award's agreed dates, by report.
pub type Agreements = Map<Text, Agreement>

// `report` is the report's id, as report_ids.stet describes it.
pub data Deadline {
  report: Text,
  kind: Kind,
  wait: Wait,
  counted_from: Date,
  unrolled: Date,
  due: Date,
}

// Whether `later` is this long after `date`. A month that's too short gives its last day.
spec fn Wait.spans(self, date: Date, later: Date) -> Bool {
  match self {
    :days(days) => time.epoch_day(later) == time.epoch_day(date) + days
    :months(months) => later.year * 12 + later.month == date.year * 12 + date.month + months
      and later.day == min(date.day, time.days_in_month(later.year, later.month))
  }
}

// Whether the deadline's dates follow from the date that it's counted from.
spec fn Deadline.is_derived(self, roll: RollRule, calendar: Calendar) -> Bool {
  @wait.spans(@counted_from, @unrolled) and calendar.rolls_to(@unrolled, roll, @due)
}

// A report that an award's terms ask for, before any extension has moved it. The first
// `extensions_before` of them don't apply to it.
spec data Report { id: [u8], kind: Kind, wait: Wait, counted_from: Date, extensions_before: Int }

spec fn Term.report(self, id: [u8], counted_from: Date) -> Report {
  Report { id, kind: @kind, wait: @due, counted_from, extensions_before: 0 }
}

// The report with its agreed date, if it has one, in place of its term.
spec fn Report.under(self, agreement: Agreement?) -> Report {
  agreed = agreement else return self
  Report {
    ..self,
    wait: :days(0),
    counted_from: agreed.date,
    extensions_before: agreed.extensions_before,
  }
}

// The reports that one line of the terms asks for. Budget periods are numbered from 1.
spec fn Term.asks_for(self, terms: Terms) -> [Report] {
  match @after {
    :start => [@report(@id, terms.start)]
    :end => [@report(@id, terms.end)]
    :each_period => range_list(0, terms.period_ends.size)
      .map(at => @report(@id + "." + signed_decimal(at + 1), terms.period_ends[at]))
  }
}

spec fn asked_by(lines: [Term], terms: Terms) -> [Report] {
  lines.flat_map(term => term.asks_for(terms))
}

spec fn Terms.asks_for(self) -> [Report] { asked_by(@reports, self) }

// The report that a deadline is for, if nothing has moved that yet.
spec fn Deadline.as_report(self) -> Report {
  Report {
    id: @report,
    kind: @kind,
    wait: @wait,
    counted_from: @counted_from,
    extensions_before: 0,
  }
}

spec fn Deadline.is_for(self, report: Report) -> Bool {
  @report == report.id and @kind == report.kind and @wait == report.wait
}

// Whether `found` has one deadline for each of the reports, counted from that report's date.
spec fn are_original(found: [Deadline], reports: [Report]) -> Bool {
  found.size == reports.size and every at, deadline in found {
    deadline.is_for(reports[at])
      and deadline.counted_from == reports[at].counted_from
      and reports[at].extensions_before == 0
  }
}

// The award's last day, once it has these extensions.
spec fn Terms.end_after(self, extensions: [Extension]) -> Date {
  extensions.last()?.new_end else @end
}

// Whether `extension` turns this deadline into `next`, in an award that was to finish on `end`.
spec fn Deadline.moves_to(
  self,
  next: Deadline,
  end: Date,
  extension: Extension,
  roll: RollRule,
) -> Bool {
  if extension.leaves(self, roll) { return next == self }
  days_apart(@counted_from, next.counted_from) == days_apart(end, extension.new_end)
}

pub spec fn days_apart(from: Date, to: Date) -> Int { time.epoch_day(to) - time.epoch_day(from) }

// Whether this is the report's deadline, once each extension that applies to it has, in turn.
spec fn Deadline.is_result_of(
  self,
  report: Report,
  terms: Terms,
  extensions: [Extension],
  calendar: Calendar,
) -> Bool {
  if not (@is_for(report) and @is_derived(terms.roll, calendar)) { return false }
  if extensions.size <= max(report.extensions_before, 0) {
    return @counted_from == report.counted_from
  }

  latest = extensions[extensions.size - 1]
  earlier = extensions[..extensions.size - 1]
  any was: Deadline {
    was.is_result_of(report, terms, earlier, calendar)
      and was.moves_to(self, terms.end_after(earlier), latest, terms.roll)
  }
}

// Whether `found` is an award's whole list of deadlines. Only one list is.
pub spec fn is_schedule(
  found: [Deadline],
  terms: Terms,
  extensions: [Extension],
  agreed: Agreements,
  calendar: Calendar,
) -> Bool {
  reports = terms.asks_for()
  found.size == reports.size and every at, deadline in found {
    report = reports[at].under(agreed.get(deadline.report))
    deadline.is_result_of(report, terms, extensions, calendar)
  }
}

fn Wait.after(self, date: Date) -> Date {
  claim @spans(date, result)

  later = match self {
    :days(days) => date.plus_days(days)
    :months(months) => date.plus_months(months)
  }

  later else panic("entered dates are far from the year 9999")
}

fn Term.deadline(self, report: Str, from: Date, roll: RollRule, calendar: Calendar) -> Deadline {
  claim result.is_derived(roll, calendar)
  claim result.is_for(@report(report, from)) and result.counted_from == from

  unrolled = @due.after(from)
  due = calendar.roll(unrolled, roll)
  Deadline { report, kind: @kind, wait: @due, counted_from: from, unrolled, due }
}

// Returns a deadline for each report, in the order of the terms. An agreed date takes the place of
// its report's term. The extensions are applied in the order that they were recorded, each to the
// deadlines that the ones before it leave. `calendar` only rolls the dates, since each extension
// has its own cutoff.
pub fn deadlines(
  terms: Terms,
  extensions: [Extension],
  agreed: Agreements,
  calendar: Calendar,
) -> List<Deadline> {
  claim is_schedule(result, terms, extensions, agreed, calendar)

  // That's the contract. The rest each state a rule on its own, without its recursion.
  claim every deadline in result { deadline.is_derived(terms.roll, calendar) }
  claim result.size == terms.asks_for().size
  claim every at, report in terms.asks_for() {
    report.extensions_before == 0 and result[at].is_for(report.under(agreed.get(result[at].report)))
  }

  claim if extensions.is_empty() and agreed.is_empty() { are_original(result, terms.asks_for()) }
  claim every deadline in result { calendar.is_business_day(deadline.due) }
  claim if terms.roll is :modified_following {
    every deadline in result { same_month(deadline.due, deadline.unrolled) }
  }

  var found = original_deadlines(terms, calendar)
  spec original = found
  for done in 0..found.size {
    invariant found.size == original.size
    invariant every at in done..found.size { found[at] == original[at] }
    invariant every at in 0..done {
      report = terms.asks_for()[at].under(agreed.get(found[at].report))
      found[at].is_result_of(report, terms, extensions, calendar)
    }

    agreement = agreed.get(found[done].report)
    found[done].adjust(agreement, terms, extensions, calendar)
  }

  found
}

// Applies the report's agreed date, if it has one, and then the extensions that came after that.
fn Deadline.adjust(
  edit self,
  agreement: Agreement?,
  terms: Terms,
  extensions: [Extension],
  calendar: Calendar,
) {
  proved require @is_derived(terms.roll, calendar)
  spec report = (old self).as_report().under(agreement)
  claim @is_result_of(report, terms, extensions, calendar)

  var end = terms.end, first = 0
  if agreement is some(agreed) {
    self = @agreed_for(agreed.date, terms.roll, calendar)
    first = agreed.extensions_before
  }

  for done, extension in extensions {
    invariant end == terms.end_after(extensions[..done])
    invariant @is_result_of(report, terms, extensions[..done], calendar)

    spec was = self
    if done >= first { self = @extended(end, extension, terms.roll, calendar) }
    prove if done >= first { was.moves_to(self, end, extension, terms.roll) }
    end = extension.new_end
  }
}

// An agreed date is counted from itself, so an extension moves it by the same rule as any other.
fn Deadline.agreed_for(self, date: Date, roll: RollRule, calendar: Calendar) -> Deadline {
  Deadline {
    ..self,
    wait: :days(0),
    counted_from: date,
    unrolled: date,
    due: calendar.roll(date, roll),
  }
}

// Applies an extension to a deadline of an award that was to finish on `end`. It's the date that
// the deadline is counted from that moves, so that "3 months after the end" is still that
// afterward. Moving the deadline itself could overshoot by a few days.
fn Deadline.extended(
  self,
  end: Date,
  extension: Extension,
  roll: RollRule,
  calendar: Calendar,
) -> Deadline {
  proved require @is_derived(roll, calendar)
  claim result.is_derived(roll, calendar)
  claim result.report == @report and result.kind == @kind and result.wait == @wait
  claim if extension.leaves(self, roll) { result == self }
  claim if not extension.leaves(self, roll) {
    time.days_between(@counted_from, result.counted_from)
      == time.days_between(end, extension.new_end)
  }

  // Nobody has less time for a report because the award was extended.
  claim if end <= extension.new_end { @due <= result.due }

  cutoff = extension.cutoff else panic("old extensions are upgraded before anything is served")
  if cutoff.was_due_before(@unrolled, roll) { return self }
  counted_from = @counted_from.plus_days(time.days_between(end, extension.new_end))
    else panic("entered dates are far from the year 9999")
  unrolled = @wait.after(counted_from)
  Deadline { ..self, counted_from, unrolled, due: calendar.roll(unrolled, roll) }
}

fn original_deadlines(terms: Terms, calendar: Calendar) -> List<Deadline> {
  claim every deadline in result { deadline.is_derived(terms.roll, calendar) }
  claim are_original(result, terms.asks_for())

  var found = List<Deadline>()
  for done, term in terms.reports {
    invariant are_original(found, asked_by(terms.reports[..done], terms))

    match term.after {
      :start => found.push(term.deadline(term.id, terms.start, terms.roll, calendar))
      :end => found.push(term.deadline(term.id, terms.end, terms.roll, calendar))
      :each_period => for index, period_end in terms.period_ends {
        invariant are_original(
          found,
          asked_by(terms.reports[..done], terms) + term.asks_for(terms)[..index],
        )

        report = term.report_id_for_period(index)
        found.push(term.deadline(report, period_end, terms.roll, calendar))
      }
    }
  }

  found
}

// Returns the last day of each year from `start`. The last period is cut short at `end`.
pub fn yearly_period_ends(start: EnteredDate, end: EnteredDate) -> List<EnteredDate> {
  claim if start <= end { are_yearly(result, start, end) }

  // No period is empty, so no two annual reports cover the same days.
  claim if start <= end {
    start <= result[0] and every at in 1..result.size { result[at - 1] < result[at] }
  }

  var ends = List<EnteredDate>()
  for years in 1..=end.year - start.year {
    invariant ends.size == max(min(years - 1, age(start, end)), 0)
    invariant every at, period_end in ends { finishes_year(period_end, start, at + 1) }

    // A year from February 29 runs through February 28.
    anniversary = Date.of(start.year + years, start.month, start.day)
      else Date { year: start.year + years, month: 3, day: 1 }
    period_end = anniversary.plus_days(-1) else panic("entered dates are far from the year 0")
    prove finishes_year(period_end, start, years)
    if period_end < end { ends.push(period_end) }
  }

  ends.push(end)
  ends
}

// Whether `ends` has a period for each year that the award enters, and finishes with `end`.
pub spec fn are_yearly(ends: [EnteredDate], start: Date, end: Date) -> Bool {
  ends.size == age(start, end) + 1
    and ends.last() == end
    and every at in 0..ends.size - 1 { finishes_year(ends[at], start, at + 1) }
}

// Whether `last` is the last day before an award that began on `start` is this many years old.
spec fn finishes_year(last: Date, start: Date, years: Int) -> Bool {
  every date: Date { (date <= last) == (age(start, date) < years) }
}

// The whole years from `start` to `date`, counted as a person's are.
spec fn age(start: Date, date: Date) -> Int {
  is_early = date.month < start.month or (date.month == start.month and date.day < start.day)
  date.year - start.year - if is_early { 1 } else { 0 }
}
