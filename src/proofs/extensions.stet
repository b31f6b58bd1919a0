// What extensions do to an award's whole list of deadlines, by comparing it with and without them.
part of schedule

// An extension keeps every deadline that's due before its effective date by the holidays of `then`,
// when it was recorded, whatever they are `today`. It moves the date that each other one is counted
// from as far as the award's end, and makes none earlier. That includes the agreed ones, which
// `State.rules` checks were all set before it.
pub proof fn recording_an_extension(
  terms: Terms,
  extensions: [Extension],
  agreed: Agreements,
  then: Calendar,
  today: Calendar,
) {
  require extensions.last() is some(last) and last.is_judged_by(then)
  require every _, agreement in agreed { agreement.extensions_before < extensions.size }

  spec latest = extensions[extensions.size - 1]
  spec earlier = extensions[..extensions.size - 1]
  spec end = terms.end_after(earlier)
  claim if deadlines(terms, earlier, agreed, then) returns judged {
    if deadlines(terms, earlier, agreed, today) returns before {
      if deadlines(terms, extensions, agreed, today) returns after {
        after.size == before.size and judged.size == before.size and every at, was in before {
          moved = days_apart(was.counted_from, after[at].counted_from)
          after[at].report == was.report
            and (if judged[at].due < latest.effective { after[at] == was })
            and (if judged[at].due >= latest.effective { moved == days_apart(end, latest.new_end) })
            and (if end <= latest.new_end { was.due <= after[at].due })
        }
      }
    }
  }

  if deadlines(terms, earlier, agreed, then) returns judged
      and deadlines(terms, earlier, agreed, today) returns before
      and deadlines(terms, extensions, agreed, today) returns after {
    prove every at, was in before {
      judged[at].report == was.report and after[at].report == was.report
    }

    prove every at, was in before {
      judged[at].unrolled == was.unrolled and was.moves_to(after[at], end, latest, terms.roll)
    }
  }
}

// However many extensions there are, and in whatever order they take effect, nobody has less time
// for a report, and the date that it's counted from never moves further than the award's end has.
// A deadline that none of them reaches is untouched, and one that all do keeps pace with the end.
// For an agreed date, that's said of the extensions since it was set.
pub proof fn all_extensions_together(
  terms: Terms,
  extensions: [Extension],
  agreed: Agreements,
  calendar: Calendar,
) {
  require terms.is_lengthened_by(extensions)
  claim if deadlines(terms, [], agreed, calendar) returns original {
    if deadlines(terms, extensions, agreed, calendar) returns extended {
      every at, was in original {
        was.extends_to(
          extended[at],
          terms,
          extensions,
          agreed.get(was.report)?.extensions_before else 0,
        )
      }
    }
  }

  if deadlines(terms, [], agreed, calendar) returns original
      and deadlines(terms, extensions, agreed, calendar) returns extended {
    prove every at, was in original {
      was.extends_to(
        extended[at],
        terms,
        extensions,
        terms.asks_for()[at].under(agreed.get(was.report)).extensions_before,
      )
    }
  }
}

// Holidays only roll a deadline. No change to them alters its unrolled date, whatever extensions
// the award has.
pub proof fn changing_the_holidays(
  terms: Terms,
  extensions: [Extension],
  agreed: Agreements,
  a: Calendar,
  b: Calendar,
) {
  claim if deadlines(terms, extensions, agreed, a) returns before {
    if deadlines(terms, extensions, agreed, b) returns after {
      after.size == before.size and every at, was in before {
        after[at].report == was.report and after[at].unrolled == was.unrolled
      }
    }
  }
}

// `State.rules` checks this of every award that's saved.
spec fn Terms.is_lengthened_by(self, extensions: [Extension]) -> Bool {
  every at, extension in extensions { @end_after(extensions[..at]) < extension.new_end }
}

// Only the extensions from the one at `first` on count.
spec fn Deadline.extends_to(
  self,
  now: Deadline,
  terms: Terms,
  extensions: [Extension],
  first: Int,
) -> Bool {
  moved = days_apart(@counted_from, now.counted_from)
  first_end = terms.end_after(extensions[..min(max(first, 0), extensions.size)])
  gained = days_apart(first_end, terms.end_after(extensions))
  is_before_all = every at, extension in extensions {
    at < first or extension.leaves(self, terms.roll)
  }

  is_after_all = every at, extension in extensions {
    at < first or not extension.leaves(self, terms.roll)
  }

  @due <= now.due
    and 0 <= moved <= gained
    and (if is_before_all { now == self })
    and (if is_after_all { moved == gained })
}

proof fn one_deadline_extends(
  original: Deadline,
  now: Deadline,
  report: Report,
  terms: Terms,
  extensions: [Extension],
  calendar: Calendar,
) {
  about original.extends_to(now, terms, extensions, report.extensions_before),
    now.is_result_of(report, terms, extensions, calendar)

  require terms.is_lengthened_by(extensions)
  require original.is_result_of(report, terms, [], calendar)
  require now.is_result_of(report, terms, extensions, calendar)

  claim original.extends_to(now, terms, extensions, report.extensions_before)

  if extensions.size <= max(report.extensions_before, 0) {
    one_result(original, now, report, terms, [], calendar)
    return
  }

  latest = extensions[extensions.size - 1]
  earlier = extensions[..extensions.size - 1]
  prove every was: Deadline {
    if was.is_result_of(report, terms, earlier, calendar)
        and was.moves_to(now, terms.end_after(earlier), latest, terms.roll) {
      original.extends_to(now, terms, extensions, report.extensions_before)
    }
  } by {
    one_deadline_extends(original, was, report, terms, earlier, calendar)
    prove was.is_derived(terms.roll, calendar) and was.wait == now.wait
    prove was.counted_from <= now.counted_from
    prove was.unrolled <= now.unrolled
    prove was.due <= now.due
  }
}

// The terms and extensions leave no choice about a report's deadline.
proof fn one_result(
  a: Deadline,
  b: Deadline,
  report: Report,
  terms: Terms,
  extensions: [Extension],
  calendar: Calendar,
) {
  about a.is_result_of(report, terms, extensions, calendar),
    b.is_result_of(report, terms, extensions, calendar)

  require a.is_result_of(report, terms, extensions, calendar)
  require b.is_result_of(report, terms, extensions, calendar)

  claim a == b
}

// Nor do the holidays have any say in the date that it's counted from.
proof fn one_unrolled_date(
  a: Deadline,
  b: Deadline,
  report: Report,
  terms: Terms,
  extensions: [Extension],
  a_calendar: Calendar,
  b_calendar: Calendar,
) {
  about a.is_result_of(report, terms, extensions, a_calendar),
    b.is_result_of(report, terms, extensions, b_calendar)

  require a.is_result_of(report, terms, extensions, a_calendar)
  require b.is_result_of(report, terms, extensions, b_calendar)

  claim a.counted_from == b.counted_from and a.unrolled == b.unrolled
}
