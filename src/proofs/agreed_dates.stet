// What an agreed date does to an award's whole list of deadlines.
part of schedule

// A report's deadline depends on no agreed date but its own. So setting or taking back one changes
// no other report's, and a report with none is due just as if the award had none at all.
pub proof fn changing_the_agreed_dates(
  terms: Terms,
  extensions: [Extension],
  a: Agreements,
  b: Agreements,
  calendar: Calendar,
) {
  claim if deadlines(terms, extensions, a, calendar) returns before {
    if deadlines(terms, extensions, b, calendar) returns after {
      after.size == before.size and every at, was in before {
        after[at].report == was.report
          and if a.get(was.report) == b.get(was.report) { after[at] == was }
      }
    }
  }
}

// Until another extension is recorded, a report is due on its agreed date, or on the business day
// that the award's rule gives for that.
pub proof fn an_agreed_date_stands(
  terms: Terms,
  extensions: [Extension],
  agreed: Agreements,
  calendar: Calendar,
) {
  claim if deadlines(terms, extensions, agreed, calendar) returns found {
    every deadline in found {
      if agreed.get(deadline.report) is some(agreement)
          and agreement.extensions_before == extensions.size {
        deadline.unrolled == agreement.date
          and calendar.rolls_to(agreement.date, terms.roll, deadline.due)
      }
    }
  }
}
