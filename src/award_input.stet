// What staff send to enter an award, and the checks that it has to pass.
import json { Json }
import ./business_days { RollRule }
import ./fields { EnteredDate, Id, Name, check_that }
import ./lead_times { ChaseDay, LeadDays }
import ./schedule { Agreements, Anchor, Kind, Term, Terms, Wait }
import ./state { Award, Escalation, Person }

const max_deadlines = 200

type PeriodEnds = List<EnteredDate> where 1 <= it.size <= 200, "must have 1 to 200 dates"
type Investigators = List<Person> where 1 <= it.size <= 10, "must have 1 to 10 people"
type Leads = List<LeadDays> where it.size <= 10, "may have at most 10 lead times"
type ChaseDays = List<ChaseDay> where it.size <= 10, "may have at most 10 days"

pub data TermBody is Json { id: Id?, kind: Kind, due: Wait, after: Anchor }

pub data AwardBody is Json {
  sponsor: Id,
  title: Name,
  investigators: Investigators,
  lead_days: Leads = [30, 14, 7, 1],
  chase_days: ChaseDays = [],
  escalate: Escalation?,
  start: EnteredDate,
  end: EnteredDate,
  period_ends: PeriodEnds?,
  roll: RollRule,
  reports: List<TermBody>,
}

// Returns the award to save in place of `was`. It keeps that one's extensions, and the agreed date
// of each report that's still asked for with the same budget period. Submitted marks have a table
// of their own, so they stay too. Fails with 400, naming the field, if the parts don't make sense
// together.
pub fn AwardBody.award(self, was: Award?) -> Award {
  claim if succeeds {
    @is_kept_in(result.terms) and result.extensions == (was?.extensions else [])
  }

  claim if succeeds { result.sponsor == @sponsor and result.title == @title }
  claim if succeeds {
    result.investigators == @investigators and result.lead_days == @lead_days
  }

  claim if succeeds {
    result.chase_days == @chase_days and result.escalate == @escalate
  }

  check_addresses("investigators", @investigators)
  if @escalate is some(escalation) {
    is_reached = @chase_days.any(day => day >= escalation.from_day)
    check_that("escalate.from_day", is_reached, "must be from 1 through the largest of chase_days")
    check_addresses("escalate.to", escalation.to)
  }

  extensions = was?.extensions else []
  if extensions.first() is some(first) {
    check_that("end", @end < first.new_end, "must be the end before any extension")
  }

  terms = @terms()
  agreed: Agreements = match was {
    some(earlier) => earlier.agreed.filter((report, _) => terms.keeps_report(report, earlier.terms))
    none => Map()
  }

  Award {
    sponsor: @sponsor,
    title: @title,
    investigators: @investigators,
    lead_days: @lead_days,
    terms,
    extensions,
    chase_days: @chase_days,
    escalate: @escalate,
    agreed,
  }
}

// Whether the terms are the ones that were entered, with the defaults for what was left out.
spec fn AwardBody.is_kept_in(self, terms: Terms) -> Bool {
  has_periods = match @period_ends {
    some(entered) => terms.period_ends == entered
    none => schedule.are_yearly(terms.period_ends, @start, @end)
  }

  has_reports = terms.reports.size == @reports.size and every at, entered in @reports {
    term = terms.reports[at]
    term.id == (entered.id else entered.kind.name)
      and term.kind == entered.kind
      and term.due == entered.due
      and term.after == entered.after
  }

  terms.start == @start
    and terms.end == @end
    and terms.roll == @roll
    and has_periods
    and has_reports
}

fn AwardBody.terms(self) -> Terms {
  claim if succeeds { @is_kept_in(result) }

  check_that("end", @start <= @end, "can't be before the start")

  period_ends = @period_ends else schedule.yearly_period_ends(@start, @end)
  check_that("end", period_ends.size <= 200, "must be within 200 budget periods of the start")
  check_that(
    "period_ends",
    period_ends.is_sorted()
      and are_distinct(period_ends)
      and @start <= period_ends[0]
      and period_ends.last() == @end,
    "must be in order, from the start on, and finish with the award's end",
  )

  reports = @reports.map(term => Term {
    id: term.id else term.kind.name,
    kind: term.kind,
    due: term.due,
    after: term.after,
  })

  check_that(
    "reports",
    are_distinct(reports.map(term => copy term.id)),
    "must each have a different id",
  )
  count = reports.sum(term => if term.after is :each_period { period_ends.size } else { 1 })
  check_that("reports", count <= max_deadlines, "may give at most 200 deadlines")

  Terms { start: @start, end: @end, period_ends, roll: @roll, reports }
}

fn check_addresses(field: Str, people: [Person]) {
  mailboxes = people.map(person => person.mailbox())
  check_that(field, are_distinct(mailboxes), "must each have a different address")
}

fn are_distinct<T: Key + Copy>(items: [T]) -> Bool { Set.of(items).size == items.size }
