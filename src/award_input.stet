// What staff send to enter an award, and the checks that it has to pass.
import json { Json }
import ./business_days { RollRule }
import ./fields { EnteredDate, Id, Name, check_that }
import ./schedule { Anchor, Kind, Term, Terms, Wait }

const max_deadlines = 200

type PeriodEnds = List<EnteredDate> where 1 <= it.size <= 200, "must have 1 to 200 dates"

pub data TermBody is Json { id: Id?, kind: Kind, due: Wait, after: Anchor }

pub data AwardBody is Json {
  sponsor: Id,
  title: Name,
  start: EnteredDate,
  end: EnteredDate,
  period_ends: PeriodEnds?,
  roll: RollRule,
  reports: List<TermBody>,
}

// Fails with 400, naming the field, if the terms don't make sense together.
pub fn AwardBody.terms(self) -> Terms {
  check_that("end", @start <= @end, "can't be before the start")

  period_ends = @period_ends else schedule.yearly_period_ends(@start, @end)
  check_that("end", period_ends.size <= 200, "must be within 200 budget periods of the start")
  check_that(
    "period_ends",
    period_ends.is_sorted()
      and are_distinct(period_ends)
      and @start <= period_ends[0]
      and period_ends.last() == @end,
    "must be in order, from the start on, and finish with the award's end",
  )

  reports = @reports.map(term => Term {
    id: term.id else term.kind.name,
    kind: term.kind,
    due: term.due,
    after: term.after,
  })

  check_that(
    "reports",
    are_distinct(reports.map(term => copy term.id)),
    "must each have a different id",
  )
  count = reports.sum(term => if term.after is :each_period { period_ends.size } else { 1 })
  check_that("reports", count <= max_deadlines, "may give at most 200 deadlines")

  Terms { start: @start, end: @end, period_ends, roll: @roll, reports }
}

fn are_distinct<T: Key + Copy>(items: [T]) -> Bool { Set.of(items).size == items.size }
