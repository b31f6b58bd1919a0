// Builds a report's id, and finds what one stands for. It's the id of the report's term, which has
// no dot. If the term is due after each budget period, a dot and the period's number follow, as in
// `annual.1`.
part of schedule

// `period` is a position in `Terms.period_ends`, so it's one less than the period's number.
data ReportIdParts { term_id: Str, period: Int? }

fn Term.report_id_for_period(self, period: Int) -> Text { "{@id}.{period + 1}" }

fn split_report_id(report: Str) -> ReportIdParts {
  (term_id, digits) = report.cut('.')
  period = digits.map(number => (number.to_int() else panic("a term's own id has no dot")) - 1)
  ReportIdParts { term_id, period }
}

fn Terms.term_of(self, report: Str) -> read Term? {
  term_id = split_report_id(report).term_id
  @reports.first_where(term => term.id == term_id)
}

pub fn Terms.kind_of(self, report: Str) -> Kind? { @term_of(report)?.kind }

// Returns the last day of a report's budget period, if it has one.
pub fn Terms.period_end_of(self, report: Str) -> EnteredDate? {
  @period_ends.get(try split_report_id(report).period)
}

// Returns the day that a report's term counts from, whatever extensions or agreed date it has.
pub fn Terms.anchor_date_of(self, report: Str) -> EnteredDate? {
  match try @term_of(report)?.after {
    :start => @start
    :end => @end
    :each_period => @period_end_of(report)
  }
}

// Returns whether a report of the `earlier` terms is still asked for, with the same last day to its
// budget period if it has one.
pub fn Terms.keeps_report(self, report: Str, earlier: Terms) -> Bool {
  term = @term_of(report) else return false
  (term.after is :each_period) == (split_report_id(report).period is not none)
    and @period_end_of(report) == earlier.period_end_of(report)
}
