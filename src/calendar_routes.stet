// The download of every award's deadlines, for planning.
import csv
import time { Date }
import server/http { Request, Response, SignedIn }
import server/sheets
import server/verbs { Verbs }
import ./schedule { Deadline }
import ./state { database, State }

pub fn add_routes(edit router: http.Router<Text>) {
  // The rows are sorted in memory. At the limits on awards and reports, they can come to 420 MB.
  // Copying a reply that large is one step, which can outlast the usual 250 ms of CPU time.
  router.with(
    http.Options { memory: 1 << 30, cpu: 2s },
    group => group.read("GET /calendar.csv", download),
  )
}

// Both dates are included.
data Span is http.Query { from: Date?, to: Date? }

fn Span.has(self, date: Date) -> Bool { (@from else date) <= date and date <= (@to else date) }

fn download(_: SignedIn<Text>, request: Request, span: Span) -> Response {
  database.read(request, state => sheets.download("deadlines.csv", calendar_sheet(state, span)))
}

fn calendar_sheet(state: State, span: Span) -> csv.Writer {
  awards = state.awards.all().to_list()
  var rows = List<(Int, Deadline)>()
  for at, (_, award) in awards {
    for deadline in take state.deadlines(award) {
      if span.has(deadline.due) { rows.push((at, deadline)) }
    }
  }

  // The sort is stable, so one day's rows stay in the order of their awards' ids.
  rows.sort_by_int(((_, deadline)) => deadline.due.day_number())

  var sheet = csv.Writer.for_people(',', [:general, :words, :words, :words, :words])
  sheet.write_row(["due", "award", "title", "sponsor", "report", "kind", "unrolled", "submitted"])
  for (at, deadline) in rows {
    (id, award) = awards[at]
    sheet.write_row([
      "{deadline.due}",
      id,
      award.title,
      award.sponsor,
      deadline.report,
      deadline.kind.name,
      "{deadline.unrolled}",
      if state.submissions.has((id, deadline.report)) { "yes" } else { "no" },
    ])
  }

  sheet
}
