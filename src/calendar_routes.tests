import server/scenarios
import ./office { extend, reef_award, staff, submit, try_save, with_reef }

with scenarios

data Row {
  due: Text,
  award: Text,
  title: Text,
  sponsor: Text,
  report: Text,
  kind: Text,
  unrolled: Text,
  submitted: Text,
}

Row is csv.Csv

fn downloaded(query: Str) -> List<Row> {
  csv.decode<Row>(staff().get("/calendar.csv{query}").body, ',')
}

fn summary(query: Str) -> List<Text> {
  downloaded(query).map(row => "{row.due} {row.award} {row.report} {row.submitted}")
}

test "the calendar has every award's deadlines, by date" {
  with_reef(reef_award, _ => {
    _ = staff().put("/awards/kelp", reef_award)
    _ = extend("2028-08-01", "2028-12-31")
    _ = submit("interim")
    expect summary("") == [
      "2027-04-01 kelp interim no",
      "2027-04-01 reef interim yes",
      "2027-07-30 kelp annual.1 no",
      "2027-07-30 reef annual.1 no",
      "2028-07-31 kelp annual.2 no",
      "2028-07-31 reef annual.2 no",
      "2028-09-28 kelp final no",
      "2029-04-02 reef final no",
    ]

    expect downloaded("?from=2029-01-01") == [
      Row {
        due: "2029-04-02",
        award: "reef",
        title: "Coral reefs",
        sponsor: "nsf",
        report: "final",
        kind: "final",
        unrolled: "2029-03-31",
        submitted: "no",
      },
    ]

    expect staff().get("/calendar.csv").header("content-disposition").contains("deadlines.csv")
  })
}

test "the calendar can be limited to a span of due dates" {
  with_reef(reef_award, _ => {
    expect summary("?from=2027-07-30&to=2028-07-31")
      == ["2027-07-30 reef annual.1 no", "2028-07-31 reef annual.2 no"]
    expect summary("?to=2027-03-31").is_empty()
    expect staff().get("/calendar.csv?from=soon").status() == 400
  })
}

test "a title can't run as a formula or add a cell" {
  with_reef(reef_award, _ => {
    _ = try_save(reef_award.replace("Coral reefs", `=SUM(1,2)\n\"x`))
    expect downloaded("")[0].title == "'=SUM(1,2)\n\"x"
  })
}
