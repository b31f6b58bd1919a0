// Saves an award with other dates or terms after some of its reports have been submitted.
import server/scenarios { Reply }
import ./office {
  days_mailed, due_dates, extend, go_to, one_year_award, outstanding, pass_days_to, staff, submit,
  unsubmit, with_reef,
}

with scenarios

fn saved(body: Str) -> Reply { staff().put("/awards/reef", body) }

fn expect_refused(body: Str) {
  page = staff().get("/awards/reef").body
  reply = saved(body)
  expect reply.status() == 409 and reply.contains("Take its mark back first")
  expect staff().get("/awards/reef").body == page
}

test "a renewal is refused until the old final report's mark is taken back" {
  with_reef(one_year_award, since => {
    renewal = one_year_award.replace("2026-04-01", "2027-04-01").replace("2027-03-31", "2027-12-31")
    _ = submit("final")
    expect_refused(renewal)

    _ = unsubmit("final")
    renewed = saved(renewal)
    expect renewed.status() == 200 and due_dates(renewed) == "final 2028-01-03"
    expect not renewed.contains("marked_by") and outstanding("within=366") == ["reef final 308"]

    go_to("2027-12-25T09:00:00Z")
    pass_days_to("12-28")
    expect days_mailed(since, "ada") == ["12-27"]
  })
}

test "a submitted final report keeps the day that it counts from, and the rest can be edited" {
  with_reef(one_year_award, _ => {
    _ = submit("final")
    expect_refused(one_year_award.replace("2027-03-31", "2027-06-30"))
    expect_refused(one_year_award.replace(`"after": "end"`, `"after": "start"`))
    expect saved(one_year_award.replace("Coral", "Oyster")).status() == 200
    expect saved(one_year_award.replace("2026-04-01", "2026-05-01")).status() == 200

    longer = one_year_award.replace(`"days": 1`, `"days": 30`)
    edited = saved(longer)
    expect edited.status() == 200 and due_dates(edited) == "final 2027-04-30"
    expect edited.text_at("deadlines.0.submitted.marked_by") == "ann"
    expect extend("2027-03-01", "2027-09-30").status() == 201 and saved(longer).status() == 200
  })
}

test "a submitted interim report holds the award's start, but not its end" {
  interim = `{"kind": "interim", "due": {"months": 6}, "after": "start"}`
  award = one_year_award.replace(`"reports": [`, `"reports": [` + "{interim}, ")
  with_reef(award, _ => {
    _ = submit("interim")
    expect_refused(award.replace("2026-04-01", "2026-05-01"))
    edited = saved(award.replace("2027-03-31", "2027-06-30"))
    expect edited.status() == 200 and due_dates(edited) == "interim 2026-10-01, final 2027-07-01"
  })
}
