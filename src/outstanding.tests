import server/scenarios { anonymous, becomes_true, set_peer, start, wait }
import ./office {
  add_award, escalated_award, extend, go_to, leads_listed, one_year_award, outstanding,
  outstanding_pages, pass_days_to, reef_award, set_holidays, staff, submit, with_reef, with_server,
}

with scenarios

fn due_after(days: Int) -> Text { one_year_award.replace(`"days": 1`, "\"days\": {days}") }

// Runs the scene on 04-05. a is overdue, b and c are due in 30 and 31 days, and d is submitted.
fn with_four_awards(scene: fn()) {
  with_server(() => {
    set_holidays([])
    add_award("a", escalated_award)
    add_award("b", due_after(35))
    add_award("c", due_after(36))
    add_award("d", escalated_award)
    expect staff().put("/awards/d/reports/final/submitted", "").status() == 200
    go_to("2027-03-30T09:00:00Z")
    pass_days_to("04-05")
    scene()
  })
}

test "the list has each unsubmitted report that's overdue or due within so many days" {
  with_four_awards(() => {
    expect outstanding() == ["a final -4", "b final 30"]
    expect outstanding("within=31") == ["a final -4", "b final 30", "c final 31"]
    expect outstanding_pages("within=31&limit=1")
      == [["a final -4"], ["b final 30"], ["c final 31"]]
    expect outstanding("within=0") == ["a final -4"]

    page = staff().get("/outstanding")
    expect page.text_at("reports.0.last_sent").starts_with("2027-04-02T00:00:0")
    expect page.json_at("reports.1")
      == `{"award":"b","title":"Coral reefs","sponsor":"nsf","report":"final","kind":"final",`
        + `"due":"2027-05-05","days_left":30,`
        + `"investigators":[{"name":"Ada","email":"ada@uni.example"}]}`
  })
}

test "the list is narrowed by sponsor and by investigator, and never by a contact" {
  with_four_awards(() => {
    expect staff().put("/sponsors/nih", `{"name": "NIH", "holidays": []}`).status() == 201
    add_award("e", one_year_award.replace("nsf", "nih").replace("ada@", "Bo@"))
    expect outstanding("sponsor=nsf") == ["a final -4", "b final 30"]
    expect outstanding("investigator=ADA@uni.example") == ["a final -4", "b final 30"]
    expect outstanding("sponsor=nih&investigator=bo@UNI.example") == ["e final -4"]
    for query in [
      "investigator=head@uni.example",
      "investigator=ada",
      "sponsor=no%20such",
      "sponsor=nih&investigator=ada@uni.example",
    ] {
      expect staff().get("/outstanding?{query}").body == `{"reports":[]}`
    }
  })
}

test "the list is for staff, and refuses a number that's out of range" {
  with_reef(reef_award, _ => {
    expect anonymous().get("/outstanding").status() == 401
    expect staff().get("/outstanding?within=366&limit=1000").status() == 200
    for query in ["within=367", "within=-1", "within=soon", "limit=0", "limit=1001"] {
      reply = staff().get("/outstanding?{query}")
      expect reply.status() == 400 and reply.text_at("field") == query.cut('=').0
    }
  })
}

test "a report is due today for as long as it's that day at the office" {
  with_reef(reef_award, _ => {
    start(["TIME_ZONE=America/Chicago"])
    go_to("2027-04-01T04:59:50Z")
    expect outstanding("within=0").is_empty()
    wait(10s)
    expect outstanding("within=0") == ["reef interim 0"]
  })
}

test "last_sent is the latest mail that the relay took, for the due date as it stands" {
  with_reef(escalated_award, _ => {
    go_to("2027-03-31T09:00:00Z")
    set_peer("relay", :down)
    pass_days_to("04-08")
    expect staff()
      .get("/outstanding")
      .text_at("reports.0.last_sent")
      .starts_with("2027-03-31T09:00")

    go_to("2027-04-09T09:00:00Z")
    set_peer("relay", :ok)
    expect becomes_true(15m, () => leads_listed("head", "sent") == ["-7"])
    expect staff().get("/outstanding").text_at("reports.0.last_sent").starts_with("2027-04-09T09")

    expect extend("2027-03-15", "2027-04-30").status() == 201
    expect outstanding() == ["reef final 24"]
    expect not staff().get("/outstanding").contains("last_sent")
  })
}

// It has eleven annual reports, all of which roll to Monday 2027-03-15.
fn add_tied(id: Str) {
  ends = List.filled_by(11, at => "\"2027-03-{(at + 2).zero_pad(2)}\"").join(", ")
  add_award(
    id,
    one_year_award
      .replace(`"2027-03-31"`, "\"2027-03-12\", \"period_ends\": [{ends}]")
      .replace(`"final"`, `"annual"`)
      .replace(`"after": "end"`, `"after": "each_period"`),
  )
}

test "pages of any size have each report once, by due date, award and report id as text" {
  with_reef(reef_award, _ => {
    holidays = List.filled_by(10, at => "2027-03-{(at + 3).zero_pad(2)}")
    set_holidays(holidays.map(date => date[..]))
    for id in ["t_", "t", "t-1", "T"] { add_tied(id) }

    var expected = List<Text>()
    for id in ["T", "t", "t-1", "t_"] {
      for number in [1, 10, 11, 2, 3, 4, 5, 6, 7, 8, 9] { expected.push("{id} annual.{number} 14") }
    }

    expected += ["reef interim 31", "reef annual.1 151"]
    for limit in [1, 2, 7, 11, 23, 45, 46, 47] {
      expect outstanding_pages("within=366&limit={limit}")
        == expected.chunks(limit).map(page => copy page)
    }

    expect staff().get("/outstanding").text_at("reports.1.kind") == "annual"
  })
}

test "the next page skips nothing if the last report shown has been submitted since" {
  with_reef(reef_award, _ => {
    next = staff().get("/outstanding?within=366&limit=1").text_at("next")
    _ = submit("interim")
    expect outstanding("within=366&from={next}") == ["reef annual.1 151"]
  })
}

test "a cursor that can't be read gives the first page" {
  with_reef(reef_award, _ => {
    for cursor in ["x", "..", "2027-04-01", "2027-04-01.reef", "2027-13-01.reef.interim"] {
      expect outstanding("within=31&from={cursor}") == ["reef interim 31"]
    }
  })
}
