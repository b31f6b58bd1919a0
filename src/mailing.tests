import server/scenarios { becomes_true, checkpoint, last_as_reply, set_peer, wait }
import ./office { extend, go_to, listed_reminders, reef_award, staff, submit, unsubmit, with_award }

with scenarios

test "each investigator is mailed once at each lead time" {
  with_award(() => {
    since = checkpoint()
    var lead_times_passed = 0
    for date in ["2027-03-02", "2027-03-18", "2027-03-25", "2027-03-31"] {
      go_to("{date}T00:00:00Z")
      lead_times_passed += 1
      for name in ["ada", "bo"] {
        expect since.outgoing_calls("MAIL {name}@uni.example").size == lead_times_passed
      }
    }

    go_to("2027-04-01T00:00:00Z")
    expect since.outgoing_calls("MAIL").size == 8 and listed_reminders("status=sent").size == 8

    email = last_as_reply(since.outgoing_calls("MAIL ada@uni.example"))
    expect email.header("subject") == "Award reef: report interim is due 2027-04-01"
    expect email.contains("Dear Ada")
      and email.contains("Thursday, April 1, 2027")
      and email.contains("Coral reefs")
  })
}

test "editing or entering an award again doesn't repeat its reminders" {
  with_award(() => {
    since = checkpoint()
    go_to("2027-03-02T09:00:00Z")
    expect staff().put("/awards/reef", reef_award.replace("ada@", "Ada@")).status() == 200
    wait(5s)
    expect staff().delete("/awards/reef").status() == 204
    expect staff().put("/awards/reef", reef_award).status() == 201
    wait(5s)
    expect since.outgoing_calls("MAIL").size == 2
  })
}

test "reminders wait for a relay that's down" {
  with_award(() => {
    since = checkpoint()
    set_peer("relay", :down)
    go_to("2027-03-02T09:00:00Z")
    expect listed_reminders("status=queued").size == 2

    set_peer("relay", :ok)
    expect becomes_true(15m, () => listed_reminders("status=sent").size == 2)
    expect since.outgoing_calls("MAIL").size == 2
  })
}

test "a waiting reminder is dropped if its report is submitted, moved or removed" {
  with_award(() => {
    since = checkpoint()
    set_peer("relay", :down)
    go_to("2027-03-02T09:00:00Z")
    reply = match each(0..3) {
      0 => submit("interim")
      1 => extend("2027-03-01", "2028-12-31")
      else => staff().delete("/awards/reef")
    }

    expect reply.status() < 300
    set_peer("relay", :ok)
    expect becomes_true(15m, () => listed_reminders("status=dropped").size == 2)
    expect since.outgoing_calls("MAIL").is_empty()
  })
}

test "a dropped reminder is sent after all if the report wasn't really submitted" {
  with_award(() => {
    since = checkpoint()
    set_peer("relay", :down)
    go_to("2027-03-02T09:00:00Z")
    _ = submit("interim")
    set_peer("relay", :ok)
    expect becomes_true(15m, () => listed_reminders("status=dropped").size == 2)

    _ = unsubmit("interim")
    expect becomes_true(15m, () => listed_reminders("status=sent").size == 2)
    expect since.outgoing_calls("MAIL").size == 2
  })
}
