// Which of the mail that the relay refuses is tried again, and when.
import server/scenarios { power_loss, start, wait }
import ./dates { after, on }
import ./office {
  chased_award, edited, go_to, leads_listed, save_reef, set_holidays, submit, with_reef,
}
import ./played_relay { Step, hear_through, open_relay, relay_says, start_with_played_relay }

with scenarios

// A relay that's good until it has heard the step `hears`, and then gives its reply. `status` is
// what the reminder is then listed as.
table Relay     | hears: Step | reply: Str                 | status: Str {
  good          | :message    | "250 taken"                | "sent"
  size_limit    | :sender     | "552 5.3.4 too large"      | "refused"
  bad_sender    | :address    | "550 Sender verify failed" | "refused"
  not_permitted | :address    | "550 relay not permitted"  | "refused"
  no_such_user  | :address    | "550 5.1.1 no such user"   | "refused"
  no_data       | :data       | "552 5.3.4 too large"      | "refused"
  too_large     | :message    | "552 5.3.4 too large"      | "refused"
  greylisting   | :message    | "451 4.7.1 Greylisted"     | "unconfirmed"
}

fn Relay.gets_all(self) -> Bool { @hears is :message }

// Answers each call until none has come for this long, and returns how many there were.
fn Relay.count_offers(self, patience: Duration = 2m) -> Int {
  var offers = 0
  while hear_through(@hears, patience) is not none {
    relay_says(@reply)
    open_relay()
    offers += 1
  }

  offers
}

// Runs the scene once this relay has answered the mail of this day of 2027.
fn with_answered(day: Str, relay: Relay, scene: fn()) {
  with_reef(chased_award, _ => {
    start_with_played_relay()
    open_relay()
    go_to("2027-{day}T09:00:00Z")
    expect 1 <= relay.count_offers() <= 2
    expect leads_listed("ada", relay.status).size == 1
    scene()
  })
}

test "mail that the relay's setup refused goes once, after a restart or as the next day begins" {
  (day, next_day, lead) = each(("03-25", "03-26", "7"), ("04-02", "04-03", "-1"))
  with_answered(day, :not_permitted, () => {
    if each(true, false) { start([]) } else { go_to("2027-{next_day}T00:00:00Z") }
    expect Relay.good.count_offers(patience: 1s) == 1
    expect leads_listed("ada", "sent") == [lead] and leads_listed("ada", "refused").is_empty()

    start([])
    expect Relay.good.count_offers() == 0
  })
}

test "mail that the relay's setup refused goes once, after its award or its sponsor is edited" {
  with_answered("03-25", :not_permitted, () => {
    expect Relay.good.count_offers() == 0
    if each(true, false) {
      save_reef(edited(chased_award, "Coral", "Oyster"))
    } else {
      set_holidays(["2027-07-05"])
    }

    expect Relay.good.count_offers() == 1
    expect leads_listed("ada", "sent") == ["7"] and leads_listed("ada", "refused").is_empty()
  })
}

test "an unknown address is tried once or twice a day, until its report is submitted" {
  with_answered("03-25", :no_such_user, () => {
    for day in ["03-26", "03-27"] {
      go_to("2027-{day}T00:00:00Z")
      expect 1 <= Relay.no_such_user.count_offers(patience: 15m) <= 2
    }

    _ = submit("final")
    go_to("2027-03-28T00:00:00Z")
    start([])
    expect Relay.good.count_offers() == 0 and leads_listed("ada", "refused") == ["7"]
  })
}

test "a refused notice waits out a quiet day" {
  with_answered("04-02", :not_permitted, () => {
    save_reef(chased_award)
    start([])
    expect Relay.good.count_offers() == 0 and leads_listed("ada", "refused") == ["-1"]
    go_to("2027-04-03T00:00:00Z")
    expect Relay.good.count_offers() == 1
  })
}

test "mail that's turned down after its last line is never offered again" {
  relay = each(Relay.too_large, Relay.greylisting)
  with_answered("03-25", relay, () => {
    start([])
    save_reef(chased_award)
    go_to("2027-03-26T00:00:00Z")
    expect Relay.good.count_offers(patience: 15m) == 0
    expect leads_listed("ada", relay.status) == ["7"]
  })
}

type Event = next_day | restart | lose_power | trial

// The 7-day reminder is current from 03-25 through 03-30, and the notice from 04-02 on.
test "mail is offered at each start and on each day until the relay has had it all, and never after" (
  is_notice: Bool,
  first: Relay,
  steps: [(Event, Relay); 4],
) {
  set_time_limit(120s)
  var today = on(if is_notice { "2027-04-02" } else { "2027-03-25" }), last = first
  with_answered("{today}"[5..], first, () => {
    for (event, relay) in steps {
      if event is :lose_power { power_loss() }
      if event is :trial {
        start(["SMTP=log"])
        wait(5s)
      }

      if event is :next_day {
        today = after(today, 1)
        go_to("{today}T00:00:00Z")
      } else {
        start_with_played_relay()
      }

      offers = relay.count_offers()
      if last.gets_all() {
        expect offers == 0
      } else {
        expect offers == 1 or (offers == 2 and not relay.gets_all())
        last = relay
      }

      expect leads_listed("ada", last.status).size == 1
    }
  })
}
