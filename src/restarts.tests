// Interrupts a batch of reminders in every way that the simulation can, and counts what the relay
// gets.
import sim
import server/scenarios {
  Checkpoint, becomes_true, checkpoint, kill, mail_relay_address, power_loss, send_sigterm,
  set_peer, start, wait,
}
import ./office {
  add_award, escalated_award, go_to, listed_reminders, reef_award, set_holidays, staff, with_server,
}

with scenarios

// Enters an award whose two reminders are due at once.
fn add_urgent(id: Str) {
  body = reef_award.replace(`"roll"`, `"lead_days": [60], "roll"`).replace("@", ".{id}@")
  _ = staff().put("/awards/{id}", body)
}

fn count_mails(since: Checkpoint, address: Str) -> Int {
  since.outgoing_calls("MAIL {address}").size
}

// Waits for the queue to empty. Nobody may have two mails, and anyone with none has to be listed
// for staff.
fn expect_at_most_once(since: Checkpoint, reminders: Int) {
  expect becomes_true(30m, () => {
    listed_reminders().size == reminders and listed_reminders("status=queued").is_empty()
  })

  wait(1m)
  (sent, unconfirmed) = (listed_reminders("status=sent"), listed_reminders("status=unconfirmed"))
  expect sent.size + unconfirmed.size == reminders
  for line in sent { expect count_mails(since, line.cut_last(' ').1 else "") == 1 }
  for line in unconfirmed { expect count_mails(since, line.cut_last(' ').1 else "") <= 1 }
}

// Starts a batch of 24 reminders, and returns when the relay has some but not all of them.
fn start_slow_batch() -> Checkpoint {
  set_holidays([])
  set_peer("relay", :slow(2s))
  since = checkpoint()
  for number in 0..12 { add_urgent("a{number}") }
  wait(each(1s, 3s))
  expect 0 < since.outgoing_calls("MAIL").size < 24
  since
}

test "after SIGTERM in the middle of a batch, every reminder is sent exactly once" {
  with_server(() => {
    since = start_slow_batch()
    send_sigterm()
    expect since.outgoing_calls("MAIL").size < 24
    start([])
    expect_at_most_once(since, 24)
    expect since.outgoing_calls("MAIL").size == 24 and listed_reminders("status=sent").size == 24
  })
}

test "after a kill or a power loss in the middle of a batch, no reminder is repeated" {
  with_server(() => {
    since = start_slow_batch()
    if each(true, false) { kill() } else { power_loss() }
    start([])
    expect_at_most_once(since, 24)
    expect since.outgoing_calls("MAIL").size == 24
    expect not listed_reminders("status=unconfirmed").is_empty()
  })
}

test "whenever SIGTERM comes, no reminder is lost" {
  set_time_limit(120s)
  with_server(() => {
    set_holidays([])
    since = checkpoint()
    add_urgent("reef")
    simulate(only: [], () => {
      wait(1ms * Sim.below(10))
      send_sigterm()
    })

    start([])
    expect_at_most_once(since, 2)
    expect since.outgoing_calls("MAIL").size == 2
  })
}

test "whatever fails, no reminder is repeated, or lost without being listed" {
  set_time_limit(120s)
  with_server(() => {
    set_holidays([])
    since = checkpoint()
    simulate(() => {
      add_urgent("reef")
      wait(3s)
    })

    add_urgent("reef")  // The first request may have been cut off.
    expect_at_most_once(since, 2)
  })
}

test "whatever fails as a quiet day ends, no notice is repeated, or lost without being listed" {
  set_time_limit(5m)
  with_server(() => {
    set_holidays([])
    go_to("2027-04-08T23:59:50Z")
    add_award("reef", escalated_award)
    since = checkpoint()
    expect listed_reminders().is_empty()
    simulate(() => wait(8s))
    expect_at_most_once(since, 2)
  })
}

test "whatever fails in a trial, no reminder is printed twice, and a real relay then gets each" {
  set_time_limit(5m)
  with_server(() => {
    start(["SMTP=log"])
    set_holidays([])
    since = checkpoint()
    simulate(() => {
      add_urgent("reef")
      wait(3s)
    })

    start(["SMTP={mail_relay_address("relay")}"])
    add_urgent("reef")  // The first request may have been cut off.
    expect_at_most_once(since, 2)
    expect since.outgoing_calls("MAIL").size == 2
    for name in ["Ada", "Bo"] {
      expect since.log_lines().join("\n").count("Dear {name}") <= 1
    }
  })
}

test "a reminder whose answer is lost isn't offered again" {
  with_server(() => {
    set_holidays([])
    since = checkpoint()
    set_peer("relay", each(:drop, :stall))
    add_urgent("reef")
    expect becomes_true(1m, () => since.outgoing_calls("MAIL").size == 2)
    set_peer("relay", :ok)
    wait(20m, jumps: 20)
    expect since.outgoing_calls("MAIL").size == 2
    expect listed_reminders("status=unconfirmed").size == 2
  })
}
