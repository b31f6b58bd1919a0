// Sends the queued reminders through the campus relay, each at most once.
//
// A relay only takes a mail when it gets the line that completes it. Just before that line, one
// change checks that the reminder is still wanted, and saves that it's been handed over. A failure
// or a refusal before that change is retried, and nothing after it is. A trial hands nothing over.
// There, the same change saves that the mail is being printed, so a real relay can still send it.
import smtp
import time { Date }
import server/jobs { Queue }
import server/mail
import server/rules
import server/saved_state { Tx }
import ./campus_relay { Mode, Relay }
import ./office_time { office_date }
import ./reminders
import ./reviews { Outbox }
import ./schedule { days_apart }
import ./state { database, Delivery, Reminder, State, Status }
import ./wording

// SMTP lets a relay take five minutes over each reply, and up to eight come before the hand-over.
const relay_limits = mail.Options { command_timeout: 5m }
const longest_try = 1h

// Runs until the service stops. A job needs no limit on its tries, because it ends by itself once
// its reminder is no longer current.
pub fn run(relay: Relay, sender: smtp.Mailbox) {
  Outbox {}.run(database, :one_peer, job => send(relay, sender, job.value), record, jobs.Options {
    give_up: :not_ever,
    try_timeout: longest_try,
  })
}

// How a try ended. `record` works out the reminder's status from this and from how far it had got.
type Outcome = accepted | turned_down | not_wanted

fn send(relay: Relay, sender: smtp.Mailbox, reminder: Reminder) -> Outcome {
  claim before mail.try_send_smtp_if(_, _, offered, _, _, _) { is_only_for(offered, reminder.to) }
  claim mail.try_send_smtp_if.calls.size <= 1

  email =
    compose(database.state(), sender, reminder, office_date(Clock.now())) else return :not_wanted
  verdict = mail.try_send_smtp_if(relay.transport, "", email, relay_limits, confirm: () => {
    claim if succeeds and result { hand_over(_, reminder, relay.mode, _, _) returned true }
    claim if succeeds and result { saved_state.Database.change returned _ }

    database.change(rules.no_caller(), (state, tx) => {
      hand_over(edit state, reminder, relay.mode, office_date(tx.now), tx.now)
    })
  })

  if verdict is :give_up(reason, _) {
    Log.line("the relay refused a reminder: {reason}")
    return :turned_down
  }

  jobs.require_sent(verdict)
  :accepted
}

// Whether the mail has one recipient, whose address is `mailbox` in any case.
spec fn is_only_for(email: smtp.Mail, mailbox: Text) -> Bool {
  email.to.size == 1
    and email.to[0].address.as_str().lower_ascii() == mailbox
    and email.cc.is_empty()
    and email.bcc.is_empty()
}

spec fn is_ready(state: State, reminder: Reminder, today: Date) -> Bool {
  state.deliveries.row(reminders.key_of(reminder))?.status is some(:queued)
    and reminders.is_owed(state, reminder, today)
}

fn is_wanted(state: State, reminder: Reminder, today: Date) -> Bool {
  state.status_of(reminder) == some(Status.queued)
    and reminders.current(state, reminder.award, today).has(reminder)
}

// Returns whether the mail may be completed. If so, it never may again, unless this is a trial.
fn hand_over(edit state: State, reminder: Reminder, mode: Mode, today: Date, now: Moment) -> Bool {
  spec key = reminders.key_of(reminder)

  // These three are the contract.
  claim result == is_ready(old state, reminder, today)
  claim if result and mode is :real { state.deliveries.row(key)?.status is some(:unconfirmed) }
  claim if result and mode is :trial { state.deliveries.row(key)?.status is some(:printing) }

  // The rest each state a rule on its own, without `is_ready`. Nobody is reminded of a submitted
  // report, or told that a report is later than it is, by its due date as it now stands.
  claim if result { not state.submissions.has((reminder.award, reminder.report)) }
  claim if result and reminder.lead_days < 0 {
    (old state).awards.row(reminder.award) is some(award)
      and any deadline in (old state).deadlines(award) {
        deadline.report == reminder.report
          and deadline.due == reminder.due
          and days_apart(deadline.due, today) >= -reminder.lead_days
      }
  }

  if not is_wanted(state, reminder, today) { return false }
  status: Status = if mode is :trial { :printing } else { :unconfirmed }
  state.deliveries.put(reminder.key(), Delivery { status, at: now })
  true
}

fn record(edit state: State, edit tx: Tx, reminder: Reminder, outcome: Outcome) {
  spec key = reminders.key_of(reminder)
  spec is_unsent =
    outcome is :not_wanted and (old state).deliveries.row(key)?.status is some(:queued)
  claim if is_unsent {
    state.deliveries.row(key)?.status is some(:missed | :dropped)
  }

  claim (state.deliveries.row(key)?.status is some(:missed))
    == (is_unsent and reminders.is_asked_for(old state, reminder))

  // If only the date keeps it from being sent, staff can find it.
  claim every day: Date {
    if is_unsent and reminders.is_owed(old state, reminder, day) {
      state.deliveries.row(key)?.status is some(:missed)
    }
  }

  was = state.status_of(reminder) else panic("a job's reminder is never removed")
  status: Status = match (was, outcome) {
    (:unconfirmed, :accepted) => :sent
    (:printing, _) => :printed
    (:queued, :turned_down) => :refused_early
    (:unconfirmed, :turned_down) => :refused_for_good
    (:queued, :not_wanted) => if reminders.still_applies(state, reminder) {
      :missed
    } else {
      :dropped
    }
    (:unconfirmed, :not_wanted) => return  // An earlier try handed it over, and wasn't confirmed.
    else => panic("a reminder has one job, which hands it over before it's sent")
  }

  state.deliveries.put(reminder.key(), Delivery { status, at: tx.now })

  // It may have become wanted again while the job was ending.
  if outcome is :not_wanted { state.reviews.put(reminder.award, tx.now) }
  if status is :refused_early {
    reviews.review_by_tomorrow(edit state, reminder.award, tx.now)
  }
}

// Returns none if the reminder shouldn't be sent.
fn compose(state: State, sender: smtp.Mailbox, reminder: Reminder, today: Date) -> smtp.Mail? {
  claim (result is not none) == is_ready(state, reminder, today)
  claim if result is some(email) { is_only_for(email, reminder.to) }

  if not is_wanted(state, reminder, today) { return none }
  award = state.awards.get(reminder.award) else panic("a current reminder has its award")
  recipients = award.recipients(reminder.lead_days)
  person = recipients.first_where(each_one => each_one.mailbox() == reminder.to)
    else panic("a current reminder is for one of the award's people")
  address = smtp.Address.parse(person.email) else panic("an Email is an address")
  (subject, text) = wording.subject_and_text(award, reminder, person, today)
  smtp.Mail { sender, to: [smtp.Mailbox { name: person.name, address }], subject, text }
}
