// The stored data. state_rules.stet has the rules that every change to it has to follow.
part state_rules

import json { Json }
import time { Date }
import server/saved_state { Tx }
import server/store
import ./business_days { Calendar }
import ./fields { Email, EnteredDate, Id, Name }
import ./lead_times { ChaseDay, Lead, LeadDays }
import ./schedule { Agreement, Agreements, Deadline, Extension, Terms }

pub data Sponsor { name: Name, calendar: Calendar }

// An investigator, or a contact for escalation.
pub data Person is Json { name: Name, email: Email }

// The address in one spelling, so that correcting its case doesn't repeat a reminder.
pub fn Person.mailbox(self) -> Text { @email.lower_ascii() }

// The contacts in `to` also get each notice whose chase day is `from_day` or later.
pub data Escalation is Json { from_day: ChaseDay, to: Contacts }

pub type Contacts = List<Person> where 1 <= it.size <= 5, "must have 1 to 5 people"

pub data Award {
  sponsor: Id,
  title: Name,
  investigators: List<Person>,
  lead_days: List<LeadDays>,
  terms: Terms,
  extensions: List<Extension>,
  chase_days: List<ChaseDay> = [],
  escalate: Escalation? = none,
  agreed: Agreements = Map(),

  // When staff last saved it, changed its extensions or agreed dates, or took back a mark. That day
  // is a quiet one.
  edited_at: Moment? = none,
}

// The lead times of the award's reminders and its notices.
pub fn Award.leads(self) -> List<Lead> {
  claim every lead: Int {
    (any listed in result { listed == lead })
      == ((any days in @lead_days { lead == days }) or any day in @chase_days { lead == -day })
  }

  var leads = List<Lead>()
  for days in @lead_days { leads.push(days) }
  for day in @chase_days { leads.push(-day) }
  leads
}

// Whether the award's reminder or notice with this lead time is meant for `mailbox`.
pub spec fn Award.tells(self, lead: Int, mailbox: Text) -> Bool {
  (any investigator in @investigators { mailbox == investigator.email.lower_ascii() })
    or (@escalate is some(escalation)
      and -lead >= escalation.from_day
      and any contact in escalation.to { mailbox == contact.email.lower_ascii() })
}

// Returns the investigators, and then any contacts who are told at this lead time. Someone who's
// both comes twice, but has one address, and so one notice.
pub fn Award.recipients(self, lead: Int) -> List<Person> {
  claim every mailbox: Text {
    (any person in result { mailbox == person.email.lower_ascii() }) == @tells(lead, mailbox)
  }

  if @escalate is some(escalation) and lead <= -escalation.from_day {
    return @investigators + escalation.to
  }

  @investigators
}

pub fn Award.has_investigator(self, mailbox: Str) -> Bool {
  @investigators.any(investigator => investigator.mailbox() == mailbox)
}

// The award's last day, with its extensions.
pub fn Award.current_end(self) -> EnteredDate { @extensions.last()?.new_end else @terms.end }

// Gives the report this date, which none of the extensions recorded so far will move.
pub fn Award.agree(edit self, report: Str, date: EnteredDate) {
  claim @agreed.get(report) is some(set)
    and set.date == date
    and set.extensions_before == @extensions.size
  claim @differs_only_in_date_of(old self, report)

  @agreed[report] = Agreement { date, extensions_before: @extensions.size }
}

pub fn Award.take_back_date(edit self, report: Str) {
  claim not @agreed.has(report) and @differs_only_in_date_of(old self, report)

  @agreed.swap_remove(report)
}

spec fn Award.differs_only_in_date_of(self, was: Award, report: Str) -> Bool {
  identical(self, Award { ..was, agreed: @agreed }) and every other: Text {
    other == report or @agreed.get(other) == was.agreed.get(other)
  }
}

// Returns whether a date was last set after the extension at this position was recorded.
pub fn Award.has_date_agreed_under(self, at: Int) -> Bool {
  @agreed.any((_, agreement) => agreement.extensions_before > at)
}

// Who marked a report as submitted, and when.
pub data Submission { marked_by: Text, marked_at: Moment }

// What makes one reminder different from another. One whose `lead_days` is negative is an overdue
// notice, which is queued, sent and listed like any other.
pub data Reminder { award: Text, report: Text, due: Date, lead_days: Int, to: Text }
pub Reminder is Json { is_saved = true }

pub fn Reminder.is_notice(self) -> Bool { @lead_days < 0 }

pub type ReminderKey = (Text, Text, Date, Int, Text)

pub fn Reminder.key(self) -> ReminderKey { (@award, @report, @due, @lead_days, @to) }

// - queued: it's waiting for the relay.
// - dropped: it stopped being wanted before it was sent. It's queued again if that changes.
// - unconfirmed: it was handed to the relay, which hasn't said that it took it.
// - sent: the relay took it.
// - refused_for_good: the relay rejected it after its last line. In old data, it may have been
//   before.
// - missed: its time passed before it was handed over. It's queued again if it becomes current.
// - printing: SMTP=log is printing it, and its job hasn't ended.
// - printed: it was only printed. It's queued again if it's current when there's a real relay.
// - refused_early: the relay rejected it before its last line. It's queued again while it's
//   current.
pub type Status =
  | queued
  | dropped
  | unconfirmed
  | sent
  | refused_for_good
  | missed
  | printing
  | printed
  | refused_early

pub Status is store.Row { refused_for_good as "refused" }

// What has become of a reminder, and since when.
pub data Delivery { status: Status, at: Moment }

pub data ReviewIndexes { at: store.Due }

ReviewIndexes is store.Indexes<Text, Moment> {
  fn add_keys(edit self, _award: Text, at: Moment) { @at.add(at) }
}

pub type State {
  pub sponsors: store.Table<Text, Sponsor> = store.Table(),
  pub awards: store.Table<Text, Award> = store.Table(),
  pub submissions: store.Table<(Text, Text), Submission> = store.Table(),  // by award and report
  pub deliveries: store.Table<ReminderKey, Delivery> = store.Table(),

  // When to review each award next, to queue its reminders.
  pub reviews: store.Table<Text, Moment, store.InMemory, ReviewIndexes> = store.Table(),
}

pub State is store.Tables { reviews as "checks" }

pub const database = saved_state.Database<State>.new()

pub fn State.calendar_of(self, award: Award) -> Calendar {
  sponsor = @sponsors.get(award.sponsor) else panic("the rules keep every award's sponsor")
  sponsor.calendar
}

pub fn State.deadlines(self, award: Award) -> List<Deadline> {
  claim @sponsors.row(award.sponsor) is some(sponsor)
    and schedule.is_schedule(result, award.terms, award.extensions, award.agreed, sponsor.calendar)

  schedule.deadlines(award.terms, award.extensions, award.agreed, @calendar_of(award))
}

// Saves an award that staff have just edited, which holds its notices for the rest of the day.
pub fn State.put_edited(edit self, id: Str, take award: Award, now: Moment) {
  @awards.put(id, Award { ..award, edited_at: now })
}

pub fn State.status_of(self, reminder: Reminder) -> Status? {
  @deliveries.get(reminder.key())?.status
}

// Returns whether the award exists and has all of these reports.
pub fn State.has_reports(self, award_id: Str, reports: [Text]) -> Bool {
  award = @awards.get(award_id) else return reports.is_empty()
  known = Set.of(@deadlines(award).map(deadline => copy deadline.report))
  reports.all(report => known.has(report))
}

fn State.submitted_reports(self, award_id: Str) -> List<Text> {
  @submissions.all().under(award_id).keys().map(((_, report)) => report)
}

fn State.awards_of(self, sponsor: Str) -> List<Text> {
  claim every id: Text {
    if @awards.row(id)?.sponsor == sponsor { result.has(id) }
  }

  var ids = List<Text>()
  for row in @awards.all() {
    invariant every id: Text {
      if @awards.row(id)?.sponsor == sponsor { ids.has(id) or _rest.rows_left().has(id) }
    }

    if row.value().sponsor == sponsor { ids.push(row.key()) }
  }

  ids
}

// Returns the keys of the rows that a change added, edited or removed. This is only tested, since
// a proof can't see which rows `all_changes` gives to a closure that edits something.
fn changed_keys<K: store.SavedKey, V: Copy + Owned + Equal>(
  before: store.Table<K, V>,
  after: store.Table<K, V>,
) -> List<K> {
  var keys = List<K>()
  _ = after.all_changes(before, (key, _, _) => {
    keys.push(key)
    true
  })

  keys
}

spec fn State.is_reviewed_at(self, id: Text, at: Moment) -> Bool { @reviews.row(id) == some(at) }

pub State is saved_state.Stored {
  keeps_jobs = true

  // Whichever route changes what an award's reminders depend on, the award is reviewed again.
  fn add_to_change(before: State, edit after: State, edit tx: Tx) {
    claim every id in changed_keys(before.awards, after.awards) { after.is_reviewed_at(id, tx.now) }
    claim every key in changed_keys(before.submissions, after.submissions) {
      after.is_reviewed_at(key.0, tx.now)
    }

    claim every id: Text {
      if after.awards.row(id) is some(award)
          and changed_keys(before.sponsors, after.sponsors).has(award.sponsor) {
        after.is_reviewed_at(id, tx.now)
      }
    }

    ids = changed_keys(before.awards, after.awards)
      + changed_keys(before.submissions, after.submissions).map(((id, _)) => id)
      + changed_keys(before.sponsors, after.sponsors).flat_map(sponsor => after.awards_of(sponsor))
    for id in ids { after.reviews.put(id, tx.now) }
  }

  // The first rule that a change breaks decides which message staff get, so keep this order.
  fn rules(before: State, after: State, edit tx: Tx) {
    // A new table won't compile until it's listed here, as a prompt to give it rules.
    State { sponsors: _, awards: _, submissions: _, deliveries: _, reviews: _ } = after

    // The rules about mail are also proved of every route and job, which only works from here.
    never_queued_again = tx.keeps_rule(
      "a reminder that was handed over is never queued again",
      stays_handed_over(before, after),
    )
    proved require never_queued_again

    never_ended_early = tx.keeps_rule(
      "only a reminder that was handed over ends for good",
      ends_after_hand_over(before, after),
    )
    proved require never_ended_early

    only_queued_missed =
      tx.keeps_rule("only a queued reminder can be missed", missed_was_queued(before, after))
    proved require only_queued_missed

    no_mail_once_submitted = tx.keeps_rule(
      "a submitted report's reminder isn't handed over",
      mails_only_unsubmitted(before, after),
    )
    proved require no_mail_once_submitted

    guard_sponsors(before, after, edit tx)
    if tx.broken_rule is not none { return }  // The rest need each award's sponsor.

    guard_extensions(before, after, edit tx)
    if tx.broken_rule is not none { return }  // The rest need each extension's cutoff.

    guard_submitted_reports(before, after, edit tx)
    guard_agreed_dates(before, after, edit tx)
    guard_sizes(after, edit tx)
  }
}
