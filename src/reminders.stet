// Queues each reminder and overdue notice when its day comes, and lists what became of them.
import json { Json }
import settings
import tasks
import time { Date }
import zone { Zone }
import server/http { Request, SignedIn }
import server/jobs
import server/rules
import server/saved_state { Tx }
import server/verbs { Verbs }
import ./lead_times
import ./schedule { Deadline, days_apart }
import ./state { database, Award, Delivery, Reminder, ReminderKey, State, Status }

pub fn add_routes(edit router: http.Router<Text>, is_trial: Bool) {
  router.read("GET /reminders", list)
  router.background(() => check_when_due(is_trial))
  router.background(() => check_all_on_each_date())
}

// The queue that mailing.stet sends from. A reminder has one job for as long as it's queued.
pub data Outbox {}

pub Outbox is jobs.Queue {
  name = "reminders"
  Value = Reminder
}

// Returns the date at the research office.
pub fn office_date(now: Moment) -> Date { settings.Given<Zone>.get().to_local(now).date }

// Whether this reminder of `deadline` is one that the award's people should have by `today`.
spec fn is_owed_for(reminder: Reminder, award: Award, deadline: Deadline, today: Date) -> Bool {
  reminder.report == deadline.report
    and reminder.due == deadline.due
    and lead_times.is_current(reminder.lead_days, award.leads(), days_apart(today, deadline.due))
    and award.tells(reminder.lead_days, reminder.to)
}

// Whether this is today's reminder to one of an award's people, about an open report.
pub spec fn is_owed(state: State, reminder: Reminder, today: Date) -> Bool {
  award = state.awards.row(reminder.award) else return false
  state.submissions.row((reminder.award, reminder.report)) is none
    and any deadline in state.deadlines(award) { is_owed_for(reminder, award, deadline, today) }
}

// Whether the award has this open report, due date, address and lead time, whatever the day is.
pub spec fn is_asked_for(state: State, reminder: Reminder) -> Bool {
  award = state.awards.row(reminder.award) else return false
  state.submissions.row((reminder.award, reminder.report)) is none
    and (any lead in award.leads() { lead == reminder.lead_days })
    and award.tells(reminder.lead_days, reminder.to)
    and any deadline in state.deadlines(award) {
      reminder.report == deadline.report and reminder.due == deadline.due
    }
}

// Returns whether only the date can keep this reminder from being current.
pub fn still_applies(state: State, reminder: Reminder) -> Bool {
  claim result == is_asked_for(state, reminder)

  award = state.awards.get(reminder.award) else return false
  not state.submissions.has((reminder.award, reminder.report))
    and award.leads().any(lead => lead == reminder.lead_days)
    and award.recipients(reminder.lead_days).any(person => person.mailbox() == reminder.to)
    and state.deadlines(award)
      .any(deadline => deadline.report == reminder.report and deadline.due == reminder.due)
}

// Returns the award's reminders that are current today, whether or not they've been sent.
pub fn current(state: State, id: Str, today: Date) -> List<Reminder> {
  claim every reminder in result { not state.submissions.has((reminder.award, reminder.report)) }
  claim every reminder: Reminder {
    result.has(reminder) == (reminder.award == id and is_owed(state, reminder, today))
  }

  // From the first lead time through the due date, and from the first chase day on, no investigator
  // is left out for any open report.
  claim if state.awards.row(id) is some(award) {
    every deadline in state.deadlines(award) {
      days_left = days_apart(today, deadline.due)
      is_near = any lead in award.lead_days { 0 <= days_left <= lead }
      is_chased = any day in award.chase_days { day <= -days_left }
      if (is_near or is_chased) and not state.submissions.has((id, deadline.report)) {
        every investigator in award.investigators {
          any reminder in result {
            reminder.report == deadline.report and reminder.to == investigator.email.lower_ascii()
          }
        }
      }
    }
  }

  // Nobody but an investigator hears of a report before it's overdue.
  claim if state.awards.row(id) is some(award) {
    every reminder in result {
      reminder.due < today or any investigator in award.investigators {
        reminder.to == investigator.email.lower_ascii()
      }
    }
  }

  award = state.awards.get(id) else return []
  var found = List<Reminder>()
  deadlines = state.deadlines(award)
  leads = award.leads()
  for done, deadline in deadlines {
    invariant every reminder: Reminder {
      found.has(reminder)
        == (reminder.award == id
          and state.submissions.row((id, reminder.report)) is none
          and any earlier in deadlines[..done] { is_owed_for(reminder, award, earlier, today) })
    }

    if state.submissions.has((id, deadline.report)) { continue }
    days_left = time.days_between(today, deadline.due)
    lead_days = lead_times.current_lead(leads, days_left) else continue
    spec before = found
    recipients = award.recipients(lead_days)
    for told, person in recipients {
      invariant every reminder: Reminder {
        found.has(reminder)
          == (before.has(reminder)
            or (reminder.award == id
              and reminder.report == deadline.report
              and reminder.due == deadline.due
              and reminder.lead_days == lead_days
              and any earlier in recipients[..told] { reminder.to == earlier.email.lower_ascii() }))
      }

      found.push(Reminder {
        award: id,
        report: deadline.report,
        due: deadline.due,
        lead_days,
        to: person.mailbox(),
      })
    }
  }

  prove every days in award.lead_days {
    any lead in leads { lead == days }
  }

  prove every day in award.chase_days {
    any lead in leads { lead == -day }
  }

  prove every deadline in deadlines {
    days_left = time.days_between(today, deadline.due)
    is_near = any lead in award.lead_days { 0 <= days_left <= lead }
    is_chased = any day in award.chase_days { day <= -days_left }
    if is_near or is_chased { lead_times.current_lead(leads, days_left) is not none }
  }

  prove every deadline in deadlines {
    if lead_times.current_lead(leads, time.days_between(today, deadline.due)) is some(lead_days)
        and not state.submissions.has((id, deadline.report)) {
      every investigator in award.investigators {
        found.has(Reminder {
          award: id,
          report: deadline.report,
          due: deadline.due,
          lead_days,
          to: investigator.mailbox(),
        })
      }
    }
  }

  found
}

// An award's next check is only right by the clock and the time zone that it was set with. A clock
// that was years fast would leave it with none at all. So every award is also looked at when the
// service starts, and when the date changes in either direction.
fn check_all_on_each_date() {
  var checked_on: Date? = none
  loop {
    today = office_date(Clock.now())
    if checked_on != today {
      database.change(rules.no_caller(), (state, tx) => {
        for id in state.awards.all().keys() { state.checks.put(id, tx.now) }
      })

      checked_on = today
    }

    if tasks.sleep(1m) is not :woke { return }
  }
}

// Has the award looked at again as the next day begins, unless it's to be looked at sooner.
pub fn check_by_tomorrow(edit state: State, id: Str, now: Moment) {
  claim identical(state, State { ..old state, checks: state.checks })
  claim state.checks.differs_only_at((old state).checks, id)
  claim if (old state).checks.row(id) is some(was) {
    state.checks.row(id) is some(next) and next <= was
  }

  tomorrow = office_date(now).plus_days(1) else return
  begins = settings.Given<Zone>.get().start_of_day(tomorrow)
  if state.checks.get(id) is some(next) and next <= begins { return }
  state.checks.put(id, begins)
}

fn check_when_due(is_trial: Bool) {
  jobs.when_due(
    database,
    state => state.checks.times(it => it.at),
    (state, tx, id) => {
      check_award(edit state, edit tx, id, settings.Given<Zone>.get(), is_trial)
    },
  )
}

pub spec fn key_of(reminder: Reminder) -> ReminderKey {
  (reminder.award, reminder.report, reminder.due, reminder.lead_days, reminder.to)
}

// Whether this is a notice of an award that staff edited on `day`.
spec fn is_held(state: State, reminder: Reminder, office: Zone, day: Date) -> Bool {
  reminder.lead_days < 0
    and state.awards.row(reminder.award)?.edited_at is some(edited_at)
    and office.to_local(edited_at).date == day
}

// Whether the reminder should have been queued by the end of `day`.
spec fn is_released(state: State, reminder: Reminder, office: Zone, day: Date) -> Bool {
  is_owed(state, reminder, day) and not is_held(state, reminder, office, day)
}

// Whether a reminder with this row has yet to reach its person, and isn't on its way. A trial has
// nothing more to do for one that it has printed.
spec fn is_missing(row: Delivery?, is_trial: Bool) -> Bool {
  row?.status is none | some(:dropped | :missed | :refused_early)
    or (row?.status is some(:printed) and not is_trial)
}

fn needs_queuing(status: Status?, is_trial: Bool) -> Bool {
  match status {
    none | some(:dropped | :missed | :refused_early) => true
    some(:printed) => not is_trial
    some(:queued | :unconfirmed | :sent | :refused | :printing) => false
  }
}

// Queues the award's current reminders, and sets when to look at it again.
fn check_award(edit state: State, edit tx: Tx, id: Str, office: Zone, is_trial: Bool) {
  spec first_day = office.to_local((old tx).now).date

  // Each reminder that's owed is queued, unless it's held or has been already. No other is touched.
  claim every reminder: Reminder {
    was_row = (old state).deliveries.row(key_of(reminder))
    if reminder.award == id
        and is_released(old state, reminder, office, first_day)
        and is_missing(was_row, is_trial) {
      state.deliveries.row(key_of(reminder))?.status is some(:queued)
    } else {
      state.deliveries.row(key_of(reminder)) == was_row
    }
  }

  // One that's only listed as queued would never be sent, so each also gets its job.
  claim every reminder: Reminder {
    was_row = (old state).deliveries.row(key_of(reminder))
    if reminder.award == id
        and is_released(old state, reminder, office, first_day)
        and is_missing(was_row, is_trial) {
      add_job(reminder: reminder) called
    }
  }

  claim identical(state, State { ..old state, deliveries: state.deliveries, checks: state.checks })
  claim state.checks.differs_only_at((old state).checks, id)

  // No further reminder comes to be owed, or stops being held, before the award is looked at again.
  claim every reminder: Reminder {
    every later: Moment {
      day = office.to_local(later).date
      is_new = is_owed(old state, reminder, day)
        and not is_released(old state, reminder, office, first_day)
      if reminder.award == id
          and is_new
          and 0 < first_day.year
          and first_day < day
          and day.year < 9999 {
        state.checks.row(id) is some(next) and next <= later
      }
    }
  }

  state.checks.remove(id)
  award = state.awards.get(id) else return
  today = office.to_local(tx.now).date
  spec was = state.deliveries
  is_quiet = award.edited_at is some(edited_at) and office.to_local(edited_at).date == today
  owed = current(state, id, today).filter(reminder => not (is_quiet and reminder.is_notice()))
  for done, reminder in owed {
    invariant every other: Reminder {
      if owed[..done].has(other) and is_missing(was.row(key_of(other)), is_trial) {
        state.deliveries.row(key_of(other))?.status is some(:queued)
      } else {
        state.deliveries.row(key_of(other)) == was.row(key_of(other))
      }
    }

    // Each one that's been queued so far has its job.
    invariant every other: Reminder {
      if owed[..done].has(other) and is_missing(was.row(key_of(other)), is_trial) {
        add_job(reminder: other) called
      }
    }

    // Only a reminder that's missing is changed, and then only to be queued.
    invariant every key: ReminderKey {
      state.deliveries.row(key) == was.row(key)
        or (state.deliveries.row(key)?.status is some(:queued)
          and is_missing(was.row(key), is_trial))
    }

    if not needs_queuing(state.status_of(reminder), is_trial) { continue }
    state.deliveries.put(reminder.key(), Delivery { status: :queued, at: tx.now })
    add_job(edit tx, reminder)
  }

  next_date = if is_quiet { today.plus_days(1) } else { next_reminder_date(state, award, today) }
  if next_date is some(date) { state.checks.put(id, office.start_of_day(date)) }
}

// A claim can't read the value that `Queue.add` is given, so `check_award` names this instead.
fn add_job(edit tx: Tx, reminder: Reminder) {
  claim jobs.Queue.add called

  Outbox {}.add(edit tx, reminder.award, reminder)
}

fn next_reminder_date(state: State, award: Award, today: Date) -> Date? {
  claim if result is some(date) { today < date }
  claim every deadline in state.deadlines(award) {
    every lead in award.leads() {
      if lead < days_apart(today, deadline.due) {
        result is some(date) and lead <= days_apart(date, deadline.due)
      }
    }
  }

  leads = award.leads()
  waits = state.deadlines(award).filter_map(deadline => {
    lead_times.days_to_next(leads, time.days_between(today, deadline.due))
  })

  days = try waits.min()
  today.plus_days(days) else panic("it's within 366 days of a due date")
}

// A status as staff see it.
type ListedStatus = queued | dropped | unconfirmed | sent | refused | missed | printed

table listed_as(status: Status) -> ListedStatus {
  :queued                    => :queued
  :dropped                   => :dropped
  :unconfirmed               => :unconfirmed
  :sent                      => :sent
  :refused or :refused_early => :refused
  :missed                    => :missed
  :printing or :printed      => :printed
}

pub type PageSize = Int where 1 <= it <= 1_000

data Wanted is http.Query {
  award: Text?,
  status: ListedStatus?,
  from: Text = "",
  limit: PageSize = 200,
}

data ReminderView is Json {
  award: Text,
  report: Text,
  due: Date,
  lead_days: Int,
  to: Text,
  status: ListedStatus,
  at: Moment,
}

data ReminderList is Json { reminders: List<ReminderView>, next: Text? }

fn list(_: SignedIn<Text>, request: Request, wanted: Wanted) -> ReminderList {
  database.read(request, state => {
    rows = match wanted.award {
      some(id) => state.deliveries.all().under(id)
      none => state.deliveries.all()
    }

    page = rows.page(wanted.from, wanted.limit, ((award, report, due, lead_days, to), delivery) => {
      status = listed_as(delivery.status)
      if wanted.status is some(only) and only != status { return none }
      ReminderView { award, report, due, lead_days, to, status, at: delivery.at }
    })

    ReminderList { reminders: page.items, next: page.next }
  })
}
