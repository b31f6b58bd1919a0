// Reviews each award when its time comes, to queue its current reminders and notices.
import settings
import tasks
import time { Date }
import zone { Zone }
import server/http
import server/jobs
import server/rules
import server/saved_state { Tx }
import ./campus_relay { Mode }
import ./lead_times
import ./office_time { office_date }
import ./reminders { current, is_owed, key_of }
import ./schedule { days_apart }
import ./state { database, Award, Delivery, Reminder, ReminderKey, State, Status }

pub fn add_tasks(edit router: http.Router<Text>, mode: Mode) {
  router.background(() => review_when_due(mode))
  router.background(() => review_all_on_each_date())
}

// The queue that mailing.stet sends from. A reminder has one job for as long as it's queued.
pub data Outbox {}

pub Outbox is jobs.Queue {
  name = "reminders"
  Value = Reminder
}

// An award's next review is only right by the clock and the time zone that it was set with. A clock
// that was years fast would leave it with none at all. So every award is also reviewed when the
// service starts, and when the date changes in either direction.
fn review_all_on_each_date() {
  var reviewed_on: Date? = none
  loop {
    today = office_time.office_date(Clock.now())
    if reviewed_on != today {
      database.change(rules.no_caller(), (state, tx) => {
        for id in state.awards.all().keys() { state.reviews.put(id, tx.now) }
      })

      reviewed_on = today
    }

    if tasks.sleep(1m) is not :woke { return }
  }
}

// Has the award reviewed again as the next day begins, unless it's to be reviewed sooner.
pub fn review_by_tomorrow(edit state: State, id: Str, now: Moment) {
  claim identical(state, State { ..old state, reviews: state.reviews })
  claim state.reviews.differs_only_at((old state).reviews, id)
  claim if (old state).reviews.row(id) is some(was) {
    state.reviews.row(id) is some(next) and next <= was
  }

  tomorrow = office_time.office_date(now).plus_days(1) else return
  begins = settings.Given<Zone>.get().start_of_day(tomorrow)
  if state.reviews.get(id) is some(next) and next <= begins { return }
  state.reviews.put(id, begins)
}

fn review_when_due(mode: Mode) {
  jobs.when_due(
    database,
    state => state.reviews.times(it => it.at),
    (state, tx, id) => {
      review_award(edit state, edit tx, id, settings.Given<Zone>.get(), mode)
    },
  )
}

// Whether this is a notice of an award that staff edited on `day`.
spec fn is_held(state: State, reminder: Reminder, office: Zone, day: Date) -> Bool {
  reminder.lead_days < 0
    and state.awards.row(reminder.award)?.edited_at is some(edited_at)
    and office.to_local(edited_at).date == day
}

// Whether the reminder should have been queued by the end of `day`.
spec fn is_released(state: State, reminder: Reminder, office: Zone, day: Date) -> Bool {
  is_owed(state, reminder, day) and not is_held(state, reminder, office, day)
}

// Whether a reminder with this row has yet to reach its person, and isn't on its way. A trial has
// nothing more to do for one that it has printed.
spec fn is_missing(row: Delivery?, mode: Mode) -> Bool {
  row?.status is none | some(:dropped | :missed | :refused_early)
    or (row?.status is some(:printed) and mode is :real)
}

fn needs_queuing(status: Status?, mode: Mode) -> Bool {
  match status {
    none | some(:dropped | :missed | :refused_early) => true
    some(:printed) => mode is :real
    some(:queued | :unconfirmed | :sent | :refused_for_good | :printing) => false
  }
}

// Queues the award's current reminders, and sets when to review it again.
fn review_award(edit state: State, edit tx: Tx, id: Str, office: Zone, mode: Mode) {
  spec first_day = office.to_local((old tx).now).date

  // Each reminder that's owed is queued, unless it's held or has been already. No other is touched.
  claim every reminder: Reminder {
    was_row = (old state).deliveries.row(key_of(reminder))
    if reminder.award == id
        and is_released(old state, reminder, office, first_day)
        and is_missing(was_row, mode) {
      state.deliveries.row(key_of(reminder))?.status is some(:queued)
    } else {
      state.deliveries.row(key_of(reminder)) == was_row
    }
  }

  // One that's only listed as queued would never be sent, so each also gets its job.
  claim every reminder: Reminder {
    was_row = (old state).deliveries.row(key_of(reminder))
    if reminder.award == id
        and is_released(old state, reminder, office, first_day)
        and is_missing(was_row, mode) {
      add_job(reminder: reminder) called
    }
  }

  claim identical(state, State {
    ..old state,
    deliveries: state.deliveries,
    reviews: state.reviews,
  })

  claim state.reviews.differs_only_at((old state).reviews, id)

  // No further reminder comes to be owed, or stops being held, before the award is reviewed again.
  claim every reminder: Reminder {
    every later: Moment {
      day = office.to_local(later).date
      is_new = is_owed(old state, reminder, day)
        and not is_released(old state, reminder, office, first_day)
      if reminder.award == id
          and is_new
          and 0 < first_day.year
          and first_day < day
          and day.year < 9999 {
        state.reviews.row(id) is some(next) and next <= later
      }
    }
  }

  state.reviews.remove(id)
  award = state.awards.get(id) else return
  today = office.to_local(tx.now).date
  spec was = state.deliveries
  is_quiet = award.edited_at is some(edited_at) and office.to_local(edited_at).date == today
  owed = current(state, id, today).filter(reminder => not (is_quiet and reminder.is_notice()))
  for done, reminder in owed {
    invariant every other: Reminder {
      if owed[..done].has(other) and is_missing(was.row(key_of(other)), mode) {
        state.deliveries.row(key_of(other))?.status is some(:queued)
      } else {
        state.deliveries.row(key_of(other)) == was.row(key_of(other))
      }
    }

    // Each one that's been queued so far has its job.
    invariant every other: Reminder {
      if owed[..done].has(other) and is_missing(was.row(key_of(other)), mode) {
        add_job(reminder: other) called
      }
    }

    // Only a reminder that's missing is changed, and then only to be queued.
    invariant every key: ReminderKey {
      state.deliveries.row(key) == was.row(key)
        or (state.deliveries.row(key)?.status is some(:queued) and is_missing(was.row(key), mode))
    }

    if not needs_queuing(state.status_of(reminder), mode) { continue }
    state.deliveries.put(reminder.key(), Delivery { status: :queued, at: tx.now })
    add_job(edit tx, reminder)
  }

  next_date = if is_quiet { today.plus_days(1) } else { next_reminder_date(state, award, today) }
  if next_date is some(date) { state.reviews.put(id, office.start_of_day(date)) }
}

// A claim can't read the value that `Queue.add` is given, so `review_award` names this instead.
fn add_job(edit tx: Tx, reminder: Reminder) {
  claim jobs.Queue.add called

  Outbox {}.add(edit tx, reminder.award, reminder)
}

fn next_reminder_date(state: State, award: Award, today: Date) -> Date? {
  claim if result is some(date) { today < date }
  claim every deadline in state.deadlines(award) {
    every lead in award.leads() {
      if lead < days_apart(today, deadline.due) {
        result is some(date) and lead <= days_apart(date, deadline.due)
      }
    }
  }

  leads = award.leads()
  waits = state.deadlines(award).filter_map(deadline => {
    lead_times.days_to_next(leads, time.days_between(today, deadline.due))
  })

  days = try waits.min()
  today.plus_days(days) else panic("it's within 366 days of a due date")
}
