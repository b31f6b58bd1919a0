// Decides which of an award's reminders and overdue notices are the ones to send on a given day.
import time { Date }
import ./lead_times
import ./schedule { Deadline, days_apart }
import ./state { Award, Reminder, ReminderKey, State }

pub spec fn key_of(reminder: Reminder) -> ReminderKey {
  (reminder.award, reminder.report, reminder.due, reminder.lead_days, reminder.to)
}

// Whether this reminder of `deadline` is one that the award's people should have by `today`.
spec fn is_owed_for(reminder: Reminder, award: Award, deadline: Deadline, today: Date) -> Bool {
  reminder.report == deadline.report
    and reminder.due == deadline.due
    and lead_times.is_current(reminder.lead_days, award.leads(), days_apart(today, deadline.due))
    and award.tells(reminder.lead_days, reminder.to)
}

// Whether this is today's reminder to one of an award's people, about an open report.
pub spec fn is_owed(state: State, reminder: Reminder, today: Date) -> Bool {
  award = state.awards.row(reminder.award) else return false
  state.submissions.row((reminder.award, reminder.report)) is none
    and any deadline in state.deadlines(award) { is_owed_for(reminder, award, deadline, today) }
}

// Whether the award has this open report, due date, address and lead time, whatever the day is.
pub spec fn is_asked_for(state: State, reminder: Reminder) -> Bool {
  award = state.awards.row(reminder.award) else return false
  state.submissions.row((reminder.award, reminder.report)) is none
    and (any lead in award.leads() { lead == reminder.lead_days })
    and award.tells(reminder.lead_days, reminder.to)
    and any deadline in state.deadlines(award) {
      reminder.report == deadline.report and reminder.due == deadline.due
    }
}

// Returns whether only the date can keep this reminder from being current.
pub fn still_applies(state: State, reminder: Reminder) -> Bool {
  claim result == is_asked_for(state, reminder)

  award = state.awards.get(reminder.award) else return false
  not state.submissions.has((reminder.award, reminder.report))
    and award.leads().any(lead => lead == reminder.lead_days)
    and award.recipients(reminder.lead_days).any(person => person.mailbox() == reminder.to)
    and state.deadlines(award)
      .any(deadline => deadline.report == reminder.report and deadline.due == reminder.due)
}

// Returns the award's reminders that are current today, whether or not they've been sent.
pub fn current(state: State, id: Str, today: Date) -> List<Reminder> {
  // This is the contract. The other claims each state a rule on its own, without `is_owed`, so that
  // a slip in that can't hide the harm.
  claim every reminder: Reminder {
    result.has(reminder) == (reminder.award == id and is_owed(state, reminder, today))
  }

  // Nobody is reminded of a submitted report.
  claim every reminder in result { not state.submissions.has((reminder.award, reminder.report)) }

  // From the first lead time through the due date, and from the first chase day on, no investigator
  // is left out for any open report.
  claim if state.awards.row(id) is some(award) {
    every deadline in state.deadlines(award) {
      days_left = days_apart(today, deadline.due)
      is_near = any lead in award.lead_days { 0 <= days_left <= lead }
      is_chased = any day in award.chase_days { day <= -days_left }
      if (is_near or is_chased) and not state.submissions.has((id, deadline.report)) {
        every investigator in award.investigators {
          any reminder in result {
            reminder.report == deadline.report and reminder.to == investigator.email.lower_ascii()
          }
        }
      }
    }
  }

  // Nobody but an investigator hears of a report before it's overdue.
  claim if state.awards.row(id) is some(award) {
    every reminder in result {
      reminder.due < today or any investigator in award.investigators {
        reminder.to == investigator.email.lower_ascii()
      }
    }
  }

  award = state.awards.get(id) else return []
  var found = List<Reminder>()
  deadlines = state.deadlines(award)
  leads = award.leads()
  for done, deadline in deadlines {
    invariant every reminder: Reminder {
      found.has(reminder)
        == (reminder.award == id
          and state.submissions.row((id, reminder.report)) is none
          and any earlier in deadlines[..done] { is_owed_for(reminder, award, earlier, today) })
    }

    if state.submissions.has((id, deadline.report)) { continue }
    days_left = time.days_between(today, deadline.due)
    lead_days = lead_times.current_lead(leads, days_left) else continue
    spec before = found
    recipients = award.recipients(lead_days)
    for told, person in recipients {
      invariant every reminder: Reminder {
        found.has(reminder)
          == (before.has(reminder)
            or (reminder.award == id
              and reminder.report == deadline.report
              and reminder.due == deadline.due
              and reminder.lead_days == lead_days
              and any earlier in recipients[..told] { reminder.to == earlier.email.lower_ascii() }))
      }

      found.push(Reminder {
        award: id,
        report: deadline.report,
        due: deadline.due,
        lead_days,
        to: person.mailbox(),
      })
    }
  }

  prove every days in award.lead_days {
    any lead in leads { lead == days }
  }

  prove every day in award.chase_days {
    any lead in leads { lead == -day }
  }

  prove every deadline in deadlines {
    days_left = time.days_between(today, deadline.due)
    is_near = any lead in award.lead_days { 0 <= days_left <= lead }
    is_chased = any day in award.chase_days { day <= -days_left }
    if is_near or is_chased { lead_times.current_lead(leads, days_left) is not none }
  }

  prove every deadline in deadlines {
    if lead_times.current_lead(leads, time.days_between(today, deadline.due)) is some(lead_days)
        and not state.submissions.has((id, deadline.report)) {
      every investigator in award.investigators {
        found.has(Reminder {
          award: id,
          report: deadline.report,
          due: deadline.due,
          lead_days,
          to: investigator.mailbox(),
        })
      }
    }
  }

  found
}
