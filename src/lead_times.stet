// Decides which of a report's reminders is the one to send on a given day.

// How many days before its due date a reminder goes out.
pub type LeadDays = Int where 0 <= it <= 366

// Whether `lead` is the latest lead time to have come, for a report that isn't overdue.
pub spec fn is_current(lead: Int, leads: [LeadDays], days_left: Int) -> Bool {
  0 <= days_left <= lead
    and (any listed in leads { listed == lead })
    and every other in leads { other < days_left or other >= lead }
}

// Returns the lead time whose reminder is current, `days_left` days before the due date. If several
// have passed, as after an outage, only the latest is, so that nobody gets a burst of them.
pub fn current_lead(leads: [LeadDays], days_left: Int) -> LeadDays? {
  claim every lead: Int {
    (result is some(found) and found == lead) == is_current(lead, leads, days_left)
  }

  claim (result is not none) == (days_left >= 0 and any lead in leads { lead >= days_left })
  claim if result is some(current) {
    leads.has(current)
      and current >= days_left
      and every lead in leads { lead < days_left or lead >= current }
  }

  if days_left < 0 { return none }
  leads.filter(lead => lead >= days_left).min()
}

// Returns how many days it is until the next reminder becomes current.
pub fn days_to_next(leads: [LeadDays], days_left: Int) -> Int? {
  claim if result is some(days) {
    days >= 1 and any lead in leads { lead == days_left - days }
  }

  // Waiting that long sleeps through no reminder.
  claim every lead in leads {
    if lead < days_left { result is some(days) and days <= days_left - lead }
  }

  next = try leads.filter(lead => lead < days_left).max()
  days_left - next
}

expect current_lead([7, 30, 0], 31) is none
expect current_lead([7, 30, 0], 30) == 30
expect current_lead([7, 30, 0], 3) == 7
expect current_lead([7, 30, 0], 0) == 0
expect current_lead([7, 30, 0], -1) is none
expect days_to_next([7, 30], 30) == 23
expect days_to_next([7, 30], 7) is none
