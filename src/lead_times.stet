// Decides which of a report's reminders is the one to send on a given day.

// How many days before its due date a reminder goes out.
pub type LeadDays = Int where 0 <= it <= 366

// How many days after its due date an overdue notice goes out.
pub type ChaseDay = Int where 1 <= it <= 366

// Either of those. A notice is a reminder with a negative lead time, so -7 is the seventh day late.
pub type Lead = Int where -366 <= it <= 366

// Whether `lead` is the latest lead time to have come. Once a report is overdue, only a notice's
// is.
pub spec fn is_current(lead: Int, leads: [Lead], days_left: Int) -> Bool {
  (0 <= days_left <= lead or days_left <= lead < 0)
    and (any listed in leads { listed == lead })
    and every other in leads { other < days_left or other >= lead }
}

// Returns the lead time whose reminder is current, `days_left` days before the due date. If several
// have passed, as after an outage, only the latest is, so that nobody gets a burst of them.
pub fn current_lead(leads: [Lead], days_left: Int) -> Lead? {
  // This is the contract.
  claim every lead: Int {
    (result is some(found) and found == lead) == is_current(lead, leads, days_left)
  }

  // This states a rule on its own: once a lead time has come, there's a reminder to send.
  claim (result is not none)
    == any lead in leads { 0 <= days_left <= lead or days_left <= lead < 0 }

  latest = try leads.filter(lead => lead >= days_left).min()
  if days_left < 0 and latest >= 0 { return none }
  latest
}

// Returns how many days it is until the next reminder becomes current.
pub fn days_to_next(leads: [Lead], days_left: Int) -> Int? {
  claim if result is some(days) {
    days >= 1 and any lead in leads { lead == days_left - days }
  }

  // Waiting that long sleeps through no reminder.
  claim every lead in leads {
    if lead < days_left { result is some(days) and days <= days_left - lead }
  }

  next = try leads.filter(lead => lead < days_left).max()
  days_left - next
}

expect current_lead([7, 30, 0], 31) is none
expect current_lead([7, 30, 0], 30) == 30
expect current_lead([7, 30, 0], 3) == 7
expect current_lead([7, 30, 0], 0) == 0
expect current_lead([7, 30, 0], -1) is none
expect current_lead([1, -14, -3], 0) == 1
expect current_lead([1, -14, -3], -2) is none
expect current_lead([1, -14, -3], -13) == -3
expect current_lead([1, -14, -3], -9_000) == -14
expect days_to_next([7, 30], 30) == 23
expect days_to_next([7, 30], 7) is none
expect days_to_next([7, -3], 7) == 10
