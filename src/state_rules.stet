// The rules that every change to the stored data has to follow, by subject.
//
// Order matters, both here and in `State.rules`. If a change breaks several rules, the first
// decides what staff get: 409 with its message, or 500 if it has none.
part of state

fn stays_handed_over(before: State, after: State) -> Bool {
  after.deliveries.all_changes(before.deliveries, (_, was, now) => {
    match was?.status {
      none | some(:queued | :dropped | :missed | :printing | :printed | :refused_early) => true
      some(:unconfirmed) => now?.status is some(:sent | :refused_for_good)
      some(:sent | :refused_for_good) => false
    }
  })
}

fn ends_after_hand_over(before: State, after: State) -> Bool {
  after.deliveries.all_changes(before.deliveries, (_, was, now) => {
    now?.status is not some(:sent | :refused_for_good) or was?.status is some(:unconfirmed)
  })
}

// Nothing that was handed over is queued again, so the relay never had a missed reminder.
fn missed_was_queued(before: State, after: State) -> Bool {
  after.deliveries.all_changes(before.deliveries, (_, was, now) => {
    now?.status is not some(:missed) or was?.status is some(:queued)
  })
}

fn mails_only_unsubmitted(before: State, after: State) -> Bool {
  after.deliveries.all_changes(before.deliveries, ((award, report, _, _, _), was, now) => {
    match now?.status {
      some(:unconfirmed | :printing) => not after.submissions.has((award, report))
      some(:sent) => was?.status is some(:unconfirmed)  // It can't skip the check above.
      none | some(:queued | :dropped | :missed | :refused_for_good | :printed | :refused_early) =>
        true
    }
  })
}

fn guard_sponsors(before: State, after: State, edit tx: Tx) {
  has_sponsor = after.awards.all_new_values(
    before.awards,
    award => award.sponsor,
    id => after.sponsors.has(id),
  ) and after.sponsors.all_changes(before.sponsors, (_, _, sponsor) => sponsor is not none)
  tx.guard_rule("every award has its sponsor", has_sponsor)
}

fn guard_extensions(before: State, after: State, edit tx: Tx) {
  ends_move_later = after.awards.all_changes(before.awards, (_, _, now) => {
    award = now else return true
    var end = award.terms.end
    for extension in award.extensions {
      if extension.new_end <= end { return false }
      end = extension.new_end
    }

    true
  })

  tx.guard_rule("each extension moves the award's end later", ends_move_later)

  keeps_cutoffs = after.awards.all_changes(before.awards, (_, was, now) => {
    award = now else return true
    for at, extension in award.extensions {
      kept = was?.extensions.get(at)?.cutoff
      expected = kept else after.calendar_of(award).cutoff(extension.effective)
      if extension.cutoff != expected { return false }
    }

    true
  })

  tx.guard_rule("an extension keeps the holidays that it was recorded under", keeps_cutoffs)
}

fn guard_submitted_reports(before: State, after: State, edit tx: Tx) {
  changes = changes_to_submitted_reports(before, after)
  tx.guard_rule(
    "a submitted report is never removed",
    not changes.has(:removal),
    message: "That would remove a report that's marked submitted.",
  )

  // A mark is kept under its period's number, so it would pass to whichever period took that.
  tx.guard_rule(
    "a submitted report keeps its budget period",
    not changes.has(:budget_period),
    message: "That would change the budget period of a submitted report. Take its mark back first.",
  )

  // A renewal looks just like a correction, and its reports haven't been submitted.
  tx.guard_rule(
    "a submitted report's term counts from the same day",
    not changes.has(:anchor_date),
    message: "That would change the day that a submitted report counts from. Take its mark back first.",
  )

  tx.guard_rule("a submitted report's agreed date doesn't change", not changes.has(:agreed_date))
}

// What a change to an award can do to one of its reports.
type ReportChange = removal | budget_period | anchor_date | agreed_date

fn changes_to_submitted_reports(before: State, after: State) -> Set<ReportChange> {
  var changes = Set<ReportChange>()
  _ = after.awards.all_changes(before.awards, (id, was, now) => {
    submitted = after.submitted_reports(id)
    if not after.has_reports(id, submitted) { changes.add(:removal) }
    for report in submitted {
      if now?.agreed.get(report)?.date != was?.agreed.get(report)?.date {
        changes.add(:agreed_date)
      }

      old_award = was else continue
      award = now else continue
      if award.terms.period_end_of(report) != old_award.terms.period_end_of(report) {
        changes.add(:budget_period)
      }

      if award.terms.anchor_date_of(report) != old_award.terms.anchor_date_of(report) {
        changes.add(:anchor_date)
      }
    }

    true
  })

  changes
}

fn guard_agreed_dates(before: State, after: State, edit tx: Tx) {
  // Like a mark, an agreed date is kept under its period's number.
  stays_with_report = after.awards.all_changes(before.awards, (id, was, now) => {
    award = now else return true
    if award.agreed.is_empty() { return true }
    award.agreed.all((report, _) => {
      award.terms.period_end_of(report) == was?.terms.period_end_of(report)
    }) and after.has_reports(id, award.agreed.keys())
  })

  tx.guard_rule("an agreed date stays with its report and budget period", stays_with_report)

  // One that was withdrawn and recorded again would count as a later one, and move the date.
  keeps_extensions = after.awards.all_changes(before.awards, (_, was, now) => {
    (some(old_award), some(award)) = (was, now) else return true
    old_award.agreed.all((report, agreement) => {
      count = agreement.extensions_before
      not award.agreed.has(report)
        or award.extensions.first_items(count) == old_award.extensions.first_items(count)
    })
  })

  tx.guard_rule("an agreed date keeps the extensions that it was set under", keeps_extensions)

  next_extension_applies = after.awards.all_changes(before.awards, (_, _, now) => {
    award = now else return true
    award.agreed.all((_, agreement) => agreement.extensions_before <= award.extensions.size)
  })

  tx.guard_rule("the next extension applies to every agreed date", next_extension_applies)
}

const max_sponsors = 1_000
const max_awards = 2_000

fn guard_sizes(after: State, edit tx: Tx) {
  tx.guard_rule(
    "there are at most 1,000 sponsors",
    after.sponsors.size() <= max_sponsors,
    message: "There are too many sponsors.",
  )

  tx.guard_rule(
    "there are at most 2,000 awards",
    after.awards.size() <= max_awards,
    message: "There are too many awards.",
  )
}
