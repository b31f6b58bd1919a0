// The stored data, and the rules that every change to it has to follow.
import server/saved_state { Tx }
import server/store
import ./business_days { Calendar }
import ./fields { EnteredDate, Id, Name }
import ./schedule { Deadline, Extension, Terms }

pub data Sponsor { name: Name, calendar: Calendar }
pub data Award { sponsor: Id, title: Name, terms: Terms, extensions: List<Extension> }

// The award's last day, with its extensions.
pub fn Award.current_end(self) -> EnteredDate { @extensions.last()?.new_end else @terms.end }

// Who marked a report as submitted, and when.
pub data Submission { marked_by: Text, marked_at: Moment }

pub type State {
  pub sponsors: store.Table<Text, Sponsor> = store.Table(),
  pub awards: store.Table<Text, Award> = store.Table(),
  pub submissions: store.Table<(Text, Text), Submission> = store.Table(),  // by award and report
}

pub State is store.Tables

pub const database = saved_state.Database<State>.new()

pub fn State.deadlines(self, award: Award) -> List<Deadline> {
  sponsor = @sponsors.get(award.sponsor) else panic("the rules keep every award's sponsor")
  schedule.deadlines(award.terms, award.extensions, sponsor.calendar)
}

// Returns whether the award exists and has all of these reports.
pub fn State.has_reports(self, award_id: Str, reports: [Text]) -> Bool {
  award = @awards.get(award_id) else return reports.is_empty()
  known = Set.of(@deadlines(award).map(deadline => copy deadline.report))
  reports.all(report => known.has(report))
}

const max_sponsors = 1_000
const max_awards = 2_000

pub State is saved_state.Stored {
  fn rules(before: State, after: State, edit tx: Tx) {
    // A new table won't compile until it's listed here. Give it a rule, or write `name: _`.
    State { sponsors, awards, submissions } = after

    has_sponsor = awards.all_new_values(
      before.awards,
      award => award.sponsor,
      id => sponsors.has(id),
    ) and sponsors.all_changes(before.sponsors, (_, _, sponsor) => sponsor is not none)
    tx.guard_rule("every award has its sponsor", has_sponsor)

    ends_move_later = awards.all_changes(before.awards, (_, _, award) => {
      saved = award else return true
      var end = saved.terms.end
      for extension in saved.extensions {
        if extension.new_end <= end { return false }
        end = extension.new_end
      }

      true
    })

    tx.guard_rule("each extension moves the award's end later", ends_move_later)

    keeps_submitted = awards.all_changes(before.awards, (id, _, _) => {
      after.has_reports(id, submissions.all().under(id).keys().map(((_, report)) => report))
    })

    tx.guard_rule(
      "a submitted report is never removed",
      keeps_submitted,
      message: "That would remove a report that's marked submitted.",
    )

    tx.guard_rule(
      "there are at most 1,000 sponsors",
      sponsors.size() <= max_sponsors,
      message: "There are too many sponsors.",
    )

    tx.guard_rule(
      "there are at most 2,000 awards",
      awards.size() <= max_awards,
      message: "There are too many awards.",
    )
  }
}
