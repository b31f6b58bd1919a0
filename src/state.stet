// The stored data, and the rules that every change to it has to follow.
import server/saved_state { Tx }
import server/store
import ./business_days { Calendar }
import ./fields { Name }

pub data Sponsor { name: Name, calendar: Calendar }

pub type State { pub sponsors: store.Table<Text, Sponsor> = store.Table() }
pub State is store.Tables

pub const database = saved_state.Database<State>.new()

const max_sponsors = 1_000

pub State is saved_state.Stored {
  fn rules(_before: State, after: State, edit tx: Tx) {
    // A new table won't compile until it's listed here. Give it a rule, or write `name: _`.
    State { sponsors } = after

    tx.guard_rule(
      "there are at most 1,000 sponsors",
      sponsors.size() <= max_sponsors,
      message: "There are too many sponsors.",
    )
  }
}
