// Brings data that an earlier release saved up to date, before anything is served.
import server/rules
import ./schedule { Extension }
import ./state { database }

// Judges each extension that has no cutoff by its sponsor's holidays as they stand, which changes
// no date. Each award is a change of its own, so if this is cut short, the next start does the
// rest.
pub fn add_cutoffs() {
  for id in awards_without_cutoffs() {
    database.change(rules.no_caller(), (state, _) => {
      var award = state.awards.get(id) else panic("nothing else is running yet")
      calendar = state.calendar_of(award)
      award.extensions = award.extensions.map(
        extension => Extension(extension.effective, extension.new_end, calendar)
      )
      state.awards.put(id, award)
    })
  }
}

fn awards_without_cutoffs() -> List<Text> {
  state = database.state()
  var ids = List<Text>()
  for row in state.awards.all() {
    if row.value().extensions.any(extension => extension.cutoff is none) { ids.push(row.key()) }
  }

  ids
}
