// These break each rule in `State.rules` on purpose. The routes never do, so nothing else would
// notice if a rule were weakened.
import ./dates { on }

fn reef() -> Award {
  terms = Terms {
    start: on("2027-01-01"),
    end: on("2027-12-31"),
    period_ends: [on("2027-12-31")],
    roll: :following,
    reports: [schedule.Term { id: "final", kind: :final, due: :days(90), after: :end }],
  }

  Award { sponsor: "nsf", title: "Reefs", investigators: [], lead_days: [], terms, extensions: [] }
}

fn nsf() -> Sponsor {
  Sponsor { name: "NSF", calendar: Calendar.of([]) else panic("it's open") }
}

fn reef_state() -> State {
  var state = State {}
  state.sponsors.put("nsf", nsf())
  state.awards.put("reef", reef())
  state
}

fn is_allowed(before: State, make_edit: fn(edit State)) -> Bool {
  var after = copy before, tx = saved_state.fake_tx("ann", Moment.epoch())
  make_edit(edit after)
  saved_state.run_rules(before, after, edit tx)
  tx.broken_rule is none
}

fn set_status(edit state: State, status: Status) {
  key: ReminderKey = ("reef", "final", on("2028-03-30"), 7, "ada@uni.example")
  state.deliveries.put(key, Delivery { status, at: Moment.epoch() })
}

test "a reminder that may have reached the relay can't start over" {
  var before = reef_state()
  set_status(edit before, each(Status.unconfirmed, Status.sent, Status.refused_for_good))
  expect not is_allowed(
    before,
    state => set_status(
      edit state,
      each(Status.queued, :dropped, :missed, :printing, :printed, :refused_early),
    ),
  )
  expect not is_allowed(before, state => state.deliveries.clear())
}

test "only a reminder that was handed over can end for good" {
  var before = reef_state()
  (was, now) = (each(Status.queued, :printing, :unconfirmed), each(Status.sent, :refused_for_good))
  set_status(edit before, was)
  expect is_allowed(before, state => set_status(edit state, now)) == (was is :unconfirmed)
}

test "only a queued reminder can be missed" {
  var before = reef_state()
  expect not is_allowed(before, state => set_status(edit state, :missed))
  set_status(edit before, :dropped)
  expect not is_allowed(before, state => set_status(edit state, :missed))
  set_status(edit before, :queued)
  expect is_allowed(before, state => set_status(edit state, :missed))
}

test "a submitted report's reminder can't be handed over" {
  var before = reef_state()
  set_status(edit before, :queued)
  expect is_allowed(before, state => set_status(edit state, :unconfirmed))

  before.submissions.put(("reef", "final"), Submission {
    marked_by: "ann",
    marked_at: Moment.epoch(),
  })

  expect not is_allowed(before, state => set_status(edit state, :unconfirmed))
  expect not is_allowed(before, state => set_status(edit state, :printing))
  expect not is_allowed(before, state => set_status(edit state, :sent))
}

test "every award has its sponsor" {
  expect not is_allowed(reef_state(), state => state.sponsors.remove("nsf"))
  expect not is_allowed(reef_state(), state => state.awards.put("kelp", Award {
    ..reef(),
    sponsor: "nih",
  }))
}

fn may_extend_to(new_end: Str) -> Bool {
  extension = Extension(on("2027-06-01"), on(new_end), nsf().calendar)
  is_allowed(reef_state(), state => state.awards.put("reef", Award {
    ..reef(),
    extensions: [extension],
  }))
}

test "each extension moves the award's end later" {
  expect may_extend_to("2028-01-01") and not may_extend_to("2027-12-31")
}

fn extend_under(edit state: State, calendar: Calendar) {
  extension = Extension(on("2027-06-01"), on("2028-06-30"), calendar)
  state.awards.put("reef", Award { ..reef(), extensions: [extension] })
}

test "an extension takes its sponsor's holidays, and keeps them" {
  (open, closed) = (nsf().calendar, Calendar.of([on("2027-05-31")]) else panic("it's open"))
  var before = reef_state()
  expect not is_allowed(before, state => extend_under(edit state, closed))
  expect not is_allowed(before, state => state.awards.put("reef", Award {
    ..reef(),
    extensions: [Extension { effective: on("2027-06-01"), new_end: on("2028-06-30") }],
  }))

  extend_under(edit before, closed)
  expect not is_allowed(before, state => extend_under(edit state, open))
}

fn agree_final(edit state: State, date: Str) {
  var award = reef()
  award.agree("final", on(date))
  state.awards.put("reef", award)
}

test "a submitted report's agreed date can't be set, changed or taken back" {
  var before = reef_state()
  before.submissions.put(("reef", "final"), Submission {
    marked_by: "ann",
    marked_at: Moment.epoch(),
  })

  expect not is_allowed(before, state => agree_final(edit state, "2028-05-01"))
  agree_final(edit before, "2028-05-01")
  expect not is_allowed(before, state => agree_final(edit state, "2028-05-02"))
  expect not is_allowed(before, state => state.awards.put("reef", reef()))
}

test "an agreed date can't outlast its report, or pass to another budget period's" {
  var before = reef_state(), award = reef()
  award.terms.reports[0].after = :each_period
  award.agree("final.1", on("2028-05-01"))
  before.awards.put("reef", award)
  expect is_allowed(before, state => state.awards.put("reef", Award { ..award, title: "Kelp" }))

  terms = each(
    Terms { ..award.terms, reports: [] },
    Terms { ..award.terms, period_ends: [on("2027-06-30"), on("2027-12-31")] },
  )
  expect not is_allowed(before, state => state.awards.put("reef", Award { ..award, terms }))
}

test "an agreed date can't allow for an extension that its award doesn't have" {
  var award = Award {
    ..reef(),
    extensions: [Extension(on("2027-06-01"), on("2028-06-30"), nsf().calendar)],
  }

  award.agree("final", on("2028-05-01"))
  expect is_allowed(reef_state(), state => state.awards.put("reef", award))
  award.extensions.clear()
  expect not is_allowed(reef_state(), state => state.awards.put("reef", award))
}

test "an extension can't be withdrawn or replaced while a date that was agreed under it stays" {
  var before = reef_state(), award = reef()
  award.extensions.push(Extension(on("2027-06-01"), on("2028-06-30"), nsf().calendar))
  award.agree("final", on("2028-05-01"))
  before.awards.put("reef", award)
  expect is_allowed(before, state => state.awards.put("reef", reef()))
  expect not is_allowed(before, state => agree_final(edit state, "2028-05-01"))

  award.extensions[0].new_end = on("2028-09-30")
  expect not is_allowed(before, state => state.awards.put("reef", award))
}

test "there are at most 1,000 sponsors and 2,000 awards" {
  var full = reef_state()
  for number in 1..1_000 { full.sponsors.put("{number}", nsf()) }
  for number in 1..2_000 { full.awards.put("{number}", reef()) }
  expect is_allowed(full, state => state.awards.put("1", Award { ..reef(), title: "Kelp" }))
  expect not is_allowed(full, state => state.sponsors.put("nih", nsf()))
  expect not is_allowed(full, state => state.awards.put("kelp", reef()))
}

type Letter = a | b | c

// A value of none removes the row.
test "every row that a change edits is found" (
  rows: List<(Letter, Bool)>,
  edits: List<(Letter, Bool?)>,
) {
  var before: store.Table<Text, Bool> = store.Table()
  for (letter, value) in rows { before.put(letter.name, value) }
  var after = copy before
  for (letter, value) in edits {
    if value is some(saved) { after.put(letter.name, saved) } else { after.remove(letter.name) }
  }

  found = changed_keys(before, after)
  for letter in Letter.all {
    expect found.has(letter.name) == (before.get(letter.name) != after.get(letter.name))
  }
}
