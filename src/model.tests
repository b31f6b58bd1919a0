// Runs generated actions on the service and on a plain model of one award. After each, the award's
// page, the calendar, the outstanding list and the mail that has gone out all have to agree with
// it.
import json
import time { Date }
import server/scenarios {
  Checkpoint, checkpoint, last_as_reply, mail_relay_address, power_loss, start, wait,
}
import ./dates { after, on }
import ./office {
  agree, take_back_date, due_dates, extend, go_to, listed_reminders, outstanding_pages,
  set_holidays, staff, submit, unsubmit, with_server,
}

with scenarios

// Everything falls within a few weeks of the first day, so that the actions affect each other.
const short_award = """
  \{
    "sponsor": "nsf",
    "title": "Coral reefs",
    "investigators": [
      \{"name": "Ada", "email": "Ada@uni.example"},
      \{"name": "Bo", "email": "bo@uni.example"}
    ],
    "lead_days": [3, 10, 0],
    "chase_days": [4, 1, 9],
    "escalate": \{
      "from_day": 3,
      "to": [
        \{"name": "Head", "email": "head@uni.example"},
        \{"name": "Bo", "email": "BO@uni.example"}
      ]
    },
    "start": "2027-02-01",
    "end": "2027-03-14",
    "period_ends": ["2027-03-04", "2027-03-14"],
    "roll": "following",
    "reports": [
      \{"kind": "interim", "due": \{"days": 33}, "after": "start"},
      \{"kind": "annual", "due": \{"days": 7}, "after": "each_period"},
      \{"kind": "final", "due": \{"days": 12}, "after": "end"}
    ]
  }
  """

table Report | id: Str    | unrolled: Str {
  interim    | "interim"  | "2027-03-06"
  annual_1   | "annual.1" | "2027-03-11"
  annual_2   | "annual.2" | "2027-03-21"
  final      | "final"    | "2027-03-26"
}

type DayOfMarch = Int where 1 <= it <= 31
type FewDays = Int where 1 <= it <= 7

type Action =
  | pass_days(FewDays)
  | extend(effective: DayOfMarch, days: FewDays)
  | withdraw
  | submit(Report)
  | unsubmit(Report)
  | agree(Report, DayOfMarch)
  | take_back_date(Report)
  | add_holiday(DayOfMarch)
  | close_week(DayOfMarch)
  | drop_holidays
  | save_again
  | lose_power
  | switch_relay

type Actions = List<Action> where it.size <= 12

// `holidays` are the sponsor's when it was recorded. `step` counts the actions up to that one.
type Extension { effective: Date, days: Int, holidays: List<Date>, step: Int }
type Agreed { date: Date, step: Int }

type Model {
  today: Date,
  edited_on: Date,
  step: Int = 0,
  holidays: List<Date> = [],
  extensions: List<Extension> = [],
  agreed: Map<Report, Agreed> = Map(),
  submitted: Set<Report> = Set(),
  is_trial: Bool = false,  // whether SMTP is log
  printed: Set<Text> = Set(),
  mailed: Set<Text> = Set(),
}

fn march(day: DayOfMarch) -> Date { on("2027-03-{day.zero_pad(2)}") }

fn Model.end(self) -> Date {
  after(on("2027-03-14"), @extensions.sum(extension => extension.days))
}

fn rolled(date: Date, holidays: [Date]) -> Date {
  var day = date
  while day.weekday() > 5 or holidays.has(day) { day = after(day, 1) }
  day
}

fn Model.due(self, report: Report) -> Date {
  var unrolled = @agreed.get(report)?.date else on(report.unrolled)
  for extension in @extensions {
    if @agreed.get(report) is some(agreed) and extension.step < agreed.step { continue }
    if rolled(unrolled, extension.holidays) >= extension.effective {
      unrolled = after(unrolled, extension.days)
    }
  }

  rolled(unrolled, @holidays)
}

fn Model.send(edit self, reminder: Str) {
  if @mailed.has(reminder) { return }
  if @is_trial { @printed.add(reminder) } else { @mailed.add(reminder) }
}

fn Model.send_reminders(edit self) {
  for report in Report.all {
    days_left = time.days_between(@today, @due(report))
    if days_left < 0 or @submitted.has(report) { continue }
    lead = [0, 3, 10].first_where(days => days >= days_left) else continue
    for name in ["ada", "bo"] {
      @send("{report.id} {@due(report)} {lead} {name}@uni.example")
    }
  }
}

fn Model.send_notices(edit self) {
  if @edited_on == @today { return }
  for report in Report.all {
    if @submitted.has(report) { continue }
    day = [9, 4, 1].first_where(days => after(@due(report), days) <= @today) else continue
    for name in ["ada", "bo", "head"] {
      if name == "head" and day < 3 { continue }
      @send("{report.id} {@due(report)} -{day} {name}@uni.example")
    }
  }
}

fn Model.outstanding(self, days_ahead: Int) -> List<Text> {
  Report.all
    .filter(report => not @submitted.has(report) and @due(report) <= after(@today, days_ahead))
    .sorted_by(report => (@due(report), report.id))
    .map(report => "reef {report.id} {time.days_between(@today, @due(report))}")
}

fn Model.change_holidays(edit self, take holidays: List<Date>) {
  listed = holidays.map(date => "{date}")
  set_holidays(listed.map(date => date[..]))
  @holidays = holidays
}

// Takes the action in both the model and the service.
fn Model.take_action(edit self, action: Action) {
  @step += 1
  match action {
    :pass_days(days) => {
      @today = after(@today, days)
      go_to("{@today}T00:00:00Z")
    }
    :extend(effective, days) => {
      new_end = after(@end(), days)
      is_in_time = march(effective) <= new_end
      expect extend("{march(effective)}", "{new_end}").status()
        == if is_in_time { 201 } else { 400 }
      if is_in_time {
        @extensions.push(Extension {
          effective: march(effective),
          days,
          holidays: @holidays,
          step: @step,
        })

        @edited_on = @today
      }
    }
    :withdraw => {
      status = staff().delete("/awards/reef/extensions/{@end()}").status()
      expect status == match @extensions.last() {
        none => 404
        some(latest) => if @agreed.any((_, agreed) => agreed.step > latest.step) {
          409
        } else {
          200
        }
      }

      if status == 200 {
        @extensions.pop()
        @edited_on = @today
      }
    }
    :submit(report) => {
      @submitted.add(report)
      expect submit(report.id).status() == 200
    }
    :unsubmit(report) => {
      if @submitted.has(report) { @edited_on = @today }
      @submitted.swap_remove(report)
      expect unsubmit(report.id).status() == 200
    }
    :agree(report, day) => {
      is_open = not @submitted.has(report)
      expect agree(report.id, "{march(day)}").status() == if is_open { 200 } else { 409 }
      if is_open {
        @agreed[report] = Agreed { date: march(day), step: @step }
        @edited_on = @today
      }
    }
    :take_back_date(report) => {
      is_refused = @agreed.has(report) and @submitted.has(report)
      expect take_back_date(report.id).status() == if is_refused { 409 } else { 200 }
      if not is_refused and @agreed.swap_remove(report) is not none { @edited_on = @today }
    }
    :add_holiday(day) => @change_holidays(@holidays + [march(day)])
    :close_week(day) => @change_holidays(@holidays + List.filled_by(7, at => after(march(day), at)))
    :drop_holidays => @change_holidays([])
    :save_again => {
      expect staff().put("/awards/reef", short_award).status() == 200
      @edited_on = @today
    }
    :lose_power => {
      power_loss()
      start([])
    }
    :switch_relay => {
      @is_trial = not @is_trial
      start([if @is_trial { "SMTP=log" } else { "SMTP={mail_relay_address("relay")}" }])
    }
  }
}

fn Model.expect_agreement(edit self, since: Checkpoint) {
  wait(5s)
  @send_reminders()
  @send_notices()
  by_date = Report.all.sorted_by(report => @due(report))
  award = staff().get("/awards/reef")
  expect due_dates(award) == by_date.map(report => "{report.id} {@due(report)}").join(", ")
  for at, report in by_date {
    expect json.parse(award.json_at("deadlines.{at}")).at("agreed").opt_text()
      == @agreed.get(report).map(agreed => "{agreed.date}")
  }

  rows = staff().get("/calendar.csv").body.lines()[1..].map(line => {
    cells = line.split(',').list()
    "{cells[0]} {cells[4]} {cells[7]}"
  })

  expect rows == by_date.map(report => {
    "{@due(report)} {report.id} {if @submitted.has(report) { "yes" } else { "no" }}"
  })

  expect outstanding_pages("within=12&limit=2").flat_map(page => copy page) == @outstanding(12)

  expect listed_reminders("status=sent").sorted() == @mailed.keys().sorted()
  expect listed_reminders("status=printed").sorted() == @printed.difference(@mailed).keys().sorted()
  expect listed_reminders().size == @mailed.union(@printed).size
  expect since.log_lines().join("\n").count("Award reef: report") == @printed.size
  for address in ["Ada@uni.example", "bo@uni.example", "head@uni.example"] {
    subjects =
      since.outgoing_calls("MAIL {address}").map(call => last_as_reply([call]).header("subject"))
    expected = @mailed.keys().filter(line => line.ends_with(address.lower_ascii())).map(line => {
      words = line.words().list()
      when = if words[2].starts_with("-") { "overdue (due {words[1]})" } else { "due {words[1]}" }
      "Award reef: report {words[0]} is {when}"
    })

    expect subjects.sorted() == expected.sorted()
  }
}

fn play(actions: [Action]) {
  with_server(() => {
    since = checkpoint()
    set_holidays([])
    expect staff().put("/awards/reef", short_award).status() == 201
    var model = Model { today: march(1), edited_on: march(1) }
    model.expect_agreement(since)
    for action in actions {
      model.take_action(action)
      model.expect_agreement(since)
    }
  })
}

test "the service agrees with a plain model" (actions: Actions) {
  set_time_limit(120s)
  play(actions)
}

// Most generated runs end before much is overdue, so these begin after two due dates.
test "the service agrees with a plain model about overdue reports" (actions: Actions) {
  set_time_limit(120s)
  late: List<Action> = [:submit(:interim), :pass_days(7), :pass_days(4)]
  play(late + actions)
}

// Few generated runs have agreed dates on both sides of an extension, so these begin with that.
test "the service agrees with a plain model about agreed dates" (actions: Actions) {
  set_time_limit(120s)
  agreed: List<Action> = [:agree(:interim, 13), :extend(10, 3), :agree(:final, 20)]
  play(agreed + actions)
}

// Few generated runs print anything, so these begin with a trial that has reminders and notices.
test "the service agrees with a plain model about printed mail" (actions: Actions) {
  set_time_limit(120s)
  trial: List<Action> = [:switch_relay, :pass_days(7)]
  play(trial + actions)
}

// Generated runs are too short and busy to reach this.
test "an extended award that's left alone for a month misses no reminder" {
  var actions: List<Action> = [:add_holiday(11), :extend(12, 3), :extend(19, 2)]
  actions.grow_by(35, :pass_days(1))
  play(actions)
}
