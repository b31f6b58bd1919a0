// The list of reminders and notices, and what became of each.
import json { Json }
import time { Date }
import server/http { Request, SignedIn }
import server/verbs { Verbs }
import ./fields { PageSize }
import ./state { database, Status }

pub fn add_routes(edit router: http.Router<Text>) { router.read("GET /reminders", list) }

// A status as staff see it. Their `refused` covers both kinds of refusal.
type ListedStatus = queued | dropped | unconfirmed | sent | refused | missed | printed

table listed_as(status: Status) -> ListedStatus {
  :queued                             => :queued
  :dropped                            => :dropped
  :unconfirmed                        => :unconfirmed
  :sent                               => :sent
  :refused_for_good or :refused_early => :refused
  :missed                             => :missed
  :printing or :printed               => :printed
}

data Wanted is http.Query {
  award: Text?,
  status: ListedStatus?,
  from: Text = "",
  limit: fields.PageSize = 200,
}

data ReminderView is Json {
  award: Text,
  report: Text,
  due: Date,
  lead_days: Int,
  to: Text,
  status: ListedStatus,
  at: Moment,
}

data ReminderList is Json { reminders: List<ReminderView>, next: Text? }

fn list(_: SignedIn<Text>, request: Request, wanted: Wanted) -> ReminderList {
  database.read(request, state => {
    rows = match wanted.award {
      some(id) => state.deliveries.all().under(id)
      none => state.deliveries.all()
    }

    page = rows.page(wanted.from, wanted.limit, ((award, report, due, lead_days, to), delivery) => {
      status = listed_as(delivery.status)
      if wanted.status is some(only) and only != status { return none }
      ReminderView { award, report, due, lead_days, to, status, at: delivery.at }
    })

    ReminderList { reminders: page.items, next: page.next }
  })
}
