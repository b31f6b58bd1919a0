# Grant Report Deadline Calendar

This HTTP service helps a university research office get its grant reports in on time. Staff enter
each sponsor's holidays and each award's terms, and it works out when every report is due. It moves
those dates when a sponsor extends an award, mails reminders to the investigators, and can chase
reports that are overdue. NOTES.md has the finer rules.

## Trying it

Build the service and start it. With `SMTP=log` it runs a *trial*, which prints each mail instead of
sending it.

    stet build
    STAFF_TOKENS=ann:[REDACTED] SMTP=log MAIL_FROM=research@uni.example tmp/main

In a second terminal, with bash and curl 7.82 or later, enter a sponsor and an award.

    api() { curl -s -w '\n' -H 'Authorization: Bearer [REDACTED]' -X "$1" "127.0.0.1:8080$2" "${@:3}"; }

    api PUT /sponsors/nsf --json '{"name": "NSF", "holidays": ["2027-07-05", "2027-12-24"]}'
    api PUT /awards/reef --json '{
      "sponsor": "nsf", "title": "Coral reefs", "start": "2026-07-01", "end": "2028-06-30",
      "roll": "modified_following",
      "investigators": [{"name": "Ada Park", "email": "ada@uni.example"}],
      "reports": [
        {"kind": "interim", "due": {"months": 9}, "after": "start"},
        {"kind": "annual", "due": {"days": 30}, "after": "each_period"},
        {"kind": "final", "due": {"days": 90}, "after": "end"}
      ]}'
    api GET /calendar.csv

Each save answers with JSON, and the last call prints the due dates.

```csv
due,award,title,sponsor,report,kind,unrolled,submitted
2027-04-01,reef,Coral reefs,nsf,interim,interim,2027-04-01,no
2027-07-30,reef,Coral reefs,nsf,annual.1,annual,2027-07-30,no
2028-07-31,reef,Coral reefs,nsf,annual.2,annual,2028-07-30,no
2028-09-28,reef,Coral reefs,nsf,final,final,2028-09-28,no
```

A deadline's *unrolled* date is the one that it has before it's moved off a weekend or a holiday.
2028-07-30 is a Sunday, so `annual.2` is due on the Monday.

Now record a no-cost extension, and mark a report submitted.

    api POST /awards/reef/extensions --json '{"effective": "2028-06-01", "new_end": "2028-12-31"}'
    api PUT /awards/reef/reports/annual.1/submitted
    api GET /calendar.csv

Only the two reports that were due from the effective date on have moved.

```csv
due,award,title,sponsor,report,kind,unrolled,submitted
2027-04-01,reef,Coral reefs,nsf,interim,interim,2027-04-01,no
2027-07-30,reef,Coral reefs,nsf,annual.1,annual,2027-07-30,yes
2029-01-30,reef,Coral reefs,nsf,annual.2,annual,2029-01-30,no
2029-03-30,reef,Coral reefs,nsf,final,final,2029-03-31,no
```

## Running it for an office

The service reads its settings from the environment.

| Setting | Meaning |
|-|-|
| `STAFF_TOKENS` | Comma-separated `name:token` pairs. Each is a member of staff, who may do everything |
| `SMTP` | The campus relay's `host:port`, reached over TLS, or `log` for a trial |
| `MAIL_FROM` | The address that reminders and notices come from |
| `SMTP_LOGIN` | Optional: `user:password@host`, if the relay wants a login. It needs TLS |
| `SMTP_TLS` | Optional: `false` for a relay on this machine that has no TLS and no login |
| `SSL_CERT_FILE` | Optional: a PEM file of the roots to trust, if the relay's certificate is from a campus authority. The service won't start unless it can read a certificate there |
| `TIME_ZONE` | The office's zone, such as `America/Chicago`. The default is UTC |
| `HOST`, `PORT`, `DATA` | Where it listens and keeps its data: `127.0.0.1`, `8080` and `data` by default |
| `HOSTS` | The names that it's called by, once it's deployed |

**Backups and upgrades.** To take a backup, stop the service and copy its `DATA` folder. Take one
before each upgrade. A newer build opens an older one's data and brings it up to date, but the older
build may not be able to open it afterward. To go back, start the older build on the backup. Mail
that an older build listed as refused, before refusals were retried, stays refused.

## Using it

Every route but `/healthz` needs a staff token.

| Route | What it does |
|-|-|
| `PUT`, `GET /sponsors/:id` | Saves or shows a sponsor and all of its holidays |
| `PUT`, `GET`, `DELETE /awards/:id` | Saves, shows or removes an award. Its page has its deadlines |
| `GET /awards` | Lists the awards |
| `POST /awards/:id/extensions` | Records an extension |
| `DELETE /awards/:id/extensions/:new_end` | Withdraws the latest extension |
| `PUT`, `DELETE /awards/:id/reports/:report/submitted` | Marks a report submitted, or takes that back |
| `PUT`, `DELETE /awards/:id/reports/:report/agreed` | Sets one report's date as the sponsor agreed, or takes that back |
| `GET /calendar.csv` | Downloads the deadlines by due date, optionally `from` and `to` a date |
| `GET /outstanding` | Lists the unsubmitted reports that are overdue or due soon |
| `GET /reminders` | Lists reminders and notices, optionally by `award` and `status` |
| `GET /healthz` | Says that it's up |

A page of `/outstanding` or `/reminders` has `limit` rows (up to 1,000, or 200 by default). Pass its
`next` as `from` for more.

### Awards and their dates

Saving an award replaces all of its settings, so send the whole of it each time.

- `roll` is `following` (the next business day), `preceding` (the one before) or
  `modified_following` (the next, unless that's in another month, and then the one before).
- `period_ends` may list the last day of each budget period. By default each lasts a year.
- A report's id is its `kind`, unless you give it an `id`, as two of one kind need. One that's due
  after each period is numbered, as in `annual.1`.

When a sponsor agrees a new date for a single report, set that *agreed date*. The second call takes
it back, so that the report is due by its term again.

    api PUT /awards/reef/reports/annual.2/agreed --json '{"date": "2029-03-15"}'
    api DELETE /awards/reef/reports/annual.2/agreed

- The date may be earlier or later, or already past, but not before the award's start. Setting
  another replaces it. The CSV, the outstanding list and the mail all follow it.
- On the award's page, `agreed` is the date that you entered, and `due` is the deadline. **They can
  differ.** A weekend or a holiday is rolled by the award's rule, and an extension that you record
  afterward moves it like any other deadline. If the sponsor meant the date to stand, set it again.
- To set or take back a submitted report's date, take its mark back first.
- Saving the award keeps the date, unless that removes the report or changes the last day of its
  budget period.

### Reminders and overdue notices

Each investigator gets a *reminder* of each unsubmitted report 30, 14, 7 and 1 days before it's due.
An award may list other lead times in `lead_days`. Nobody gets a *notice* that a report is overdue
until you save its award with `chase_days`, as by adding these fields.

```json
"chase_days": [1, 7, 14],
"escalate": {"from_day": 7, "to": [{"name": "Dept Head", "email": "head@uni.example"}]}
```

- `chase_days` lists up to 10 days after the rolled due date, from 1 to 366. As each begins, every
  investigator gets a notice for each report that's still unsubmitted.
- `escalate` is optional. Its 1 to 5 contacts also get each notice whose chase day is `from_day` or
  later, which can't be past the largest chase day. They get no reminders.
- If several lead times or chase days have passed, only the latest is sent.
- **Mark an award's old reports submitted on the day that you save it.** After you save an award,
  record or withdraw one of its extensions, set an agreed date, or take back a mark or a date, none
  of its notices is queued for the rest of that *quiet day*. Reminders, and notices that are already
  queued, still go out.

`GET /reminders` lists a notice with a negative `lead_days`, so -7 is the seventh day late. Staff
should follow up on mail that's missed, refused or unconfirmed, and on any that stays queued.

| Status | Meaning |
|-|-|
| `queued` | It's waiting for the relay. |
| `sent` | The relay took it. |
| `dropped` | It stopped being wanted before it was sent. |
| `missed` | It didn't get to the relay before a later lead time or chase day came, or the due date passed. |
| `unconfirmed` | It may or may not have arrived, and is never sent again. |
| `printed` | A trial printed it. A real relay still gets it, if it's then the one to send. |
| `refused` | The relay turned it down. |

Mail that was refused before its last line, as for "550 relay not permitted", is tried again at each
start and as each day begins, while it's still the one to send. So after mending the relay, restart
the service, or wait for the next day. Mail that was refused after its last line, as for "552 too
large", is never offered again, since the relay has had it.

### What's outstanding

    api GET '/outstanding?within=0'
    api GET '/outstanding?within=60&sponsor=nsf&investigator=ada@uni.example'

That lists each unsubmitted report that's overdue, or due within so many days (0 to 366, or 30 by
default), whether or not it's chased. A row's `days_left` is negative if it's overdue. Its
`last_sent` is when the relay last took a reminder or a notice for that due date, if it ever has.

## Renewals and corrections

**To enter a renewal,** save it as a new award, under an id of its own, such as `reef-2`. The old
award then keeps its record of what was submitted. To reuse the old id instead, take back every
mark, and then save the renewal. That keeps the old award's extensions and agreed dates, so if it
has any, `DELETE` it before you save.

**To correct an award,** save it again. That looks just like a renewal under the old id, so a save
gets 409 if it would change the day that a submitted report's term counts from: the award's start,
its end before any extension, or the last day of the report's budget period. To correct such a day,
take the report's mark back, save the award, and mark the report again. You can change a term's days
or months without that.

**To correct an extension,** withdraw it and record it again. Only the latest can be withdrawn, so
any later ones have to go first. Withdrawing gets 409 with the error `agreed` while the award has a
date that was last set after the extension was recorded. In that case:

1. Note those dates from the award's page, and take them back. If a report is submitted, take its
   mark back first.
2. Withdraw the extension, and record the right one.
3. Set the dates again, and put back any marks. Do that before you record a later extension that
   should move them.

## Limits

- An extension also moves the deadline of a submitted report or a closed budget period, and adds no
  period. One that takes effect after the final report was due leaves that report behind, so set an
  agreed date for it.
- Renumbering a budget period drops its agreed date.
- Taking a mark back, even for a correction, can send the current reminder at once.
- Under `preceding`, a holiday that's added on the due date makes the report overdue at once.
- Reminders whose whole time passes while the service is down aren't listed.
- A fast clock can use up mail early, and restoring a backup can repeat mail that was sent since the
  backup was taken.
- A relay that says "try later" after the last line leaves the mail `unconfirmed` for good.

## What's proved, and what's tested

The proofs hold for every input. They're about calls that return, so they don't rule out a panic,
and they trust the libraries that store rows, route requests and send mail. They take today's date
as given. That it's the date in the office's time zone is only tested.

### Proved about deadlines
- No due date is a weekend or a listed holiday, and each is the business day that the award's rule
  gives. Under modified following it stays in the month of its unrolled date.
- Holidays are only refused for closing a month if they cover every one of its weekdays.
- An award has the terms that staff entered. If they gave no budget periods, each ends the day
  before an anniversary of the start, and the last ends with the award.
- An award has one deadline for each report that its terms ask for, and no others. Before any
  extension, its unrolled date is the agreed date if there is one. Otherwise it's the term's days or
  months after the start, the end or the report's budget period.
- Extensions apply one after another. Each leaves alone the deadlines that were due before its
  effective date, by the holidays that it was recorded under, and the dates that were agreed after
  it was recorded.
- An extension moves all of the other deadlines. The date that each is counted from, or its agreed
  date, moves by as many days as the award's end does. Its term and rolling rule then apply as
  before.
- From when a date is agreed until another extension is recorded, its report is due on that date,
  rolled by the award's rule.
- Setting or taking back one report's date changes no other report's dates. A report with no agreed
  date is due just as it would be if its award had none at all.
- No change of holidays alters a deadline's unrolled date, whatever extensions its award has.
- So long as each extension ends later than the last, none makes a deadline earlier, even if it's
  backdated. Together they never move the date that a deadline is counted from by more days than
  they add to the award.

These stop at the list of deadlines that's worked out for a stored award. Which awards, extensions
and agreed dates are accepted, that the routes save what they're sent, and what the replies and the
CSV show are only tested. So is what saving an award does to its agreed dates.

### Proved about reminders and notices
A reminder or a notice is *current* on the days when it's the one to send. The service reviews each
award from time to time, and queues those. One is recorded as *handed over* just before the relay
gets the last line of its mail. That a run is a trial just if `SMTP` is `log` is only tested.

- On any day, an award's current reminders are one to each investigator, for each report that isn't
  submitted or overdue, at the latest lead time that has come. There are no others.
- Its current notices are for each unsubmitted report, at the latest chase day that has come: one
  to each investigator, and from `from_day` on, one to each contact. There are no others, and no
  contact hears of a report before it's overdue.
- A notice is only recorded as handed over while its report is unsubmitted, and at least its chase
  day past the due date as it then stands.

The rest of these hold for notices too, with a chase day in place of a lead time.

- A review queues each of the award's current reminders that's new, dropped, missed or was refused
  before it was handed over, and outside a trial, each that was printed. It touches no other, and
  queues no notice on the day of the award's last edit. Which requests count as edits is only
  tested.
- The next review is set for no later than the start of the day when another reminder becomes
  current, or a quiet day ends. It's set for right away when the award, its sponsor or its submitted
  marks are found to have changed. Finding those changes is only tested, and so is the review at
  each start and on the day after a refusal.
- A reminder is recorded as handed over only while it's queued and current, so never while its
  report is marked submitted. After that, no route or job can queue it again.
- No route or job can record a reminder as sent, or as refused for good, unless it was handed over.
- A mail goes only to its reminder's address, and isn't completed until the reminder is recorded as
  handed over, or in a trial, as printed. That this record is on the disk by then is only tested.
- When a queued reminder ends unsent because it's no longer current, it's recorded as missed if its
  award still has that open report, due date, address and lead time, and otherwise as dropped. A
  missed one was never handed over.

These don't say that any review takes place, or that any mail is sent. They also rely on the stored
record of what was handed over.

### Proved about the outstanding list
- While the data, the day and the filters stay the same, each unsubmitted report that's overdue or
  due within the days asked for is on exactly one page. A page has no other report, is in order, and
  is full unless it's the last.
- A page's `next`, when it's read back, names the report that the page ended on.

These stop at which reports are on a page. That the route passes `next` and `from` on, and what a
row shows, including `last_sent`, are only tested.

### Proved about access
- Every route but `/healthz` needs a token. Which tokens are accepted is only tested.

### Checked on every change
A change is refused if it would break one of these.

- Every award's sponsor exists. An award may be saved with another one.
- A submitted report isn't removed. It keeps its budget period, the day that its term counts from
  and any date that was agreed for it. Its due date can still move, as by an extension.
- Each extension moves the award's end later, and keeps the holidays that the sponsor had when it
  was recorded.
- An agreed date stays with its report and budget period, and is never exempt from an extension
  that's yet to be recorded. While it stays, so do the extensions that it was set under.
- There are at most 1,000 sponsors and 2,000 awards.

### Only tested
- An award is reviewed when its time comes in the office's zone, even after a wrong clock or a
  change of zone. A queued reminder is then mailed with the right words, or ends once its time has
  passed.
- A hand-over is on the disk before the relay has the whole mail. The tests count what the relay
  gets through SIGTERM, kills, power losses, disk faults and lost replies.
- The relay is reached over TLS and logged in to. A relay with no TLS, or with a certificate that's
  untrusted or for another host, gets neither the password nor the mail. That's tried with STARTTLS
  on a real socket. Port 465, which uses TLS from the start, isn't tested.
- A relay gets the mail even if it's as slow as SMTP allows.
- Printed mail isn't printed twice. It reaches a working relay once, and so does mail that was
  refused before its last line.
- A wrong setting stops the service before it opens its data.
- Editing an award's budget periods never changes which periods' reports are submitted. A save is
  accepted if each submitted report still counts from the same day.
- Upgrading changes no date, even if it's cut short. It repeats no mail, and starts no chasing.
- No reply tells a stranger whether an award exists.
- An award's page, the CSV, the outstanding list and the mail agree with a plain model, through
  generated extensions, agreed dates, holidays, submitted marks, edits, restarts, trials and passing
  days.

To check all of this, run `stet prove --thorough`, and then `stet test --thorough --scripts`. The
scripts in test/ need `python3` and `openssl`.
