# Notes

*Mail* means both reminders and overdue notices. For a notice, read its chase day for a lead time.

## What must always hold
1. Every report that an award's terms ask for has one deadline.
2. No report is due on a weekend, or on one of its sponsor's holidays. Under modified following, a
   due date stays in the month of its unrolled date.
3. An extension never changes a deadline that falls before its effective date, by the sponsor's
   holidays as they stood when it was recorded. It moves every other deadline by the same rule, and
   never makes one earlier.
4. Changing a sponsor's holidays never changes a deadline's unrolled date.
5. Setting or taking back one report's agreed date changes no other report's dates. Once it's taken
   back, the report is due when it would have been had none been set.
6. An agreed date never outlasts its report, or passes to another budget period's.
7. Correcting an extension never moves a date that was agreed under it.
8. A submitted report is never removed, and its agreed date can't be set or taken back. Its mark
   never passes to another budget period's report, or to one whose term counts from another day.
9. Each investigator has a reminder queued for each open report, as its lead times come.
10. Nobody gets the same mail twice, even if the service restarts midway through a batch.
11. No mail is handed to the relay for a report that's marked submitted. Nor is a notice, unless
    it's at least its chase day past the due date as it then stands.
12. No notice is queued on its award's quiet day. Reminders are never held.
13. Queued mail that ends unsent only because its time passed is listed as `missed`, and missed mail
    was never handed to the relay.
14. Mail that was only printed, or was refused before its last line, can still go while it's
    current.
15. Mail and the relay's password only leave this machine over TLS, to the relay that was named.
16. While nothing changes, the outstanding list's pages have each outstanding report exactly once.
17. Only staff can see or change anything.

## Other rules

### Awards and deadlines
- A month later keeps the day of the month, or is the last day of a month that's too short. So a
  month after September 30 is October 30.
- "After each budget period" counts from its last day. Only such a report has a budget period, so
  any other keeps its agreed date through a change to the award's start or end, or to its own term.
- Saving an award again keeps its extensions and submitted marks. Its `end` is the one before any
  extension, and correcting it changes how far the first one moves deadlines.
- Sponsors are never removed. Holidays that leave a month with no business day are refused.
- There may be 1,000 sponsors with 2,000 holidays each, and 2,000 awards. An award may have 200
  budget periods, 200 deadlines, 20 extensions, 1 to 10 investigators, and 10 lead times of up to
  366 days. A term may be up to 3,660 days or 120 months, and dates are entered in the years 1900 to
  2999.

### Extensions and agreed dates
- An extension moves each deadline whose rolled due date is on or after its effective date, even one
  that's counted from the start. It keeps the holidays that it judges by if the award is saved with
  other terms, another rolling rule or another sponsor. The due date that's shown and reminded of is
  rolled by today's holidays.
- An extension is refused with 409 unless it ends after the one before. It's then refused with 400
  unless its effective date is from the award's start through its new end. That date is only checked
  as it's recorded, so it never blocks an edit.
- Extensions apply in the order that they were recorded, even if a later one is backdated.

### Which mail goes out, and when
- A mail is one award id, report id, due date, lead time and address, whatever the address's case.
  So a changed date is announced, and so is a renamed or renumbered open report. The record is kept
  for good, so entering an award again under the same id repeats nothing. Nor does moving a due date
  back to one that was already announced.
- Lead times are calendar days before the rolled due date. Mail goes out as that day begins in the
  office's time zone, even on a weekend, separately to each person.
- The last chase day stays current until the report is submitted. So a person who's added to an
  award gets its current notices after the quiet day.
- Nothing goes to a contact on `from_day` itself, unless that's a chase day.
- Saving an award or setting an agreed date starts a quiet day even if nothing changes. Taking back
  a mark or a date that isn't there doesn't, and nor does a refused request. It lasts while the
  office's date is the one that the edit's time falls on, so an edit under a fast clock doesn't hold
  notices until that time comes. It also holds a notice that would be queued anew.
- A notice counts the days late as the try that sends it begins.
- A changed time zone holds from the next start. If the clock has been wrong, mail resumes by the
  next day at the latest. What a fast clock only queued is `missed` once the clock is put right, and
  is queued again when its day really comes.

### Sending mail
- Marking a report submitted stops its mail until just before the last line is sent. From then on,
  the mail is lost rather than repeated, even if the service dies before the relay answers.
- A relay that's down, can't be trusted or rejects the login is retried while the mail is current.
  It may take five minutes over each reply, and ten to confirm a mail, as SMTP allows.
- Mail is `refused` if the relay's reply may be about its address or its text. At most other
  refusals, such as "relay access denied", it stays `queued` and is retried within minutes.
- Mail that's `refused` before its last line may be offered twice as a day begins. A change to its
  award, its award's marks or its sponsor also queues it anew.
- Queued mail that's no longer current ends as `missed` or `dropped` at its next try. It stays that
  way, even if the report is submitted, unless it becomes current again and is queued anew.
- `printed` or `refused` mail that's queued anew is like any other. So it may end `missed` or
  `dropped`, and a trial that starts before the relay has taken it prints it.
- A trial that's killed may list mail as `printed` that it was just about to print.

### Settings and lists
- The message for `SMTP_LOGIN` with `SMTP_TLS=false` names both, and doesn't show the password. That
  pair stops the service whatever `SMTP` is, and so does a wrong `SSL_CERT_FILE`.
- On the outstanding list, `last_sent` counts mail to anyone, contacts included, and only what's
  `sent`. `investigator` never matches a contact. A `from` that can't be read gives the first page.
