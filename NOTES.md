# Notes

## Open questions
None.

## What must always hold
1. No report is due on a weekend, or on one of its sponsor's holidays.
2. Under modified following, a due date stays in the month of its unrolled date.
3. An extension never changes a deadline that falls before its effective date, by the sponsor's
   holidays as they stood when it was recorded.
4. An extension moves every other deadline by the same rule, and never makes one earlier.
5. Nobody gets the same reminder twice, even if the service restarts midway through a batch.
6. Nobody is reminded of a report that's already marked submitted.
7. Only staff can see or change anything.
8. Every report that an award's terms ask for has one deadline.
9. Each investigator has a reminder queued for each open report, as its lead times come.
10. Mail and the relay's password only leave this machine over TLS, to the relay that was named.
11. A submitted mark never passes to another budget period's report, or to one whose term counts
    from another day.
12. Changing a sponsor's holidays never changes a deadline's unrolled date.
13. A queued reminder that ends unsent only because its time passed is listed as `missed`, and a
    missed one was never handed to the relay.
14. A notice is only handed to the relay while its report is unsubmitted, and at least its chase day
    past the due date as it then stands.
15. Nobody gets the same notice twice.
16. No notice is queued for the rest of the day on which staff save its award, record or withdraw
    one of its extensions, set an agreed date, or take back one of its marks or agreed dates.
    Reminders are never held.
17. While nothing changes, the outstanding list's pages have each outstanding report exactly once.
18. Setting or taking back one report's agreed date changes no other report's dates.
19. Once an agreed date is taken back, the report is due when it would have been had none been set.
20. A submitted report's agreed date can't be set or taken back.
21. An agreed date never outlasts its report, or passes to another budget period's.
22. Correcting an extension never moves a date that was agreed under it.
23. Mail that was only printed, or was refused before its last line, can still go while it's
    current.

## Other rules
- A month later keeps the day of the month, or is the last day of a month that's too short. So a
  month after September 30 is October 30.
- An extension moves each deadline whose rolled due date is on or after its effective date. That
  includes reports counted from the start, or from a budget period that's already over.
- An extension judges that by the holidays that it was recorded under, even if the award is saved
  again with other terms, another rolling rule or another sponsor. The due date that's shown and
  reminded of is rolled by today's holidays.
- An extension that's withdrawn and recorded again takes the holidays of that moment. One that an
  earlier release stored takes its sponsor's holidays at the upgrade, which changes no date.
- The date that a moved deadline is counted from moves by as many days as the award's end did, and
  its term and the award's rolling rule then apply as before. So "3 months after the end" is 3 months
  after the new end.
- "After each budget period" counts from its last day. An extension adds no budget period.
- Extensions apply in the order that they were recorded, even if a later one is backdated. Each
  has to end after the one before, so recording one twice is refused.
- An extension is refused with 400 unless its effective date is from the award's start through its
  new end. That's checked last, and only as it's recorded, so a stored one never blocks an edit.
- An agreed date is its report's unrolled date, so rules 1 and 2 hold for it. It's rolled by the
  award's rule and today's holidays, and `due` may differ from `agreed`.
- Rules 3 and 4 hold for an agreed deadline too. An extension that's recorded after the date was set
  judges it by its rolled date, and moves it by as many days as the award's end. `agreed` still
  shows what was entered.
- An agreed date already allows for the extensions that were recorded before it was set. They don't
  move it, and can't be withdrawn until it's taken back.
- Setting the same date again counts as setting it anew, so it undoes any extension's move of it.
- Only a report that's due after each period has a budget period. Any other keeps its agreed date
  through a change to the award's start or end, or to its own term.
- Saving an award again keeps its extensions and submitted marks. Its `end` is the one before any
  extension, and correcting it changes how far the first one moves deadlines. A mark belongs to a
  report's id.
- An edit or a removal that would lose a submitted report is refused. So is an edit that would
  renumber its budget period or change the day that its term counts from before any extension, until
  the mark is taken back. That holds even if the report has an agreed date.
- Sponsors are never removed.
- Holidays that leave a month with no business day are refused.
- A reminder is one report, due date, lead time and address, so investigators hear about a changed
  date. A report is known by its id, so renaming or renumbering an open one also sends its current
  reminder anew.
- Lead times are calendar days before the rolled due date. A reminder goes out as that day begins in
  the office's time zone, even on a weekend, in a separate mail to each investigator.
- If several lead times have passed, as for an award entered late or after an outage, only the
  latest is sent. No reminder is sent after the due date. Until then, a relay that's down is
  retried.
- The relay may take five minutes over each reply, and ten to confirm a mail, as SMTP allows.
- A relay that can't be trusted, or that rejects the login, is retried like one that's down.
- A wrong setting stops the service before it opens its data. `SMTP_LOGIN` with `SMTP_TLS=false` is
  one, whatever `SMTP` is. Its message names both, and doesn't show the password. So is an
  `SSL_CERT_FILE` with no certificate that can be read, even if the relay needs no TLS.
- A changed time zone holds from the next start. If the clock has been wrong, reminders resume by
  the next day at the latest. One that a fast clock sent early isn't sent again.
- A reminder counts as handed over just before its last line is sent. Marking the report submitted
  stops it up to that moment.
- A reminder is `refused` if the relay's reply may be about its address or its text. At most other
  refusals, such as "relay access denied", it stays `queued` and is retried within minutes.
- One that's `refused` before its last line may be offered twice as a day begins. A change to its
  award, its award's marks or its sponsor also queues it anew.
- A trial that's killed may list a reminder as `printed` that it was just about to print.
- A `printed` or `refused` reminder that's queued anew is like any other queued one. So it may end
  `missed` or `dropped`, and a trial that starts before the relay has taken it prints it.
- A queued reminder that's no longer current ends at its next try. It's `missed` if its award then
  still has that report, unsubmitted and with that due date, and that address and lead time. Any
  other is `dropped`. It stays that way, even if the report is submitted, unless it becomes current
  again and is queued anew. A lead time for which nothing was queued isn't listed.
- A reminder that a fast clock queued early is `missed` once the clock is put right, although its
  time hasn't passed. It's queued again when its day really comes.
- A reminder is lost rather than repeated. Once the relay may have the whole mail, it's never offered
  again, even if the relay answers "try later" or the service dies before the answer.
- The record of reminders is kept for good, so entering an award again under the same id repeats
  none. Nor does moving a due date back to one that was already announced. An address's case is
  ignored.
- A notice is one report, due date, chase day and address. It follows the rules above for reminders
  on retries, statuses, restarts and wrong clocks, with its chase day in place of a lead time.
- Only the latest chase day to have come is current, and the last stays current until the report is
  submitted. So a person who's added to an award gets its current notices after the quiet day.
- A contact gets the notices whose chase day is `from_day` or later, so nothing goes out on
  `from_day` itself unless it's a chase day. A queued one is `dropped` if its contact is removed, or
  `from_day` is moved past its chase day.
- A notice counts the days late as the try that sends it begins.
- Saving an award or setting an agreed date starts a quiet day even if nothing changes. Taking back
  a mark or a date that isn't there doesn't, and nor does marking a report, changing holidays or a
  refused request.
- A quiet day lasts while the office's date is the one that the edit's time falls on. So an edit
  under a fast clock doesn't hold notices until that time comes.
- Notices that are already queued go on through a quiet day. One that was dropped, missed, printed
  or refused isn't queued again until it's over.
- On the outstanding list, `last_sent` counts mail to anyone, contacts included, and only what's
  `sent`. `investigator` never matches a contact. A `from` that can't be read gives the first page.
- Limits: 1,000 sponsors with 2,000 holidays each, and 2,000 awards. An award may have 200 budget
  periods, 200 deadlines, 20 extensions, 10 investigators, 5 contacts, and 10 lead times and 10
  chase days of up to 366 days. A term may be up to 3,660 days or 120 months, and dates are entered
  in the years 1900 to 2999.
