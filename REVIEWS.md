# Reviews

## 2027-01-07, at 4460a86
**No bug was found.**

### What was tried
All of it was on the built program, with a relay on a real socket.
- 24,000 random steps on 300 awards, six at a time, against a model written for this review: edits,
  holidays, extensions, withdrawals, agreed dates and marks. Every page agreed, and after a restart
  so did the CSV and the outstanding list's pages.
- A real midnight in Asia/Tehran, with restarts on either side: a quiet day, a contact, a lead time
  of 0, a submitted report and a date that was taken back. Each mail went once, as the day began.
- 600 reminders through 20 kills and SIGTERMs. The relay got each once. Reports were also marked,
  moved and removed while their mail was being sent.
- Thirteen kinds of refusal from the relay, for some addresses among good ones.
- Line breaks, control characters, formulas and 400 bytes in names and titles. Odd addresses, ids,
  dates and queries, a stranger, one extension from 16 callers at once, and README.md's commands.
- A second copy on the same data, data reached through a link, and each data file cut or removed.
- 2,000 awards, each with 200 deadlines and 20 extensions. The outstanding list and the CSV took
  about 1 s with ordinary holidays, and up to 4.2 s with 2,000. With 600,000 reminders queued, the
  lists took under 0.1 s.

### For the owner to decide
Each of these was seen and could hurt someone, but breaks no rule. The worst is first. Unless it
says otherwise, the award runs from 2026-04-01 to 2027-03-31 and rolls by following, with a final
report due 1 day after the end.

1. **Correcting an extension moves a date that was agreed under it.** Record an extension to
   2027-09-30, effective 03-01, and agree 2027-10-15 for the final report. To correct the effective
   date to 03-02, withdraw the extension and record it again. The report is now due 2028-04-17, six
   months after the day that the sponsor expects it, and reminders follow that. The only sign is
   that `due` and `agreed` differ. Should a corrected extension leave such a date alone?
2. **Any later extension moves an agreed date, even a submitted report's.** Agree 2027-05-14, mark
   the report submitted, and record an extension to 2027-09-30, effective 03-02. It's due
   2027-11-15. So the result depends on the order in which staff enter two letters. The spec says
   that an extension moves every later deadline, but the ticket says that the agreed date is the
   report's deadline. Which should win?
3. **An agreed date on a weekend is rolled past what was agreed.** Saturday 2027-05-15 is due on
   Monday 05-17, so reminders name a later day than the sponsor did. Should it roll back?
4. **An extension delays the report on a budget period that's already over.** An award from
   2026-07-01 to 2028-06-30 has an annual report due 30 days after each period. An extension to
   2029-06-30, effective 2027-07-15, moves `annual.1` from 2027-07-30 to 2028-07-31, 13 months after
   its period ended. That's the spec's rule. Is it the sponsors'?
5. **Some faults in the relay's setup end reminders for good.** "550 relay not permitted", "553
   sorry, that domain isn't in my list of allowed rcpthosts" and "550 Sender verify failed" each make
   a reminder `refused`, though the address is good. Mending the relay and saving the award again
   doesn't send it. "554 5.7.1 Relay access denied" is retried. Should staff be able to resend?
6. **A mail that the relay turns down after its last line is `unconfirmed`, and lost.** That was so
   for "451 4.7.1 Greylisted" and "554 5.7.1 spam". Not repeating it is the owner's rule, but a relay
   that greylists at that point would lose reminders routinely. Does the campus relay?
7. **One address can slow everyone's mail to seven a minute.** The relay answered one outside address
   with "530 5.7.0 Authentication required", and took the others. Thirty good reminders then took 5
   minutes, against under a second with the other refusals. With 30 such addresses, they took 14.
   All of them arrived. Does the campus relay answer that way?
8. **Restoring a backup repeats mail.** Copy the data while a reminder is queued, let it be sent, and
   start on the copy. The relay gets it again. A data file that's cut short after a kill also
   repeats mail and loses the later awards, with one line in the log. After SIGTERM, such a file is
   refused. Should mail be held after a restore?
9. **An agreed date survives a change that leaves it before the award's start.** Agree 2027-03-15,
   and save the award as running from 2027-04-01 to 2028-03-31. The final report is still due
   2027-03-15. The ticket asks for that, but it would surprise anyone who reuses an id for a renewal.
