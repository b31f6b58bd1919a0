# Reviews

## 2027-01-07, at 4460a86
**No bug was found.**

### What was tried
All of it was on the built program, with a relay on a real socket.
- 24,000 random steps on 300 awards, six at a time, against a model written for this review: edits,
  holidays, extensions, withdrawals, agreed dates and marks. Every page agreed, and after a restart
  so did the CSV and the outstanding list's pages.
- A real midnight in Asia/Tehran, with restarts on either side: a quiet day, a contact, a lead time
  of 0, a submitted report and a date that was taken back. Each mail went once, as the day began.
- 600 reminders through 20 kills and SIGTERMs. The relay got each once. Reports were also marked,
  moved and removed while their mail was being sent.
- Thirteen kinds of refusal from the relay, for some addresses among good ones.
- Line breaks, control characters, formulas and 400 bytes in names and titles. Odd addresses, ids,
  dates and queries, a stranger, one extension from 16 callers at once, and README.md's commands.
- A second copy on the same data, data reached through a link, and each data file cut or removed.
- 2,000 awards, each with 200 deadlines and 20 extensions. The outstanding list and the CSV took
  about 1 s with ordinary holidays, and up to 4.2 s with 2,000. With 600,000 reminders queued, the
  lists took under 0.1 s.

### For the owner to decide
Each of these was seen and could hurt someone, but breaks no rule. The worst is first. Unless it
says otherwise, the award runs from 2026-04-01 to 2027-03-31 and rolls by following, with a final
report due 1 day after the end.

1. **Correcting an extension moves a date that was agreed under it.** Record an extension to
   2027-09-30, effective 03-01, and agree 2027-10-15 for the final report. To correct the effective
   date to 03-02, withdraw the extension and record it again. The report is now due 2028-04-17, six
   months after the day that the sponsor expects it, and reminders follow that. The only sign is
   that `due` and `agreed` differ. Should a corrected extension leave such a date alone?
2. **Any later extension moves an agreed date, even a submitted report's.** Agree 2027-05-14, mark
   the report submitted, and record an extension to 2027-09-30, effective 03-02. It's due
   2027-11-15. So the result depends on the order in which staff enter two letters. The spec says
   that an extension moves every later deadline, but the ticket says that the agreed date is the
   report's deadline. Which should win?
3. **An agreed date on a weekend is rolled past what was agreed.** Saturday 2027-05-15 is due on
   Monday 05-17, so reminders name a later day than the sponsor did. Should it roll back?
4. **An extension delays the report on a budget period that's already over.** An award from
   2026-07-01 to 2028-06-30 has an annual report due 30 days after each period. An extension to
   2029-06-30, effective 2027-07-15, moves `annual.1` from 2027-07-30 to 2028-07-31, 13 months after
   its period ended. That's the spec's rule. Is it the sponsors'?
5. **Some faults in the relay's setup end reminders for good.** "550 relay not permitted", "553
   sorry, that domain isn't in my list of allowed rcpthosts" and "550 Sender verify failed" each make
   a reminder `refused`, though the address is good. Mending the relay and saving the award again
   doesn't send it. "554 5.7.1 Relay access denied" is retried. Should staff be able to resend?
6. **A mail that the relay turns down after its last line is `unconfirmed`, and lost.** That was so
   for "451 4.7.1 Greylisted" and "554 5.7.1 spam". Not repeating it is the owner's rule, but a relay
   that greylists at that point would lose reminders routinely. Does the campus relay?
7. **One address can slow everyone's mail to seven a minute.** The relay answered one outside address
   with "530 5.7.0 Authentication required", and took the others. Thirty good reminders then took 5
   minutes, against under a second with the other refusals. With 30 such addresses, they took 14.
   All of them arrived. Does the campus relay answer that way?
8. **Restoring a backup repeats mail.** Copy the data while a reminder is queued, let it be sent, and
   start on the copy. The relay gets it again. A data file that's cut short after a kill also
   repeats mail and loses the later awards, with one line in the log. After SIGTERM, such a file is
   refused. Should mail be held after a restore?
9. **An agreed date survives a change that leaves it before the award's start.** Agree 2027-03-15,
   and save the award as running from 2027-04-01 to 2028-03-31. The final report is still due
   2027-03-15. The ticket asks for that, but it would surprise anyone who reuses an id for a renewal.

## 2027-01-07, second review, at 0c79507
**One small bug was found, in a setting.** No due date was wrong, and no mail was repeated.

### Bug: a wrong `SSL_CERT_FILE` doesn't stop the service
- **Input.** Start with `SSL_CERT_FILE=nope.pem`, which doesn't exist, and a relay whose certificate
  is from a campus authority. A file with no certificate in it, such as a key, does the same.
- **Right answer.** It should exit with an error and leave its data alone. README.md lists this
  setting, and NOTES.md says that "a wrong setting stops the service before it opens its data".
- **What it did.** It started with no warning about the file, and `/healthz` said `ok`. It upgraded
  data from d692b34, which that release then refused to open. A reminder stayed `queued`. The log
  only said so once there was mail to send, and blamed the relay ("the peer's certificate isn't
  trusted"). It named neither the setting nor the file. The reminder went once the path was mended.

### What was tried
This looked where the first review didn't. All but the last item ran on the built program.
- TLS: port 465, TLS 1.2, RSA keys, an intermediate authority, AUTH LOGIN and an odd password all
  worked. Expired, self-signed, forged and wrong-host certificates, a refused STARTTLS and a reply
  slipped in before the handshake got neither the password nor the mail.
- Upgrades from builds of 793ee14, d692b34, b90c151 and 6dd0c78. Each had 400 random awards with
  extensions, marks and queued mail, and the new build was killed 15 times as it started. The pages
  and the CSV were the same, every award could be saved again, and no mail was repeated.
- Writes that fail midway through a batch, a relay that allows one connection, one that stalls on one
  address, and SIGTERM while the relay takes 40 s to confirm.
- 2,020 awards from eight callers, of which 2,000 were taken. A holiday was then added and removed
  50 times while their 6,000 reminders went out. Each went once.
- Wrong settings, misspelled and repeated fields, the years 1900 and 2999, a reused
  `Idempotency-Key`, and award numbers that a spreadsheet would change.
- In simulation: daylight saving, even at midnight, a full disk as the day begins, and a clock
  that's years fast or slow while mail is waiting.

### For the owner to decide
As before, each was seen and breaks no rule, the worst is first, and the award is the same. Points
3, 5 and 6 were seen in simulation.

1. **A submitted mark passes to a renewal's final report.** Mark the final report submitted, and save
   the award as running from 2027-04-01 to 2027-12-31. Its new final report, due 2028-01-03, shows as
   submitted and isn't on the outstanding list, so nobody would be reminded. Should that edit be
   refused, as it is for a budget period's report?
2. **A trial with `SMTP=log` uses up real reminders.** That's the setting in README.md's command. The
   reminder is listed as `sent`, with a `last_sent`, though it was only printed. Started again with
   the real relay, the service never mails it. Should printed mail count as sent?
3. **Two minutes of a fast clock accuse people, and use up the last notice.** Give the award
   `chase_days` [1, 7, 14] and a contact from day 7, and set the clock a year fast on 03-01. The
   contact is told that the report is 335 days late. The real day-14 notice never goes, and
   `last_sent` stays in 2028. Should mail be held after such a jump?
4. **An extension that's effective just after the final report was due leaves it behind for good.**
   Extend to 2027-09-30, effective 04-02, and then to 2028-03-31. The final report stays due
   2027-04-01, a year before the award ends, with no warning. That's the spec's rule. Should staff be
   told to set an agreed date?
5. **A late holiday can make a report overdue at once.** Roll by preceding, with a chase day of 1. On
   04-01, the due date, add that day as a holiday, as for a snow closure. Within a minute Ada is told
   that she's 1 day late, having been reminded of 04-01 the day before. Should a holiday roll a date
   into the past?
6. **Reminders that are lost to an outage aren't listed.** With `lead_days` [7, 1], stop the service
   before 03-25 and start it on 04-02. Nothing is sent, and nothing is `missed`. The only sign is an
   overdue row with no `last_sent`. Should they be listed as missed?
7. **Splitting an earlier budget period erases a later one's agreed date.** An award from 2026-07-01
   to 2028-06-30 has an annual report due 30 days after each period. Agree 2028-07-10 for `annual.2`,
   and add a period end of 2026-12-31. That same period's report is now `annual.3`, due 2028-07-31,
   with no warning. Should the date follow its period?
