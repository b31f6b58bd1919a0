# Notes

## Open questions
Each has the answer that the program uses until the owner gives another.

1. **What does "moves every later deadline by the same rule" mean?** An extension gives a new end
   date. For each later deadline, the date that it's counted from moves by as many days as the end
   did, and its term and the award's rolling rule then apply as before. So "3 months after the end"
   is 3 months after the new end. This includes reports counted from the start, or from a budget
   period that's already over, which a real sponsor might leave alone.
2. **Which deadlines are "later"?** Those whose rolled due date is on or after the effective date.
3. **"Exactly once" or "at most once"?** SPEC.md says both, and SMTP can't always give the first.
   Where they conflict, a reminder is lost and not repeated: once the relay may have the whole mail,
   it's never offered again, even if the relay answers "try later" or the service dies before the
   answer. Staff can see which reminders those were.
4. **Is a reminder about a changed due date a new reminder?** Yes. A reminder is one report, due
   date, lead time and address, so investigators hear about the new date.
5. **What is a month after September 30?** October 30, and not the 31st. The day of the month is
   kept, or is the last day of a month that's too short. That's the earlier of the two readings.

## What must always hold
1. No report is due on a weekend, or on one of its sponsor's holidays.
2. Under modified following, a due date stays in the month of its unrolled date.
3. An extension never changes a deadline that falls before its effective date.
4. An extension moves every other deadline by the same rule, and never makes one earlier.
5. Nobody gets the same reminder twice, even if the service restarts midway through a batch.
6. Nobody is reminded of a report that's already marked submitted.
7. Only staff can see or change anything.
