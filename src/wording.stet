// What each reminder and notice says.
import time { Date }
import zone
import ./state { Award, Person, Reminder }

pub fn subject_and_text(
  award: Award,
  reminder: Reminder,
  person: Person,
  today: Date,
) -> (Text, Text) {
  (subject, text) = if reminder.is_notice() {
    notice_words(award, reminder, today)
  } else {
    reminder_words(award, reminder)
  }

  (subject, "Dear {person.name},\n\n{text}")
}

fn in_full(date: Date) -> Text { zone.format("%A, %B %-d, %Y", date.start_of_day()) }

// Returns a reminder's subject, and its text after the greeting.
fn reminder_words(award: Award, reminder: Reminder) -> (Text, Text) {
  text = """
    A report on your award is due on {in_full(reminder.due)}.

    Award: {award.title} ({reminder.award})
    Report: {reminder.report}

    If you've already submitted it, please tell the research office.
    """
  ("Award {reminder.award}: report {reminder.report} is due {reminder.due}", text)
}

// The same for a notice.
fn notice_words(award: Award, notice: Reminder, today: Date) -> (Text, Text) {
  days_late = time.days_between(notice.due, today)
  whose = if award.has_investigator(notice.to) {
    "your award"
  } else {
    "an award that lists you as a contact"
  }

  text = """
    A report on {whose} is {days_late.with_noun("day")} late.

    Award: {award.title} ({notice.award})
    Report: {notice.report}
    Due: {in_full(notice.due)} ({notice.due})
    Investigators: {award.investigators.map(person => copy person.name).join("; ")}

    If it has already been submitted, please tell the research office.
    """
  ("Award {notice.award}: report {notice.report} is overdue (due {notice.due})", text)
}
