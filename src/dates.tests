// Helpers for writing dates in tests.
import time { Date }

pub fn on(text: Str) -> Date { Date.parse(text) else panic("{text} isn't a date") }

pub fn after(date: Date, days: Int) -> Date { date.plus_days(days) else panic("it's in range") }
