// The office's time zone, which main reads from TIME_ZONE, decides when each day begins.
import settings
import time
import zone

// Returns the date at the research office.
pub fn office_date(now: Moment) -> time.Date { settings.Given<zone.Zone>.get().to_local(now).date }
