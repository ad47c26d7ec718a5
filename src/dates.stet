// Today's date, and which dates are in the future.
import time { Date }

// It's in UTC.
pub fn today() -> Date { time.date(Clock.now()) }

// Tomorrow doesn't count as the future, since it may be the reviewer's local today.
pub fn is_in_future(date: Date, utc_today: Date) -> Bool {
  date.day_number() - utc_today.day_number() > 1
}
