// The times in dumps and logs, which are in UTC.
import time

// Seconds since 1970, up to the end of the year 9999.
pub const last_instant = 253_402_300_799
pub type Instant = Int where 0 <= it <= last_instant

pub fn parse_instant(text: Str) -> Instant? {
  if text.parse_digits(10) is some(seconds) { return Instant.of(seconds) }
  (day, some(clock)) = text.cut('T') else return none
  Instant.of((try time.Date.parse(day)).at(try time.TimeOfDay.parse(clock)).seconds())
}
