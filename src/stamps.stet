// A stamp is a time that a clock wrote in a message, in a Date or a Received field.
import time
import zone

// Mail dates have four-digit years.
pub const start_of_year_0 = Moment.from_ms(time.min_millis)
pub const start_of_year_10000 = Moment.from_ms(time.max_millis + 1)
pub type Stamp = Moment where start_of_year_0 <= it < start_of_year_10000

// No two stamps are further apart than this, and a Moment has room for a stamp plus or minus it.
pub const ten_thousand_years = 3_652_425 * 24h

// A time with no known zone could be off by many hours, so it isn't guessed at.
pub fn parse(value: [u8]) -> Stamp? {
  parsed = try zone.parse_email_date(value.utf8_lossy())
  Stamp.of(try parsed.moment())
}
