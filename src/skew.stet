// How wrong a clock is known to have been.
import ./stamps

pub data Skew { direction: Direction, length: SkewLength }
pub type Direction = fast | slow

// A longer correction would move every stamp outside the years 0 to 9999.
pub type SkewLength = Duration where 0s <= it <= stamps.ten_thousand_years

pub fn Skew.ahead_by(self) -> Duration {
  if @direction is :fast { @length } else { -@length }
}
