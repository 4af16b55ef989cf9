// Writes a moment as a zone's clocks show it, in any year that a window can reach.
import time
import zone { OffsetSeconds, Zone }
import ./stamps

// The calendar repeats itself after this long, down to its weekdays.
const four_centuries = 146_097 * 24h

// Writes what the zone's clocks show at `moment`. If they show that twice, the offset says which
// time it is. Otherwise a window could seem to end before it starts.
pub fn format_time(moment: Moment, zone: Zone) -> Text {
  if zone.name() == "UTC" { return format_utc(moment) }  // This only saves time.

  covered = within_zone_rules(moment)
  offset = zone.offset_at(covered).seconds
  shown = format_utc(moment + Duration.from_seconds(offset))
  is_repeated = zone.to_moment(zone.to_local(covered)) is :ambiguous(_, _)
  if is_repeated { "{shown} {format_offset(offset)}" } else { shown }
}

fn format_offset(offset: OffsetSeconds) -> Text {
  sign = if offset < 0 { "-" } else { "+" }
  size = offset.abs()
  seconds = if size % 60 == 0 { "" } else { ":{(size % 60).zero_pad(2)}" }
  "{sign}{(size / 3600).zero_pad(2)}:{(size / 60 % 60).zero_pad(2)}{seconds}"
}

// A Zone's clocks stop changing after 9999, and a window can end much later. So a late moment is
// moved back to the same place in an earlier calendar, where the zone's last rules give its offset.
fn within_zone_rules(moment: Moment) -> Moment {
  excess = moment - (stamps.start_of_year_10000 - four_centuries)
  if excess <= 0s { return moment }
  moment - four_centuries * excess.micros().ceil_div(four_centuries.micros())
}

// A window can reach past the years 0 to 9999, which std would clamp it to. So this formats the
// same day in the four centuries from 1970, and then corrects the year.
fn format_utc(moment: Moment) -> Text {
  cycles = moment.micros().floor_div(four_centuries.micros())
  shifted = moment - four_centuries * cycles
  date = time.date(shifted)
  clock = time.time_of_day(shifted)
  year = date.year + 400 * cycles
  year_width = if year < 0 { 5 } else { 4 }  // The sign counts.
  micros = moment.micros().floor_mod(1_000_000)
  seconds = "{clock.second.zero_pad(2)}.{micros.zero_pad(6)}".without_trailing_zeros()
  "{year.zero_pad(year_width)}-{date.month.zero_pad(2)}-{date.day.zero_pad(2)} "
    + "{clock.hour.zero_pad(2)}:{clock.minute.zero_pad(2)}:{seconds}"
}
