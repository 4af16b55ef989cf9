// Writes a timeline or a survey as text.
import printf
import time
import ./alert { Alert }
import ./hops { Skew, Stamp, Tolerance }
import ./survey
import ./timeline
import ./window { Conflict, Window }

// Passes the report to `add` a piece at a time.
pub fn write<E>(alerts: [Alert], tolerance: Tolerance, add: fn([u8]) fails E) {
  built = timeline.build(alerts, tolerance)
  add("Timeline: {built.placed.size.with_noun("alert", "alerts")}")
  add(" (times in UTC, tolerance {time.format_duration(tolerance)})\n")
  for entry in built.placed {
    alert = alerts[entry.index]
    add("\n{format_window(entry.window)}  {title(entry.index, alert)}\n")
    add(evidence(alert, tolerance))
  }

  if built.conflicting.is_empty() { return }
  add(
    "\nConflicting: {built.conflicting.size.with_noun("alert", "alerts")} (not on the timeline)\n"
  )
  for entry in built.conflicting {
    alert = alerts[entry.index]
    add("\n{title(entry.index, alert)}\n")
    add(evidence(alert, tolerance))
    add(row("conflict", format_conflict(entry.conflict)))
  }
}

pub fn write_survey<E>(alerts: [Alert], tolerance: Tolerance, add: fn([u8]) fails E) {
  links = survey.links(alerts)
  add("Survey: {links.size.with_noun("link")} (tolerance {time.format_duration(tolerance)})\n")
  for link in links {
    add("{host_name(link.from)} -> {host_name(link.to)}  {link.steps.with_noun("step")}")
    add("  {time.format_duration(link.least_gap)} to {time.format_duration(link.greatest_gap)}")
    add(if link.is_suspect(tolerance) { "  suspect\n" } else { "\n" })
  }
}

fn title(index: Size, alert: Alert) -> Text {
  "#{index + 1}  {printable(alert.subject, "(no subject)")}"
}

// Lists the alert's Date and then its hops, in the order that it traveled.
fn evidence(alert: Alert, tolerance: Tolerance) -> Text {
  var dated = if alert.date is some(date) { format_time(date) } else { "(no readable Date)" }
  if not alert.sender.is_blank() { dated.add("  {host_name(alert.sender)}") }
  if alert.date is some(date) { dated.add(correction_note(date, alert.date_skew)) }
  var rows = row("dated", dated)
  for at, hop in alert.route {
    details =
      "{format_time(hop.stamp)}  {host_name(hop.host)}{correction_note(hop.stamp, hop.skew)}"
    if hops.is_discarded(alert.route, at, tolerance) {
      gap = time.format_duration(alert.route[at - 1].stamp - hop.stamp)
      rows.add(row("discarded", "{details}  ({gap} before the previous hop)"))
    } else {
      rows.add(row("trusted", details))
    }
  }

  for field in alert.unstamped {
    rows.add(row("ignored", "(no readable stamp)  {host_name(field.host)}"))
  }

  rows
}

// Says what the clock read, if `stamp` is a corrected time.
fn correction_note(stamp: Stamp, corrected_for: Skew?) -> Text {
  skew = corrected_for else return ""
  "  (read {format_time(stamp + skew.ahead_by())}, "
    + "{time.format_duration(skew.length)} {skew.direction.name})"
}

fn row(label: Str, details: Str) -> Text { "    {label.pad_end(9)}  {details}\n" }

fn host_name(host: Str) -> Text { printable(host, "(unnamed relay)") }

// A sender chooses this text, so it mustn't be able to forge a line or control the terminal.
fn printable(text: Str, if_blank: Str) -> Text {
  if text.is_blank() { return if_blank }
  printf.replace_control_chars(text.replace("\t", " "))
}

fn format_window(window: Window) -> Text {
  start = if window.start is some(moment) { format_time(moment) } else { "(unknown)" }
  end = if window.end is some(moment) { format_time(moment) } else { "(unknown)" }
  "{start.pad_end(19)} to {end.pad_end(19)}"
}

fn format_conflict(conflict: Conflict) -> Text {
  "the trail goes back from {format_time(conflict.first)} to {format_time(conflict.second)}, "
    + "by more than twice the tolerance"
}

// The calendar repeats itself after this long.
const four_centuries = 146_097 * 24h

// A window can reach past the years 0 to 9999, which std would clamp it to. So this formats the
// same day in the four centuries from 1970, and then corrects the year.
fn format_time(moment: Moment) -> Text {
  cycles = moment.micros().floor_div(four_centuries.micros())
  shifted = moment - four_centuries * cycles
  date = time.date(shifted)
  clock = time.time_of_day(shifted)
  year = date.year + 400 * cycles
  year_width = if year < 0 { 5 } else { 4 }  // The sign counts.
  micros = moment.micros().floor_mod(1_000_000)
  seconds = "{clock.second.zero_pad(2)}.{micros.zero_pad(6)}".without_trailing_zeros()
  "{year.zero_pad(year_width)}-{date.month.zero_pad(2)}-{date.day.zero_pad(2)} "
    + "{clock.hour.zero_pad(2)}:{clock.minute.zero_pad(2)}:{seconds}"
}
