// Writes a timeline or a survey as text.
import printf
import time
import zone { Zone }
import ./alert { Alert }
import ./hops { Tolerance }
import ./skew { Skew }
import ./stamps { Stamp }
import ./survey
import ./timeline
import ./window { Conflict, Window }
import ./zones { format_time }

// Passes the report to `add` a piece at a time.
pub fn write<E>(alerts: [Alert], tolerance: Tolerance, zone: Zone, add: fn([u8]) fails E) {
  zone_name = zone.name() else panic("tzdata names its zones")
  built = timeline.build(alerts, tolerance)
  add("Timeline: {built.placed.size.with_noun("alert", "alerts")}")
  add(" (times in {zone_name}, tolerance {time.format_duration(tolerance)})\n")
  for entry in built.placed {
    alert = alerts[entry.index]
    add("\n{format_window(entry.window, zone)}  {title(entry.index, alert)}\n")
    add(evidence(alert, tolerance, zone))
  }

  if built.conflicting.is_empty() { return }
  add(
    "\nConflicting: {built.conflicting.size.with_noun("alert", "alerts")} (not on the timeline)\n"
  )
  for entry in built.conflicting {
    alert = alerts[entry.index]
    add("\n{title(entry.index, alert)}\n")
    add(evidence(alert, tolerance, zone))
    add(row("conflict", format_conflict(entry.conflict, zone)))
  }
}

pub fn write_survey<E>(alerts: [Alert], tolerance: Tolerance, add: fn([u8]) fails E) {
  links = survey.links(alerts)
  add("Survey: {links.size.with_noun("link")} (tolerance {time.format_duration(tolerance)})\n")
  for link in links {
    add("{host_name(link.from)} -> {host_name(link.to)}  {link.steps.with_noun("step")}")
    add("  {time.format_duration(link.least_gap)} to {time.format_duration(link.greatest_gap)}")
    add(if link.is_suspect(tolerance) { "  suspect\n" } else { "\n" })
  }
}

fn title(index: Size, alert: Alert) -> Text {
  "#{index + 1}  {printable(alert.subject, "(no subject)")}"
}

// Lists the alert's Date and then its hops, in the order that it traveled.
fn evidence(alert: Alert, tolerance: Tolerance, zone: Zone) -> Text {
  var dated = if alert.date is some(date) { format_time(date, zone) } else { "(no readable Date)" }
  if not alert.sender.is_blank() { dated.add("  {host_name(alert.sender)}") }
  if alert.date is some(date) { dated.add(correction_note(date, alert.date_skew, zone)) }
  var rows = row("dated", dated)
  for at, hop in alert.route {
    details = "{format_time(hop.stamp, zone)}  {host_name(hop.host)}"
      + correction_note(hop.stamp, hop.skew, zone)
    if hops.is_discarded(alert.route, at, tolerance) {
      gap = time.format_duration(alert.route[at - 1].stamp - hop.stamp)
      rows.add(row("discarded", "{details}  ({gap} before the previous hop)"))
    } else {
      rows.add(row("trusted", details))
    }
  }

  for field in alert.unstamped {
    rows.add(row("ignored", "(no readable stamp)  {host_name(field.host)}"))
  }

  rows
}

// Says what the clock read, if `stamp` is a corrected time.
fn correction_note(stamp: Stamp, corrected_for: Skew?, zone: Zone) -> Text {
  skew = corrected_for else return ""
  "  (read {format_time(stamp + skew.ahead_by(), zone)}, "
    + "{time.format_duration(skew.length)} {skew.direction.name})"
}

fn row(label: Str, details: Str) -> Text { "    {label.pad_end(9)}  {details}\n" }

fn host_name(host: Str) -> Text { printable(host, "(unnamed relay)") }

// A sender chooses this text, so it mustn't be able to forge a line or control the terminal.
fn printable(text: Str, if_blank: Str) -> Text {
  if text.is_blank() { return if_blank }
  printf.replace_control_chars(text.replace("\t", " "))
}

fn format_window(window: Window, zone: Zone) -> Text {
  start = if window.start is some(moment) { format_time(moment, zone) } else { "(unknown)" }
  end = if window.end is some(moment) { format_time(moment, zone) } else { "(unknown)" }
  "{start.pad_end(19)} to {end.pad_end(19)}"
}

fn format_conflict(conflict: Conflict, zone: Zone) -> Text {
  "the trail goes back from {format_time(conflict.first, zone)} "
    + "to {format_time(conflict.second, zone)}, by more than twice the tolerance"
}
