// Turns what wrong clocks read into what they should have read.
import ./alert { Alert, Unstamped }
import ./clocks { Clocks }
import ./hops { Hop, Tolerance }
import ./skew { Skew }
import ./stamps { Stamp }
import ./window

// `as_read` hasn't been corrected yet.
pub fn corrected(take as_read: Alert, clocks: Clocks) -> Alert {
  claim result.subject == (old as_read).subject and result.sender == (old as_read).sender
  claim result.date == right_date(old as_read, clocks)
  claim result.route == (old as_read).route.filter_map(hop => right_hop(hop, clocks))

  // No relay is lost.
  claim result.route.size + result.unstamped.size
    == (old as_read).route.size + (old as_read).unstamped.size

  var date = as_read.date, date_skew: Skew? = none
  if as_read.date is some(stamp) {
    date_skew = clocks.find(as_read.sender, stamp)?.skew
    date = without_skew(stamp, date_skew)
  }

  var route = List<Hop>(), unstamped = as_read.unstamped
  for at, hop in as_read.route {
    skew = clocks.find(hop.host, hop.stamp)?.skew
    match without_skew(hop.stamp, skew) {
      some(stamp) => route.push(Hop { host: hop.host, stamp, skew })
      none => unstamped.push(Unstamped { host: hop.host, hops_before: at })
    }
  }

  // The sort is stable, so a hop that lost its stamp comes after the fields that were ahead of it.
  unstamped.sort_by(field => field.hops_before)
  Alert { ..as_read, date, date_skew, route, unstamped }
}

// Returns none for a time outside the years 0 to 9999.
fn without_skew(stamp: Stamp, skew: Skew?) -> Stamp? {
  if skew is some(known) { Stamp.of(stamp - known.ahead_by()) } else { stamp }
}

// What the host's clock would have read if it had been right, in microseconds.
spec fn right_time(clocks: Clocks, host: Str, stamp: Stamp) -> Int {
  correction = clocks.find(host, stamp) else return stamp.micros()
  match correction.skew.direction {
    :fast => stamp.micros() - correction.skew.length.micros()
    :slow => stamp.micros() + correction.skew.length.micros()
  }
}

spec fn right_stamp(clocks: Clocks, host: Str, stamp: Stamp) -> Stamp? {
  micros = right_time(clocks, host, stamp)
  if not (-62_167_219_200_000_000 <= micros < 253_402_300_800_000_000) { return none }
  Stamp.of(try Moment.checked_from_micros(micros))
}

spec fn right_date(as_read: Alert, clocks: Clocks) -> Stamp? {
  right_stamp(clocks, as_read.sender, try as_read.date)
}

spec fn right_hop(hop: Hop, clocks: Clocks) -> Hop? {
  stamp = try right_stamp(clocks, hop.host, hop.stamp)
  Hop { host: hop.host, stamp, skew: clocks.find(hop.host, hop.stamp)?.skew }
}

// If the trusted clocks are within the tolerance once corrected, the true time is in the window.
pub proof fn window_holds_the_true_time(
  as_read: Alert,
  clocks: Clocks,
  tolerance: Tolerance,
  sent: Int,
  arrivals: [Int],
) {
  spec route = as_read.route.filter_map(hop => right_hop(hop, clocks))
  spec trusted = hops.without_backward_hops(route, tolerance)

  require window.is_possible_journey(
    right_date(as_read, clocks),
    trusted,
    tolerance,
    sent,
    arrivals,
  )

  claim window.includes(corrected(as_read, clocks).finding(tolerance), sent)
}

// `right` is any alert with the times that right clocks would have written.
pub proof fn as_if_clocks_were_right(
  as_read: Alert,
  right: Alert,
  clocks: Clocks,
  tolerance: Tolerance,
) {
  require right.date == right_date(as_read, clocks)
  require hops.have_same_stamps(
    right.route,
    as_read.route.filter_map(hop => right_hop(hop, clocks)),
  )

  spec fixed = corrected(as_read, clocks)
  claim fixed.finding(tolerance) == right.finding(tolerance)
  claim every at in 0..right.route.size {
    hops.is_discarded(fixed.route, at, tolerance) == hops.is_discarded(right.route, at, tolerance)
  }

  hops.discarding_goes_by_stamps(right.route, fixed.route, right.route.size, tolerance)
  window.finding_goes_by_stamps(
    right.date,
    hops.trusted(right.route, tolerance),
    hops.trusted(fixed.route, tolerance),
    tolerance,
  )
}

// Returns the lines that match no reading, in order. The alerts haven't been corrected yet.
pub fn unmatched_lines(as_read: [Alert], clocks: Clocks) -> List<Int> {
  var matched = Set<Int>()
  for alert in as_read {
    for reading in alert.readings() {
      if clocks.find(reading.host, reading.stamp) is some(correction) {
        matched.add(correction.line)
      }
    }
  }

  clocks.lines().filter(line => not matched.has(line))
}
