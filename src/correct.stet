// Turns what wrong clocks read into what they should have read.
import ./alert { Alert, Unstamped }
import ./clocks { Clocks }
import ./hops { Hop, Skew, Stamp }

// `as_read` hasn't been corrected yet.
pub fn corrected(take as_read: Alert, clocks: Clocks) -> Alert {
  var date = as_read.date, date_skew: Skew? = none
  if as_read.date is some(stamp) {
    date_skew = clocks.find(as_read.sender, stamp)?.skew
    date = without_skew(stamp, date_skew)
  }

  var route = List<Hop>(), unstamped = as_read.unstamped
  for at, hop in as_read.route {
    skew = clocks.find(hop.host, hop.stamp)?.skew
    match without_skew(hop.stamp, skew) {
      some(stamp) => route.push(Hop { host: hop.host, stamp, skew })
      none => unstamped.push(Unstamped { host: hop.host, hops_before: at })
    }
  }

  // The sort is stable, so a hop that lost its stamp comes after the fields that were ahead of it.
  unstamped.sort_by(field => field.hops_before)
  Alert { ..as_read, date, date_skew, route, unstamped }
}

// Returns none for a time outside the years 0 to 9999.
fn without_skew(stamp: Stamp, skew: Skew?) -> Stamp? {
  if skew is some(known) { Stamp.of(stamp - known.ahead_by()) } else { stamp }
}

// Returns the lines that match no reading, in order. The alerts haven't been corrected yet.
pub fn unmatched_lines(as_read: [Alert], clocks: Clocks) -> List<Int> {
  var matched = Set<Int>()
  for alert in as_read {
    for reading in alert.readings() {
      if clocks.find(reading.host, reading.stamp) is some(correction) {
        matched.add(correction.line)
      }
    }
  }

  clocks.lines().filter(line => not matched.has(line))
}
