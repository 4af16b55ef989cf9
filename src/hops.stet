// An alert's relay hops, and the rule for which of them to trust.
import ./skew { Skew }
import ./stamps { Stamp }

// How far a trusted clock may be from the true time.
pub type Tolerance = Duration
  where 0s <= it <= stamps.ten_thousand_years, "must be from 0s to 10,000 years"

// A relay, and the time by its own clock when it received the alert. If there's a skew, the stamp
// has been corrected for it.
pub data Hop { host: Text, stamp: Stamp, skew: Skew? = none }

// `route` is in the order that the alert traveled. The hop before counts even if it's discarded.
pub fn is_discarded(route: [Hop], at: Size, tolerance: Tolerance) -> Bool {
  require at < route.size
  claim result
    == (at > 0 and route[at].stamp.micros() + tolerance.micros() < route[at - 1].stamp.micros())

  at > 0 and route[at - 1].stamp - route[at].stamp > tolerance
}

// Returns the hops that aren't discarded, in order.
pub fn trusted(route: [Hop], tolerance: Tolerance) -> List<Hop> {
  claim result == without_backward_hops(route, tolerance)

  var kept = List<Hop>()
  for at, hop in route {
    if not is_discarded(route, at, tolerance) { kept.push(hop) }
  }

  kept
}

// The hops that the spec says to trust.
pub spec fn without_backward_hops(route: [Hop], tolerance: Tolerance) -> [Hop] {
  trusted_among_first(route, route.size, tolerance)
}

pub spec fn trusted_among_first(route: [Hop], count: Int, tolerance: Tolerance) -> [Hop] {
  if count <= 0 or count > route.size { return [] }
  earlier = trusted_among_first(route, count - 1, tolerance)
  hop = route[count - 1]
  runs_backward =
    count > 1 and route[count - 2].stamp.micros() - hop.stamp.micros() > tolerance.micros()
  if runs_backward { earlier } else { earlier + [hop] }
}

pub spec fn have_same_stamps(a: [Hop], b: [Hop]) -> Bool {
  a.size == b.size and every at in 0..a.size { a[at].stamp == b[at].stamp }
}

pub proof fn discarding_goes_by_stamps(a: [Hop], b: [Hop], count: Int, tolerance: Tolerance) {
  require have_same_stamps(a, b)
  claim have_same_stamps(
    trusted_among_first(a, count, tolerance),
    trusted_among_first(b, count, tolerance),
  )

  if count > 0 { discarding_goes_by_stamps(a, b, count - 1, tolerance) }
}
