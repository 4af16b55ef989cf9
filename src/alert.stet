// What the timeline needs to know about one message.
import ./hops { Hop, Tolerance }
import ./skew { Skew }
import ./stamps { Stamp }
import ./window { Finding }

pub data Alert {
  subject: Text = "",
  sender: Text = "",  // the host whose clock gave the Date, or blank if it has no name
  date: Stamp?,
  date_skew: Skew? = none,          // what the Date has been corrected for
  route: List<Hop>,                 // in the order that the alert traveled
  unstamped: List<Unstamped> = [],  // in that order too
}

// A relay whose Received field has no readable time. `hops_before` counts the hops ahead of it,
// before any correction.
pub data Unstamped { host: Text, hops_before: Size }

// Returns the Date, if it's readable, as the sender's own stamp, and then the route.
pub fn Alert.readings(self) -> List<Hop> {
  stamp = @date else return @route
  [Hop { host: @sender, stamp, skew: @date_skew }] + @route
}

pub fn Alert.finding(self, tolerance: Tolerance) -> Finding {
  spec kept = hops.without_backward_hops(@route, tolerance)

  // The window holds exactly the times that fit this alert's Date and trusted hops, and there's a
  // conflict only if none does.
  claim every sent: Int, arrivals: [Int] {
    if window.is_possible_journey(@date, kept, tolerance, sent, arrivals) {
      window.includes(result, sent)
    }
  }

  claim every sent: Int {
    if window.includes(result, sent) { window.could_be_sent_at(@date, kept, tolerance, sent) }
  }

  claim if result is :conflict(conflict) {
    window.is_first_conflict(conflict, @date, kept, tolerance)
  }

  // Whichever hops are discarded, an alert whose clocks were all within the tolerance stays on the
  // timeline, with its true time in its window.
  claim every sent: Int, arrivals: [Int] {
    if window.is_possible_journey(@date, @route, tolerance, sent, arrivals) {
      window.includes(result, sent)
    }
  } by {
    discarding_keeps_a_journey(@date, @route, tolerance, sent, arrivals, @route.size)
  }

  window.find(@date, hops.trusted(@route, tolerance), tolerance)
}

// A journey through every hop is still possible when the discarded hops are left out of it.
proof fn discarding_keeps_a_journey(
  date: Stamp?,
  route: [Hop],
  tolerance: Tolerance,
  sent: Int,
  arrivals: [Int],
  count: Int,
) {
  require 0 <= count <= route.size
  require window.is_possible_journey(date, route, tolerance, sent, arrivals)

  spec kept = hops.trusted_among_first(route, count, tolerance)
  spec kept_arrivals = trusted_arrivals(route, arrivals, count, tolerance)
  claim window.is_possible_journey(date, kept, tolerance, sent, kept_arrivals)
  claim every time in kept_arrivals { count > 0 and time <= arrivals[count - 1] }

  if count > 0 {
    discarding_keeps_a_journey(date, route, tolerance, sent, arrivals, count - 1)
  }
}

// The arrivals at the trusted hops among the first `count`.
spec fn trusted_arrivals(route: [Hop], arrivals: [Int], count: Int, tolerance: Tolerance) -> [Int] {
  if count <= 0 or count > arrivals.size { return [] }
  earlier = trusted_arrivals(route, arrivals, count - 1, tolerance)
  is_trusted = hops.trusted_among_first(route, count, tolerance).size > earlier.size
  if is_trusted { earlier + [arrivals[count - 1]] } else { earlier }
}
