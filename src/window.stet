// Works out when an alert could have been sent, from its Date and its trusted hops.
import ./hops { Hop, Tolerance }
import ./stamps { Stamp }

// Both ends are included. An end is none if nothing limits the time on that side.
pub type Window { pub readonly start: Moment?, pub readonly end: Moment? }
  claim if @start is some(start) and @end is some(end) { start <= end }

// Two readings that can't both be within the tolerance. The alert got `first` before it got
// `second`, yet `second` is earlier by more than twice the tolerance.
pub data Conflict { first: Stamp, second: Stamp }

pub type Finding = window(Window) | conflict(Conflict)

// Whether the alert could have been sent at `sent` and have reached its hops at `arrivals`: it only
// travels forward in time, and every clock is within the tolerance. These are true times, in
// microseconds.
pub spec fn is_possible_journey(
  date: Stamp?,
  trusted: [Hop],
  tolerance: Tolerance,
  sent: Int,
  arrivals: [Int],
) -> Bool {
  arrivals.size == trusted.size
    and (if date is some(stamp) { is_accurate(stamp, sent, tolerance) } else { true })
    and every at in 0..trusted.size {
      is_accurate(trusted[at].stamp, arrivals[at], tolerance)
        and sent <= arrivals[at]
        and every earlier in 0..at { arrivals[earlier] <= arrivals[at] }
    }
}

// Whether some journey starts at `sent`. If any does, so does the one with the soonest arrivals.
pub spec fn could_be_sent_at(
  date: Stamp?,
  trusted: [Hop],
  tolerance: Tolerance,
  sent: Int,
) -> Bool {
  is_possible_journey(date, trusted, tolerance, sent, soonest_arrivals(trusted, tolerance, sent))
}

spec fn is_accurate(stamp: Stamp, true_time: Int, tolerance: Tolerance) -> Bool {
  true_time - tolerance.micros() <= stamp.micros() <= true_time + tolerance.micros()
}

pub spec fn includes(finding: Finding, sent: Int) -> Bool {
  :window(window) = finding else return false
  (if window.start is some(start) { start.micros() <= sent } else { true })
    and (if window.end is some(end) { sent <= end.micros() } else { true })
}

// Whether `conflict` is the first contradiction along the route. Its second stamp is that of the
// first hop to clash with anything before it, and its first is the latest reading before that hop.
pub spec fn is_first_conflict(
  conflict: Conflict,
  date: Stamp?,
  trusted: [Hop],
  tolerance: Tolerance,
) -> Bool {
  clashes(conflict.first, conflict.second, tolerance) and any at in 0..trusted.size {
    trusted[at].stamp == conflict.second
      and is_latest(conflict.first, date, trusted[..at])
      and has_no_clash(date, trusted[..at], tolerance)
  }
}

spec fn clashes(first: Stamp, second: Stamp, tolerance: Tolerance) -> Bool {
  first.micros() - second.micros() > 2 * tolerance.micros()
}

spec fn has_no_clash(date: Stamp?, seen: [Hop], tolerance: Tolerance) -> Bool {
  every at in 0..seen.size {
    not (date is some(stamp) and clashes(stamp, seen[at].stamp, tolerance))
      and every earlier in 0..at { not clashes(seen[earlier].stamp, seen[at].stamp, tolerance) }
  }
}

pub fn find(date: Stamp?, trusted: [Hop], tolerance: Tolerance) -> Finding {
  // No time at which the alert could have been sent is left out, or lost to a conflict.
  claim every sent: Int, arrivals: [Int] {
    if is_possible_journey(date, trusted, tolerance, sent, arrivals) { includes(result, sent) }
  }

  // The alert could have been sent at any time in the window, so none could be narrower.
  claim every sent: Int {
    if includes(result, sent) { could_be_sent_at(date, trusted, tolerance, sent) }
  }

  claim if result is :conflict(conflict) { is_first_conflict(conflict, date, trusted, tolerance) }

  // Two clocks are never blamed if both could be right, whenever the alert really passed them.
  claim every first_time: Int, second_time: Int {
    if result is :conflict(conflict) and first_time <= second_time {
      not is_accurate(conflict.first, first_time, tolerance)
        or not is_accurate(conflict.second, second_time, tolerance)
    }
  }

  claim if result is :window(window) {
    has_no_clash(date, trusted, tolerance)
      and window.start == date.map(stamp => stamp - tolerance)
      and window.end == earliest_of(date, trusted, trusted.size).map(stamp => stamp + tolerance)
  }

  var earliest = date, latest = date
  for at, hop in trusted {
    invariant is_latest(latest, date, trusted[..at])
    invariant has_no_clash(date, trusted[..at], tolerance)

    if latest is some(first) and hop.stamp + tolerance < first - tolerance {
      return :conflict(Conflict { first, second: hop.stamp })
    }

    earliest = min(earliest else hop.stamp, hop.stamp)
    latest = max(latest else hop.stamp, hop.stamp)
  }

  // A hop can take any time, so only the Date says how early the alert could have been sent.
  :window(Window {
    start: date.map(stamp => stamp - tolerance),
    end: earliest.map(stamp => stamp + tolerance),
  })
}

pub proof fn finding_goes_by_stamps(
  date: Stamp?,
  a: List<Hop>,
  b: List<Hop>,
  tolerance: Tolerance,
) {
  require hops.have_same_stamps(a, b)
  claim find(date, a, tolerance) == find(date, b, tolerance)

  earliest_goes_by_stamps(date, a, b, a.size)
}

proof fn earliest_goes_by_stamps(date: Stamp?, a: [Hop], b: [Hop], count: Int) {
  require hops.have_same_stamps(a, b)
  claim earliest_of(date, a, count) == earliest_of(date, b, count)

  if count > 0 { earliest_goes_by_stamps(date, a, b, count - 1) }
}

// The earliest of the Date and the first `count` stamps.
spec fn earliest_of(date: Stamp?, trusted: [Hop], count: Int) -> Stamp? {
  if count <= 0 or count > trusted.size { return date }
  stamp = trusted[count - 1].stamp
  min(earliest_of(date, trusted, count - 1) else stamp, stamp)
}

// The journey on which the alert reaches each hop as soon as that hop's stamp allows.
spec fn soonest_arrivals(trusted: [Hop], tolerance: Tolerance, sent: Int) -> [Int] {
  claim result.size == trusted.size
  claim every at in 0..trusted.size {
    sent <= result[at]
      and trusted[at].stamp.micros() - tolerance.micros() <= result[at]
      and every earlier in 0..at { result[earlier] <= result[at] }
  }

  claim every at in 0..trusted.size {
    result[at] == sent
      or any i in 0..=at { result[at] == trusted[i].stamp.micros() - tolerance.micros() }
  }

  last = trusted.last() else return []
  earlier = soonest_arrivals(trusted[..trusted.size - 1], tolerance, sent)
  earlier + [max(earlier.last() else sent, last.stamp.micros() - tolerance.micros())]
}

spec fn is_latest(found: Stamp?, date: Stamp?, seen: [Hop]) -> Bool {
  stamp = found else return date is none and seen.is_empty()
  (found == date or any hop in seen { hop.stamp == stamp })
    and stamp >= (date else stamp)
    and every hop in seen { stamp >= hop.stamp }
}
