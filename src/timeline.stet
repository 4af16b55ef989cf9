// Puts an archive's alerts in order, and sets the conflicting ones aside.
import ./alert { Alert }
import ./hops { Tolerance }
import ./window { Conflict, Window }

// In both of these, `index` is the alert's position in the archive, from 0.
pub data Placed { index: Size, window: Window }
pub data Conflicting { index: Size, conflict: Conflict }

pub data Timeline { placed: List<Placed>, conflicting: List<Conflicting> }

pub fn build(alerts: [Alert], tolerance: Tolerance) -> Timeline {
  // Each alert is in one of the lists, once, with its own window or conflict.
  claim every index in 0..alerts.size {
    result.placed.count(entry => entry.index == index)
        + result.conflicting.count(entry => entry.index == index)
      == 1
  }

  claim every entry in result.placed {
    entry.index < alerts.size and alerts[entry.index].finding(tolerance) == :window(entry.window)
  }

  claim every entry in result.conflicting {
    entry.index < alerts.size
      and alerts[entry.index].finding(tolerance) == :conflict(entry.conflict)
  }

  claim every at in 1..result.placed.size { is_in_order(result.placed[at - 1], result.placed[at]) }
  claim every at in 1..result.conflicting.size {
    result.conflicting[at - 1].index < result.conflicting[at].index
  }

  var placed = List<Placed>(), conflicting = List<Conflicting>()
  for index, alert in alerts {
    invariant every other in 0..alerts.size {
      placed.count(entry => entry.index == other) + conflicting.count(entry => entry.index == other)
        == if other < index { 1 } else { 0 }
    }

    match alert.finding(tolerance) {
      :window(window) => placed.push(Placed { index, window })
      :conflict(conflict) => conflicting.push(Conflicting { index, conflict })
    }
  }

  placed.sort_with(comes_before)
  Timeline { placed, conflicting }
}

fn comes_before(a: Placed, b: Placed) -> Bool {
  if a.window.start == b.window.start { return a.index < b.index }
  b_start = b.window.start else return false
  a_start = a.window.start else return true
  a_start < b_start
}

spec fn is_in_order(first: Placed, second: Placed) -> Bool {
  match (first.window.start, second.window.start) {
    (none, none) => first.index <= second.index
    (none, some(_)) => true
    (some(_), none) => false
    (some(a), some(b)) => a < b or (a == b and first.index <= second.index)
  }
}
