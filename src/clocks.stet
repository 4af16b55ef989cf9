// Which clocks were wrong, when, and by how much.
import ./hops { Skew, Stamp }

// Times as the wrong clock read them. `from` is included, and `until` is excluded.
pub data Period { from: Moment, until: Moment } where from < until

// `line` is where the clocks file gives it, from 1.
pub data Correction { line: Int, host: Text, skew: Skew, period: Period }

// A key is a host in lower case. Its corrections are in order of time, and don't overlap.
pub type Clocks { by_host: Map<Text, List<Correction>> }

pub fn Clocks.new() -> Clocks { Clocks { by_host: Map() } }

// Returns false, and adds nothing, if the period overlaps one that the host already has.
pub fn Clocks.add(edit self, correction: Correction) -> Bool {
  period = correction.period
  edit known = @by_host.get_or_insert(correction.host.lower_ascii(), [])
  at = count_ended(known, period.from)
  if known.get(at) is some(next) and next.period.from < period.until { return false }
  known.insert(at, correction)
  true
}

// Returns the correction for a time that a host's clock read.
pub fn Clocks.find(self, host: Str, stamp: Stamp) -> read Correction? {
  known = try @by_host.get(host.lower_ascii())
  next = try known.get(count_ended(known, stamp))
  if next.period.from <= stamp { next } else { none }
}

// Returns the line of every correction, in order.
pub fn Clocks.lines(self) -> List<Int> {
  @by_host.values().flat_map(known => known.map(correction => correction.line)).sorted()
}

// One host may have most of the corrections, so this is a binary search.
fn count_ended(known: [Correction], moment: Moment) -> Int {
  known.partition_point(correction => correction.period.until <= moment)
}
