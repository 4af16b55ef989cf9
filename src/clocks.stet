// Which clocks were wrong, when, and by how much.
import ./skew { Skew }
import ./stamps { Stamp }

// Times as the wrong clock read them. `from` is included, and `until` is excluded.
pub data Period { from: Moment, until: Moment } where from < until

// `line` is where the clocks file gives it, from 1.
pub data Correction { line: Int, host: Text, skew: Skew, period: Period }

// A key is a host in lower case. Its corrections are in order of time, and don't overlap.
pub type Clocks { by_host: Map<Text, List<Correction>> }
  claim every key, known in @by_host {
    is_in_order(known) and every correction in known { correction.host.lower_ascii() == key }
  }

spec fn is_in_order(known: [Correction]) -> Bool {
  every at in 0..known.size {
    every earlier in 0..at { known[earlier].period.until <= known[at].period.from }
  }
}

// The corrections for a host.
pub spec fn Clocks.of(self, host: Str) -> [Correction] { @by_host.get(host.lower_ascii()) else [] }

pub spec fn Clocks.has(self, correction: Correction) -> Bool {
  @of(correction.host).has(correction)
}

pub spec fn applies(correction: Correction, host: Str, moment: Moment) -> Bool {
  correction.host.lower_ascii() == host.lower_ascii()
    and correction.period.from <= moment < correction.period.until
}

spec fn overlaps(a: Period, b: Period) -> Bool { max(a.from, b.from) < min(a.until, b.until) }

pub fn Clocks.new() -> Clocks {
  claim every correction: Correction { not result.has(correction) }

  Clocks { by_host: Map() }
}

// Returns false, and adds nothing, if the period overlaps one that the host already has.
pub fn Clocks.add(edit self, correction: Correction) -> Bool {
  claim result == every other in (old self).of(correction.host) {
    not overlaps(other.period, correction.period)
  }

  claim every other: Correction {
    @has(other) == ((old self).has(other) or (result and other == correction))
  }

  period = correction.period
  edit known = @by_host.get_or_insert(correction.host.lower_ascii(), [])
  at = count_ended(known, period.from)
  if known.get(at) is some(next) and next.period.from < period.until { return false }
  known.insert(at, correction)
  true
}

// Returns the correction for a time that a host's clock read.
pub fn Clocks.find(self, host: Str, stamp: Stamp) -> read Correction? {
  // So no two corrections apply to one reading, and the order that they were added in can't matter.
  claim if result is some(found) { @has(found) and applies(found, host, stamp) }
  claim every correction: Correction {
    if @has(correction) and applies(correction, host, stamp) { result == correction }
  }

  known = try @by_host.get(host.lower_ascii())
  next = try known.get(count_ended(known, stamp))
  if next.period.from <= stamp { next } else { none }
}

// Returns the line of every correction, in order.
pub fn Clocks.lines(self) -> List<Int> {
  @by_host.values().flat_map(known => known.map(correction => correction.line)).sorted()
}

// One host may have most of the corrections, so this is a binary search.
fn count_ended(known: [Correction], moment: Moment) -> Int {
  proved require is_in_order(known)
  claim 0 <= result <= known.size
  claim every at in 0..known.size { (at < result) == (known[at].period.until <= moment) }

  known.partition_point(correction => correction.period.until <= moment)
}
