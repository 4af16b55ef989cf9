import tzdata
import zone { Zone }
import ./hops { Hop }
import ./stamps { Stamp }

pub const epoch = "Thu, 1 Jan 1970 00:00:00 +0000"
pub const one_minute_in = "Thu, 1 Jan 1970 00:01:00 +0000"

// Tests give times as seconds after the start of 1970.
pub fn stamp_at(second: Int) -> Stamp { Moment.from_seconds(second) }

pub fn route_of(seconds: [Int]) -> List<Hop> {
  seconds.map(second => Hop { host: "relay", stamp: stamp_at(second) })
}

pub fn zone_named(name: Str) -> Zone { tzdata.load(name) else panic("no such zone") }

pub const utc = zone_named("UTC")
