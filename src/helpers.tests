import ./hops { Hop, Stamp }

// Tests give times as seconds after the start of 1970.
pub fn stamp_at(second: Int) -> Stamp { Moment.from_seconds(second) }

pub fn route_of(seconds: [Int]) -> List<Hop> {
  seconds.map(second => Hop { host: "relay", stamp: stamp_at(second) })
}
