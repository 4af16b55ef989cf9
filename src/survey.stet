// Gathers the evidence of which clocks are wrong: how long alerts seem to take from host to host.
import ./alert { Alert }
import ./hops { Tolerance }

// All the steps from one host to another. The names are in ASCII lower case.
pub data Link { from: Text, to: Text, steps: Int, least_gap: Duration, greatest_gap: Duration }

// Delays only add to a gap, so the least one says the most about the two clocks.
fn Link.distance(self) -> Duration { @least_gap.abs() }

pub fn Link.is_suspect(self, tolerance: Tolerance) -> Bool { @distance() > tolerance }

// Returns the links with the most suspect first.
pub fn links(alerts: [Alert]) -> List<Link> {
  var by_hosts = Map<(Text, Text), Link>()
  for alert in alerts {
    readings = alert.readings()
    for at in 1..readings.size {
      from = readings[at - 1].host.lower_ascii()
      to = readings[at].host.lower_ascii()
      if from.is_blank() or to.is_blank() or from == to { continue }

      gap = readings[at].stamp - readings[at - 1].stamp
      edit link = by_hosts.get_or_insert_by((from, to), () => Link {
        from,
        to,
        steps: 0,
        least_gap: gap,
        greatest_gap: gap,
      })

      link.steps += 1
      link.least_gap = min(link.least_gap, gap)
      link.greatest_gap = max(link.greatest_gap, gap)
    }
  }

  by_hosts.values().sorted_by(link => (-link.distance(), link.from[..], link.to[..]))
}
