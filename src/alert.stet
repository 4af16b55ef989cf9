// What the timeline needs to know about one message.
import ./hops { Hop, Stamp, Tolerance }
import ./window { Finding }

pub data Alert {
  subject: Text = "",
  date: Stamp?,
  route: List<Hop>,                  // in the order that the alert traveled
  unstamped_hosts: List<Text> = [],  // relays whose Received field has no readable time
}

pub fn Alert.finding(self, tolerance: Tolerance) -> Finding {
  window.find(@date, hops.trusted(@route, tolerance), tolerance)
}
