// What the timeline needs to know about one message.
import ./hops { Hop, Stamp, Tolerance }
import ./window { Finding }

pub data Alert {
  subject: Text = "",
  date: Stamp?,
  route: List<Hop>,                  // in the order that the alert traveled
  unstamped_hosts: List<Text> = [],  // relays whose Received field has no readable time
}

pub fn Alert.finding(self, tolerance: Tolerance) -> Finding {
  spec kept = hops.without_backward_hops(@route, tolerance)

  // The window holds exactly the times that fit this alert's Date and trusted hops, and there's a
  // conflict only if none does.
  claim every sent: Int, arrivals: [Int] {
    if window.is_possible_journey(@date, kept, tolerance, sent, arrivals) {
      window.includes(result, sent)
    }
  }

  claim every sent: Int {
    if window.includes(result, sent) { window.could_be_sent_at(@date, kept, tolerance, sent) }
  }

  claim if result is :conflict(conflict) {
    window.is_first_conflict(conflict, @date, kept, tolerance)
  }

  window.find(@date, hops.trusted(@route, tolerance), tolerance)
}
