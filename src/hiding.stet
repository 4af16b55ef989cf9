// Searches a body for an alert that a damaged separator has hidden there.
import ./mail

// Where an alert may be hidden. A position is from 1, as the report shows it.
pub type HidingPlace = alert(position: Size) | folder_data

// Whether `text` has a line with "From " in it, which doesn't begin with ">", and which has a
// Received field below it before any blank line. The mbox library takes a From line off the text
// that follows it, so `follows_from_line` says that one belongs just above `text`.
pub fn may_hide_alert(text: [u8], follows_from_line: Bool = false) -> Bool {
  has_from = text.contains("From ")  // This only saves time.
  var is_under_from = follows_from_line, rest: [u8]? = text
  while (is_under_from or has_from) and rest?.cut('\n') is some((line, below)) {
    rest = below
    if mail.is_blank(line) {
      is_under_from = false
    } else if is_under_from {
      if begins_received(line) { return true }
    } else {
      is_under_from = line.contains("From ") and not line.starts_with(">")
    }
  }

  false
}

fn begins_received(line: [u8]) -> Bool {
  line.cut(':') is (name, some(_)) and name.trim_end().equals_no_case_ascii("received")
}
