// Splits an mbox archive into alerts.
import system
import extra/mbox
import ./alert { Alert }
import ./mail

// `next_chunk` returns the archive a piece at a time, and then none. Only one message is in memory
// at a time, and an alert keeps nothing of its body.
pub fn read<E>(next_chunk: fn() -> List<u8>? fails E) -> List<Alert> {
  var reader = mbox.Reader.new(), alerts = List<Alert>()
  reader.max_message_bytes = system.no_limit
  var is_first = true
  while reader.next(() => next_chunk()) is some(message) {
    if not (is_first and message.is_folder_data()) { alerts.push(mail.read_alert(message.bytes)) }
    is_first = false
  }

  alerts
}
