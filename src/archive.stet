// Splits an mbox archive into alerts.
import system
import extra/mbox
import extra/mime
import ./alert { Alert }
import ./mail

// A blank line follows a message, and Content-Length doesn't count it.
const max_blank_line_bytes = 2

// `next_chunk` returns the archive a piece at a time, and then none. Only one message is in memory
// at a time, and an alert keeps nothing of its body.
pub fn read<E>(next_chunk: fn() -> List<u8>? fails E) -> List<Alert> {
  var reader = mbox.Reader.new(), alerts = List<Alert>()
  reader.max_message_bytes = system.no_limit

  // A sender can write Content-Length, and a reader that trusted it could swallow later alerts.
  reader.trusts_content_length = false
  var is_first = true, stated_end = 0
  while reader.next(() => next_chunk()) is some(message) {
    headers = mail.read_headers(message.bytes)
    is_skipped = is_first and is_folder_data(message, headers)
    is_first = false

    // Mutt and Dovecot give a body's length in place of quoting its From lines. So within that
    // length, what has none of an alert's fields is more of the body.
    if reader.offset() <= stated_end and not mail.has_alert_field(headers) { continue }
    if unread_body_bytes(message, headers) is some(unread) {
      stated_end = max(stated_end, reader.offset() + unread + max_blank_line_bytes)
    }

    if not is_skipped { alerts.push(mail.read_alert(headers)) }
  }

  alerts
}

// A sender can write the field that marks a folder's own data, so that field isn't enough.
fn is_folder_data(message: mbox.Message, headers: mime.Headers) -> Bool {
  message.is_folder_data()
    and headers.get_text("subject") == "DON'T DELETE THIS MESSAGE -- FOLDER INTERNAL DATA"
    and headers.get("received") is none
}

// Returns how much more body the Content-Length field promises than the message has.
fn unread_body_bytes(message: mbox.Message, headers: mime.Headers) -> Size? {
  field = try headers.get("content-length")
  length = try Size.of(try field.trim().parse_digits(10))
  Size.of(length - (message.bytes.size - mail.header_size(message.bytes)))
}
