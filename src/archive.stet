// Splits an mbox archive into alerts.
import system
import extra/mbox
import extra/mime
import ./alert { Alert }
import ./mail

// `next_chunk` returns the archive a piece at a time, and then none. Only one message is in memory
// at a time, and an alert keeps nothing of its body.
pub fn read<E>(next_chunk: fn() -> List<u8>? fails E) -> List<Alert> {
  var reader = mbox.Reader.new(), alerts = List<Alert>(), lengths = StatedLengths {}
  reader.max_message_bytes = system.no_limit

  // A sender can write Content-Length, and a reader that trusted it could swallow later alerts.
  reader.trusts_content_length = false
  reader.keeps_quoting = true  // That field counts the bytes as they're stored.
  var is_first = true
  while reader.next(() => next_chunk()) is some(message) {
    headers = mail.read_headers(message.bytes)
    if not (is_first and is_folder_data(message, headers)) {
      if not mail.has_alert_field(headers) { lengths.doubtful.push(alerts.size) }
      alerts.push(mail.read_alert(headers))
    }

    is_first = false
    if unread_body_bytes(message, headers) is some(unread) {
      _ = lengths.first_covered.get_or_insert(reader.offset() + unread, alerts.size)
    }

    lengths.confirm_at(reader.offset())
  }

  var index = -1
  alerts.retain(_ => {
    index += 1
    not lengths.inside_bodies.has(index)
  })

  alerts
}

// Mutt and Dovecot give a body's length in place of quoting its From lines. So within that length,
// what has none of an alert's fields is more of the body. But a length is only believed once it has
// ended where a message does. An alert is named here by its index among all that were read.
type StatedLengths {
  first_covered: Map<Int, Size> = Map(),  // by the offset at which an unconfirmed length ends
  doubtful: List<Size> = [],              // alerts with none of those fields, in order
  inside_bodies: Set<Int> = Set(),        // doubtful ones that a confirmed length covers
}

// A blank line may follow a body. Content-Length doesn't count it, and the reader's offset does.
const max_blank_line_bytes = 2

fn StatedLengths.confirm_at(edit self, message_end: Size) {
  for end in message_end - max_blank_line_bytes..=message_end + max_blank_line_bytes {
    first = @first_covered.swap_remove(end) else continue
    while @doubtful.last() is some(index) and index >= first {
      @inside_bodies.add(index)
      _ = @doubtful.pop()
    }
  }
}

// A sender can write the field that marks a folder's own data, so that field isn't enough.
fn is_folder_data(message: mbox.Message, headers: mime.Headers) -> Bool {
  message.is_folder_data()
    and headers.get_text("subject") == "DON'T DELETE THIS MESSAGE -- FOLDER INTERNAL DATA"
    and headers.get("received") is none
}

// Returns how much more body the Content-Length field promises than the message has.
fn unread_body_bytes(message: mbox.Message, headers: mime.Headers) -> Size? {
  field = try headers.get("content-length")
  length = try Size.of(try field.trim().parse_digits(10))
  Size.of(length - (message.bytes.size - mail.header_size(message.bytes)))
}
