// Splits an mbox archive into alerts.
import system
import extra/mbox
import extra/mime
import ./alert { Alert }
import ./hiding { HidingPlace }
import ./mail

// Both lists are in archive order, and no place is listed twice.
pub data Contents { alerts: List<Alert>, hiding_places: List<HidingPlace> }

// `next_chunk` returns the archive a piece at a time, and then none. Only one body is in memory at
// a time, and an alert keeps nothing of its body.
pub fn read<E>(next_chunk: fn() -> List<u8>? fails E) -> Contents {
  var reader = mbox.Reader.new(), candidates = Candidates {}, lengths = StatedLengths {}
  reader.max_message_bytes = system.no_limit

  // A sender can write Content-Length, and a reader that trusted it could swallow later alerts.
  reader.trusts_content_length = false
  reader.keeps_quoting = true     // That field counts the bytes as they're stored.
  var bodiless: List<u8>? = none  // the last message, if it was only a header
  while reader.next(() => next_chunk()) is some(message) {
    headers = mail.read_headers(message.bytes)
    index = candidates.alerts.size
    is_doubtful = index > 0 and not mail.has_alert_field(headers)
    is_body_text = is_doubtful and message.received_at is none

    // The reader dropped the blank line above this text, and a header needs that to be read past a
    // stray line.
    if is_body_text and bodiless is some(header) { candidates.replace_last(concat([header, "\n"])) }

    candidates.add(message.bytes, headers)
    if is_body_text or (index == 0 and is_folder_data(message, headers)) {
      candidates.rejected.add(index)
    }

    if is_doubtful {
      lengths.doubtful.push(index)
      if hiding.may_hide_alert(message.bytes, follows_from_line: true) {
        candidates.hiding_if_rejected.add(index)
      }
    }

    if unread_body_bytes(message, headers) is some(unread) {
      _ = lengths.first_covered.get_or_insert(reader.offset() + unread, index + 1)
    }

    lengths.confirm_at(reader.offset(), edit candidates.rejected)
    is_bodiless = mail.header_size(message.bytes) == message.bytes.size
    bodiless = if is_bodiless { message.bytes } else { none }
  }

  candidates.into_contents()
}

// All that the mbox reader took for a message. The sets hold indexes into `alerts`.
type Candidates {
  alerts: List<Alert> = [],
  rejected: Set<Int> = Set(),            // the folder's own data, and parts of an earlier body
  hiding: Set<Int> = Set(),              // those whose bodies may hide an alert
  hiding_if_rejected: Set<Int> = Set(),  // those whose From lines may, if they're lines of a body
}

fn Candidates.add(edit self, message: [u8], headers: mime.Headers) {
  if hiding.may_hide_alert(mail.body(message, headers)) { @hiding.add(@alerts.size) }
  @alerts.push(mail.read_alert(headers))
}

fn Candidates.replace_last(edit self, message: [u8]) {
  _ = @alerts.pop()
  _ = @hiding.swap_remove(@alerts.size)
  @add(message, mail.read_headers(message))
}

fn Candidates.into_contents(take self) -> Contents {
  var alerts = take @alerts, hiding_places = List<HidingPlace>(), index = 0, position = 0
  alerts.retain(_ => {
    is_alert = not @rejected.has(index)
    if is_alert { position += 1 }
    if @hiding.has(index) or (not is_alert and @hiding_if_rejected.has(index)) {
      hiding_places.push(if position == 0 { :folder_data } else { :alert(position) })
    }

    index += 1
    is_alert
  })

  hiding_places.dedup()
  Contents { alerts, hiding_places }
}

// Mutt and Dovecot give a body's length in place of quoting its From lines. So within that length,
// what has none of an alert's fields is more of the body. But a length is only believed once it has
// ended where a message does. An alert is named here by its index among the candidates.
type StatedLengths {
  first_covered: Map<Int, Size> = Map(),  // by the offset at which an unconfirmed length ends
  doubtful: List<Size> = [],              // alerts with none of those fields, in order
}

// A blank line may follow a body. Content-Length doesn't count it, and the reader's offset does.
const max_blank_line_bytes = 2

// Rejects the doubtful alerts that are covered by a length that ends here.
fn StatedLengths.confirm_at(edit self, message_end: Size, edit rejected: Set<Int>) {
  for end in message_end - max_blank_line_bytes..=message_end + max_blank_line_bytes {
    first = @first_covered.swap_remove(end) else continue
    while @doubtful.last() is some(index) and index >= first {
      rejected.add(index)
      _ = @doubtful.pop()
    }
  }
}

// A sender can write the field that marks a folder's own data, so that field isn't enough.
fn is_folder_data(message: mbox.Message, headers: mime.Headers) -> Bool {
  message.is_folder_data()
    and headers.get_text("subject") == "DON'T DELETE THIS MESSAGE -- FOLDER INTERNAL DATA"
    and headers.get("received") is none
}

// Returns how much more body the Content-Length field promises than the message has.
fn unread_body_bytes(message: mbox.Message, headers: mime.Headers) -> Size? {
  field = try headers.get("content-length")
  length = try Size.of(try field.trim().parse_digits(10))
  Size.of(length - (message.bytes.size - mail.header_size(message.bytes)))
}
