// Cuts an archive at each separator, and decides what that separator begins.
import system
import extra/mbox
import extra/mime
import ./content_length
import ./mail

// A body can have a line that looks like a separator, so not every piece is a message.
pub type Role =
  | alert
  | alert_unless_covered  // It's more of a body if it's within that body's Content-Length.
  | body_text             // It's more of the body before it.
  | folder_data           // Dovecot and Alpine keep this first in a folder, and it isn't mail.

// This is the rule for where an alert begins.
fn role_of(message: mbox.Message, headers: mime.Headers, is_first: Bool) -> Role {
  has_mailbox_date = message.received_at is not none
  if is_first and is_folder_data(message, headers) {
    :folder_data
  } else if is_first or mail.has_alert_field(headers) {
    :alert
  } else if has_mailbox_date {
    :alert_unless_covered
  } else {
    :body_text
  }
}

// A sender can write the field that marks a folder's own data, so that field isn't enough.
fn is_folder_data(message: mbox.Message, headers: mime.Headers) -> Bool {
  message.is_folder_data()
    and headers.get_text("subject") == "DON'T DELETE THIS MESSAGE -- FOLDER INTERNAL DATA"
    and headers.get("received") is none
}

// What lies between one separator and the next. The offsets are into the archive.
pub data Piece {
  role: Role,
  bytes: List<u8>,  // without the separator
  headers: mime.Headers,
  start: Size,  // where its separator is
  end: Size,
  stated_end: Int?,  // where its Content-Length says that it ends
}

pub type Reader { messages: mbox.Reader, peeked: Piece? = none }

pub fn Reader.new() -> Reader {
  var messages = mbox.Reader.new()
  messages.max_message_bytes = system.no_limit

  // A sender can write Content-Length, and a reader that trusted it could swallow later alerts.
  messages.trusts_content_length = false
  messages.keeps_quoting = true  // That field counts the bytes as they're stored.
  Reader { messages }
}

// `next_chunk` returns the archive a part at a time, and then none. This only looks ahead from a
// piece that has no body, so that there's never more than one body in memory.
pub fn Reader.next<E>(edit self, next_chunk: fn() -> List<u8>? fails E) -> Piece? {
  var piece = try (@peeked.take() else @cut(() => next_chunk()))
  if mail.header_size(piece.bytes) < piece.bytes.size { return piece }

  // The library drops the blank line above a separator. If that separator is really this piece's
  // body, the header gets its blank line back, since it needs that to be read past a stray line.
  // The piece's role and stated end stay as they were.
  @peeked = @cut(() => next_chunk())
  if @peeked is some(below) and below.role is :body_text {
    piece.bytes.push('\n')
    piece.headers = mail.read_headers(piece.bytes)
  }

  piece
}

fn Reader.cut<E>(edit self, next_chunk: fn() -> List<u8>? fails E) -> Piece? {
  start = @messages.offset()
  message = try @messages.next(() => next_chunk())
  end = @messages.offset()
  headers = mail.read_headers(message.bytes)
  role = role_of(message, headers, is_first: start == 0)
  stated_end = content_length.stated_end(message.bytes, headers, end)
  Piece { role, bytes: take message.bytes, headers, start, end, stated_end }
}
