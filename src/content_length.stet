// Finds the parts of an archive that a Content-Length field makes part of a body.
//
// Mutt and Dovecot give a body's length in place of quoting its From lines. But a sender can write
// that field too, so a length is only believed once it has ended where a message does. Every
// position here is an offset into the archive.
import extra/mime
import ./mail

// `start` is included, and `end` is excluded.
pub data Span { start: Size, end: Size }

// Returns where the Content-Length says that a message ends, unless that's before `message_end`.
pub fn stated_end(message: [u8], headers: mime.Headers, message_end: Size) -> Int? {
  field = try headers.get("content-length")
  length = try Size.of(try field.trim().parse_digits(10))
  unread = try Size.of(length - (message.size - mail.header_size(message)))
  message_end + unread
}

pub type Coverage {
  unconfirmed: Map<Int, Size> = Map(),  // from a stated end to the start of what it would cover
  confirmed: List<Span> = [],           // in order of both start and end
}

pub fn Coverage.new() -> Coverage { Coverage {} }

// A blank line may follow a body. Content-Length doesn't count it, and a message's end does.
const max_blank_line_bytes = 2

// Takes note of the next message in the archive.
pub fn Coverage.add(edit self, message_end: Size, stated: Int?) {
  if stated is some(end) { _ = @unconfirmed.get_or_insert(end, message_end) }
  if @is_settled() { return }  // This only saves time.

  for end in message_end - max_blank_line_bytes..=message_end + max_blank_line_bytes {
    start = @unconfirmed.swap_remove(end) else continue
    if start < message_end { @confirm(Span { start, end: message_end }) }
  }
}

fn Coverage.confirm(edit self, span: Span) {
  while @confirmed.last() is some(inner) and inner.start >= span.start { _ = @confirmed.pop() }
  @confirmed.push(span)
}

// Whether no length is waiting to be confirmed, so that none of them can cover anything more.
pub fn Coverage.is_settled(self) -> Bool { @unconfirmed.is_empty() }

pub fn Coverage.covers(self, offset: Size) -> Bool {
  next = @confirmed.partition_point(span => span.end <= offset)
  @confirmed.get(next) is some(span) and span.start <= offset
}
