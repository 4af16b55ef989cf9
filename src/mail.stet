// Reads an alert from a message's header. Whatever the bytes are, they make an alert.
import extra/mime
import ./alert { Alert, Unstamped }
import ./hops { Hop }
import ./received
import ./sender
import ./stamps

// Returns the size of the header, with the blank line that ends it.
pub fn header_size(message: [u8]) -> Size {
  claim result <= message.size

  var rest = message
  while rest.cut('\n') is (line, some(after)) {
    rest = after
    if is_blank(line) { return message.size - rest.size }
  }

  message.size
}

pub fn read_headers(message: [u8]) -> mime.Headers {
  size = header_size(message)
  var header = List<u8>(), field_start = 0
  header.reserve(size)
  for line in message[..size].split_inclusive('\n') {
    if line is not [' ' | '\t', ..] { field_start = header.size }

    // A last line with no line ending may have been cut short, so its whole field is left out.
    // What remains of that could still be readable and wrong, as +05 is for +0530.
    if not line.ends_with("\n") {
      header.truncate(field_start)
      break
    }

    // A quoted separator from another mailbox becomes a field of its own, as Postfix makes it.
    // Otherwise it would end the header, or be read as more of the field above it.
    if line.starts_with(">") and line.trim_start_chars(">").starts_with("From ") {
      header.extend("X-Mailbox-Line: ")
    }

    header.extend(line)
  }

  mime.Headers.parse(header)
}

// Whether there's any field that `read_alert` uses.
pub fn has_alert_field(headers: mime.Headers) -> Bool {
  ["date", "received", "subject"].any(name => headers.get(name) is not none)
}

// Returns what follows the lines that `read_headers` read. A stray line can end those early.
pub fn body(message: [u8], headers: mime.Headers) -> [u8] {
  if message.strip_prefix(headers.raw) is some(rest) { return rest }

  // A quoted separator was rewritten, so the header's size has changed but not its number of lines.
  var rest = message
  for _ in 0..headers.raw.count(byte => byte == '\n') {
    rest = rest.cut('\n').1 else panic("a header's lines are its message's first lines")
  }

  rest
}

// `line` has no LF.
pub fn is_blank(line: [u8]) -> Bool { line is [] | ['\r'] }

pub fn read_alert(headers: mime.Headers) -> Alert {
  var sender_name = "", route = List<Hop>(), unstamped = List<Unstamped>()

  // Each relay puts its field on top, so the last one is the first hop.
  values = headers.get_all("received")
  for at, value in reverse values {
    field = received.parse(value)
    if at == values.size - 1 { sender_name = sender.name(field) }
    match field.stamp {
      some(stamp) => route.push(Hop { host: field.relay(), stamp })
      none => unstamped.push(Unstamped { host: field.relay(), hops_before: route.size })
    }
  }

  Alert {
    subject: headers.get_text("subject") else "",
    sender: sender_name,
    date: if headers.get("date") is some(value) { stamps.parse(value) } else { none },
    route,
    unstamped,
  }
}
