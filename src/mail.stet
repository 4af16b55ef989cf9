// Reads an alert from a message's header. Whatever the bytes are, they make an alert.
import extra/mime
import ./alert { Alert, Unstamped }
import ./hops { Hop }
import ./stamps { Stamp }

// Returns the size of the header, with the blank line that ends it.
pub fn header_size(message: [u8]) -> Size {
  claim result <= message.size

  var rest = message
  while rest.cut('\n') is (line, some(after)) {
    rest = after
    if is_blank(line) { return message.size - rest.size }
  }

  message.size
}

pub fn read_headers(message: [u8]) -> mime.Headers {
  size = header_size(message)
  var header = List<u8>(), field_start = 0
  header.reserve(size)
  for line in message[..size].split_inclusive('\n') {
    if line is not [' ' | '\t', ..] { field_start = header.size }

    // A last line with no line ending may have been cut short, so its whole field is left out.
    // What remains of that could still be readable and wrong, as +05 is for +0530.
    if not line.ends_with("\n") {
      header.truncate(field_start)
      break
    }

    // A quoted separator from another mailbox becomes a field of its own, as Postfix makes it.
    // Otherwise it would end the header, or be read as more of the field above it.
    if line.starts_with(">") and line.trim_start_chars(">").starts_with("From ") {
      header.extend("X-Mailbox-Line: ")
    }

    header.extend(line)
  }

  mime.Headers.parse(header)
}

// Whether there's any field that `read_alert` uses.
pub fn has_alert_field(headers: mime.Headers) -> Bool {
  ["date", "received", "subject"].any(name => headers.get(name) is not none)
}

// Returns what follows the lines that `read_headers` read. A stray line can end those early.
pub fn body(message: [u8], headers: mime.Headers) -> [u8] {
  var rest = message
  for _ in 0..headers.raw.count(byte => byte == '\n') {
    rest = rest.cut('\n').1 else panic("a header's lines are its message's first lines")
  }

  rest
}

// `line` has no LF.
pub fn is_blank(line: [u8]) -> Bool { line is [] | ['\r'] }

pub fn read_alert(headers: mime.Headers) -> Alert {
  var route = List<Hop>(), unstamped = List<Unstamped>()

  // Each relay puts its field on top, so the last one is the first hop.
  fields = headers.get_all("received")
  for field in reverse fields {
    (host, found) = read_received(field)
    match found {
      some(stamp) => route.push(Hop { host, stamp })
      none => unstamped.push(Unstamped { host, hops_before: route.size })
    }
  }

  Alert {
    subject: headers.get_text("subject") else "",
    sender: if fields.last() is some(first_hop) { read_sender(first_hop) } else { "" },
    date: if headers.get("date") is some(value) { stamps.parse(value) } else { none },
    route,
    unstamped,
  }
}

// Reads a value such as "from a (comment) by b with ESMTP; Tue, 5 Jan 2027 03:12:00 +0000", and
// returns the relay that wrote it, which may be empty, and its stamp.
fn read_received(value: [u8]) -> (Text, Stamp?) {
  bare = blank_comments(value)
  semicolon = bare.find_last(';') else return (receiving_host(bare), none)
  (receiving_host(bare[..semicolon]), stamps.parse(value[semicolon + 1..]))
}

// Returns the host that an alert came from, which may be empty, given its first hop's field.
fn read_sender(value: [u8]) -> Text {
  bare = blank_comments(value)
  clauses = bare.cut_last(';').0
  words = clauses.words().map(word => word.cut(';').0)
  began_on_relay = not has_word(words, 0, "from")
    or has_word(words, 1, "localhost")
    or says_with_local(words)
    or has_local_source(value, clauses, words)
  if began_on_relay { return receiving_host(clauses) }

  // If the sender gave no name, the relay's own clause comes next. But it could call itself "by".
  name = words.get(1) else return ""
  if find_by(words) == 1 { return "" }
  name.utf8_lossy()
}

// Whether what comes before the field's "by" says that the mail came from the relay's own machine.
// `clauses` is the start of `value`, with its comments blanked, and `words` has its words.
fn has_local_source(value: [u8], clauses: [u8], words: [[u8]]) -> Bool {
  by = find_by(words) else return false
  relay_clauses = clauses.words_n(by + 1).get(by) else panic("`words` is from `clauses`")
  source_size = clauses.trim_end().size - relay_clauses.size
  source = value.slice(0, source_size) else panic("`clauses` is the start of `value`")
  has_only_loopback_addresses(source)
    or has_uid_comment(source)
    or (by == 4 and words[..by].join(" ").equals_no_case_ascii("from mail pickup service"))
}

// A remote sender can call itself [127.0.0.1], but then the relay adds its real address.
fn has_only_loopback_addresses(source: [u8]) -> Bool {
  var rest = source, has_address = false
  while rest.cut(']') is (before, some(after)) {
    rest = after
    address = before.cut_last('[').1 else continue
    if not is_loopback(address) { return false }
    has_address = true
  }

  has_address
}

fn is_loopback(address: [u8]) -> Bool {
  address.starts_with("127.") or address == "::1" or address.equals_no_case_ascii("IPv6:::1")
}

const ends_comment_word = ascii_set(" \t\r\n()")

fn has_uid_comment(source: [u8]) -> Bool {
  find_comments(source).0.any(((start, end)) => {
    source[start + 1..end].trim_start().cut_in(ends_comment_word).0.equals_no_case_ascii("uid")
  })
}

// Exim also writes "with local-esmtp" and the like for mail from its own machine.
fn says_with_local(words: [[u8]]) -> Bool {
  for at, word in words {
    if has_word(words, at - 1, "with") and word.cut('-').0.equals_no_case_ascii("local") {
      return true
    }
  }

  false
}

fn has_word(words: [[u8]], at: Int, expected: Str) -> Bool {
  words.get(at) is some(word) and word.equals_no_case_ascii(expected)
}

fn receiving_host(clauses: [u8]) -> Text {
  words = clauses.words().list()
  by = find_by(words) else return ""
  word = words.get(by + 1) else return ""
  host = word.cut(';').0

  // If the relay gave no name, another clause comes next.
  if ["with", "id", "via", "for"].any(keyword => host.equals_no_case_ascii(keyword)) { return "" }
  host.utf8_lossy()
}

// Returns the position of the word that begins the relay's own clause.
fn find_by(words: [[u8]]) -> Size? {
  // The sending host chooses the name after "from". It could call itself "by", or give no name.
  if has_word(words, 0, "from") {
    for at in 2..words.size - 1 {
      if has_word(words, at, "by") { return at }
    }
  }

  words.find_where(word => word.equals_no_case_ascii("by"))
}

// Replaces every byte of a comment with a space, and so too a parenthesis that's never closed.
fn blank_comments(value: [u8]) -> List<u8> {
  (comments, unclosed) = find_comments(value)
  var bare = copy value, blanked_from = value.size
  for (start, end) in reverse comments {
    if start > blanked_from { continue }  // It's nested in the last one.
    for at in start..=end { bare[at] = ' ' }
    blanked_from = start
  }

  for at in unclosed { bare[at] = ' ' }
  bare
}

// Returns the positions of each comment's parentheses, in the order that they close, and of those
// that are never closed. Comments nest, and may hold a semicolon or "by". A parenthesis that's
// never closed begins none, or one in the sender's name could hide the stamp.
fn find_comments(value: [u8]) -> (List<(Size, Size)>, List<Size>) {
  claim every comment in result.0 { comment.0 < comment.1 < value.size }
  claim every at in result.1 { at < value.size }

  var comments = List<(Size, Size)>(), open = List<Size>(), escaped_at = -1
  for at, byte in value {
    if byte is not '(' | ')' | '\\' or at == escaped_at { continue }
    if byte == '(' {
      open.push(at)
    } else if byte == ')' {
      if open.pop() is some(start) { comments.push((start, at)) }
    } else if not open.is_empty() {
      escaped_at = at + 1
    }
  }

  (comments, open)
}
