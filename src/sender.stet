// Decides which host an alert came from, and so whose clock gave its Date.
import ./comments
import ./received { Field }

// The name may be empty.
pub fn name(first_hop: Field) -> Text {
  if began_on_relay(first_hop) { return first_hop.relay() }

  // If the sender gave no name, the relay's own clause comes next. But it could call itself "by".
  word = first_hop.words.get(1) else return ""
  if first_hop.source_end() == 1 { return "" }
  word.before_semicolon().utf8_lossy()
}

fn began_on_relay(field: Field) -> Bool {
  not field.has_word(0, "from")
    or field.has_word(1, "localhost")
    or says_with_local(field)
    or has_local_source(field)
}

// Exim also writes "with local-esmtp" and the like for mail from its own machine.
fn says_with_local(field: Field) -> Bool {
  for at, word in field.words {
    if field.has_word(at - 1, "with")
        and word.before_semicolon().cut('-').0.equals_no_case_ascii("local") {
      return true
    }
  }

  false
}

// Whether what comes before the field's "by" says that the mail came from the relay's own machine.
fn has_local_source(field: Field) -> Bool {
  by = field.source_end() else return false
  source = field.words[by].preceding
  is_iis_pickup = by == 4
    and field.has_word(1, "mail")
    and field.has_word(2, "pickup")
    and field.has_word(3, "service")
  has_only_loopback_addresses(source) or has_uid_comment(source) or is_iis_pickup
}

// A remote sender can call itself [127.0.0.1], but then the relay adds its real address.
fn has_only_loopback_addresses(source: [u8]) -> Bool {
  var rest = source, has_address = false
  while rest.cut(']') is (before, some(after)) {
    rest = after
    address = before.cut_last('[').1 else continue
    if not is_loopback(address) { return false }
    has_address = true
  }

  has_address
}

fn is_loopback(address: [u8]) -> Bool {
  address.starts_with("127.") or address == "::1" or address.equals_no_case_ascii("IPv6:::1")
}

const ends_comment_word = ascii_set(" \t\r\n()")

fn has_uid_comment(source: [u8]) -> Bool {
  comments.find(source).comments.any(comment => {
    text = source[comment.open + 1..comment.close]
    text.trim_start().cut_in(ends_comment_word).0.equals_no_case_ascii("uid")
  })
}
