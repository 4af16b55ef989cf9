// The grammar of a Received field, whose value is something like
// "from a (comment) by b with ESMTP; Tue, 5 Jan 2027 03:12:00 +0000". Any bytes make a field.
import ./comments
import ./stamps { Stamp }

// The stamp follows the last semicolon, and the words come before it. Neither is ever in a comment.
pub data Field { words: List<Word>, stamp: Stamp? }

// `preceding` is all of the field that comes before the word, comments included.
pub data Word { text: [u8], preceding: [u8] }

// Some relays put a semicolon between their clauses too, as in "from a; by b; id 4F2".
pub fn Word.before_semicolon(self) -> [u8] { @text.cut(';').0 }

const spaces = ascii_set_where(byte => byte.is_space())
const usual_max_words = 16  // Making room for these only saves time.

pub fn parse(value: [u8]) -> Field {
  bare = comments.blank(value)
  semicolon = bare.find_last(';')
  clauses = bare[..semicolon else bare.size]

  var words = List<Word>(), start = clauses.skip(0, spaces)
  words.reserve(usual_max_words)
  while start < clauses.size {
    end = if clauses[start..].find_in(spaces) is some(size) { start + size } else { clauses.size }
    words.push(Word { text: value[start..end], preceding: value[..start] })
    start = clauses.skip(end, spaces)
  }

  Field { words, stamp: if semicolon is some(at) { stamps.parse(value[at + 1..]) } else { none } }
}

// Whether a word is `keyword`, in any case, up to any semicolon in it.
pub fn Field.has_word(self, at: Int, keyword: Str) -> Bool {
  @words.get(at) is some(word) and word.before_semicolon().equals_no_case_ascii(keyword)
}

fn Field.has_whole_word(self, at: Int, keyword: Str) -> Bool {
  @words.get(at) is some(word) and word.text.equals_no_case_ascii(keyword)
}

// Returns the name of the relay that wrote the field, which may be empty.
pub fn Field.relay(self) -> Text {
  // A semicolon ends a clause, so the word after "by;" isn't a name.
  by = @find_by((at, keyword) => @has_whole_word(at, keyword)) else return ""
  name = @words.get(by + 1)?.before_semicolon() else return ""

  // If the relay gave no name, another clause comes next.
  if ["with", "id", "via", "for"].any(keyword => name.equals_no_case_ascii(keyword)) { return "" }
  name.utf8_lossy()
}

// Returns the position of the "by" that ends what the field says of the mail's source.
pub fn Field.source_end(self) -> Size? { @find_by((at, keyword) => @has_word(at, keyword)) }

fn Field.find_by(self, is_keyword: fn(Int, Str) -> Bool) -> Size? {
  // The sending host chooses the name after "from". It could call itself "by", or give no name.
  if is_keyword(0, "from") {
    for at in 2..@words.size - 1 {
      if is_keyword(at, "by") { return at }
    }
  }

  for at in 0..@words.size {
    if is_keyword(at, "by") { return at }
  }

  none
}
