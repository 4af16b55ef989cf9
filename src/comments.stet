// Finds the comments in a field's value. They're in parentheses, can nest, and may hold a semicolon
// or "by". A parenthesis that's never closed begins none, or one in the sender's name could hide
// the stamp.

// The positions of a comment's parentheses.
pub data Comment { open: Size, close: Size }

// `comments` is in the order that they close.
pub data Parentheses { comments: List<Comment>, unclosed: List<Size> }

pub fn find(value: [u8]) -> Parentheses {
  claim every comment in result.comments { comment.open < comment.close < value.size }
  claim every at in result.unclosed { at < value.size }

  var comments = List<Comment>(), unclosed = List<Size>(), escaped_at = -1
  for at, byte in value {
    if byte is not '(' | ')' | '\\' or at == escaped_at { continue }
    if byte == '(' {
      unclosed.push(at)
    } else if byte == ')' {
      if unclosed.pop() is some(open) { comments.push(Comment { open, close: at }) }
    } else if not unclosed.is_empty() {
      escaped_at = at + 1
    }
  }

  Parentheses { comments, unclosed }
}

// Replaces every byte of a comment with a space, and so too a parenthesis that's never closed.
pub fn blank(value: [u8]) -> List<u8> {
  claim result.size == value.size

  found = find(value)
  var bare = copy value, blanked_from = value.size
  for comment in reverse found.comments {
    if comment.open > blanked_from { continue }  // It's nested in the last one.
    for at in comment.open..=comment.close { bare[at] = ' ' }
    blanked_from = comment.open
  }

  for at in found.unclosed { bare[at] = ' ' }
  bare
}
