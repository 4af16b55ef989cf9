// Which separators a Content-Length makes part of a body.
import ./archive_helpers { length_field, separator, stored, subjects }

// Mutt and Dovecot store a body this way.
test "an unquoted From line in a body of the stated length doesn't begin an alert" {
  newline = each("\n", "\r\n")
  line = each("From 03:10:00 until 2000 requests had failed\n", separator[..])
  body = each("", "text\n", "text\n\n") + line + each("", "Host: db1\n", "\n{line}text\n")
  first = stored("a", length_field(body.replace("\n", newline).size), body)

  // The last message has nothing but its date and its place after the body to show that it's a
  // message.
  expect subjects("{first}{first}{separator}".replace("\n", newline)) == ["a", "a", ""]
}

test "an unquoted separator begins an alert if no Content-Length covers it" {
  expect subjects(stored("a", each("", length_field(5)), "text\n\n{separator}text\n")) == ["a", ""]
}

test "a message that's pasted into a body is an alert, and the rest of that body isn't" {
  line = each("From 03:10:00 until 2000 requests had failed\n", separator[..])
  body = stored("pasted", length_field(5)) + "{line}text\n"
  expect subjects(stored("a", "Content-Length:  {body.size} \n", body) + stored("b"))
    == ["a", "pasted", "b"]
}

test "a Content-Length that ends at a later separator doesn't hide the alert in between" {
  // The last line ending is the blank line that comes before a separator.
  between = stored("b", each("", length_field(5)))
  first = stored("a", length_field("body\n\n{between}".size - 1))
  expect subjects(first + between + stored("c")) == ["a", "b", "c"]
  expect subjects(first + between) == ["a", "b"]
}

test "a Date, a Received field or a Subject is enough to get an alert past a Content-Length" {
  field = each("Date: soon", "received: by mx", "Subject:")
  expect subjects(stored("a", length_field(9999)) + "{separator}{field}\n\nbody\n") == ["a", ""]
}

test "no Content-Length hides an alert or adds one" {
  length = each("-1", "", "many", "9223372036854775807", "99999999999999999999", "{each(0..200)}")
  expect subjects(stored("a", "Content-Length: {length}\n") + stored("b") + stored("c"))
    == ["a", "b", "c"]
}

test "a false Content-Length doesn't hide an alert that has no Date, Received field or Subject" {
  bare = "{separator}From: cron@example.com\n\nDisk full\n\n"
  expect subjects(stored("a", length_field(9999)) + bare + stored("b")) == ["a", "", "b"]
}
