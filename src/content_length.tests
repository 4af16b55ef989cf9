// Which separators a Content-Length makes part of a body.
import server/scenarios
import ./archive_helpers { length_field, sent_at, separator, stored, subjects }
import ./command { expect_run, printed }

// Mutt and Dovecot store a body this way.
test "an unquoted From line in a body of the stated length doesn't begin an alert" {
  newline = each("\n", "\r\n")
  line = each("From 03:10:00 until 2000 requests had failed\n", separator[..])
  body = each("", "text\n", "text\n\n") + line + each("", "Host: db1\n", "\n{line}text\n")
  first = stored("a", length_field(body.replace("\n", newline).size), body)

  // The last message has nothing but its date and its place after the body to show that it's a
  // message.
  expect subjects("{first}{first}{separator}".replace("\n", newline)) == ["a", "a", ""]
}

test "an unquoted separator begins an alert if no Content-Length covers it" {
  expect subjects(stored("a", each("", length_field(5)), "text\n\n{separator}text\n")) == ["a", ""]
}

test "a message that's pasted into a body is an alert, and the rest of that body isn't" {
  line = each("From 03:10:00 until 2000 requests had failed\n", separator[..])
  body = stored("pasted", length_field(5)) + "{line}text\n"
  expect subjects(stored("a", "Content-Length:  {body.size} \n", body) + stored("b"))
    == ["a", "pasted", "b"]
}

test "a Content-Length that ends at a later separator doesn't hide the alert in between" {
  // The last line ending is the blank line that comes before a separator.
  between = stored("b", each("", length_field(5)))
  first = stored("a", length_field("body\n\n{between}".size - 1))
  expect subjects(first + between + stored("c")) == ["a", "b", "c"]
  expect subjects(first + between) == ["a", "b"]
}

test "a Date, a Received field or a Subject is enough to get an alert past a Content-Length" {
  field = each("Date: soon", "received: by mx", "Subject:")
  expect subjects(stored("a", length_field(9999)) + "{separator}{field}\n\nbody\n") == ["a", ""]
}

test "no Content-Length hides an alert or adds one" {
  length = each("-1", "", "many", "9223372036854775807", "99999999999999999999", "{each(0..200)}")
  expect subjects(stored("a", "Content-Length: {length}\n") + stored("b") + stored("c"))
    == ["a", "b", "c"]
}

test "a false Content-Length doesn't hide an alert that has no Date, Received field or Subject" {
  bare = "{separator}From: cron@example.com\n\nDisk full\n\n"
  expect subjects(stored("a", length_field(9999)) + bare + stored("b")) == ["a", "", "b"]
}

test "a true length covers a dated separator, and a false one doesn't" with scenarios {
  log = "The log begins:\n\n{separator}Host: db1\n"
  archive = stored("True length", sent_at("03:10") + length_field(log.size), log)
    + stored("False length", sent_at("03:20") + length_field(9999))
    + "{separator}To: oncall@example.com\n\nbody\n\n"
    + stored("Last", sent_at("03:30"))
  stdout = """
    Timeline: 4 alerts (times in UTC, tolerance 30s)

    (unknown)           to (unknown)            #3  (no subject)
        dated      (no readable Date)

    2027-01-05 03:09:30 to 2027-01-05 03:10:30  #1  True length
        dated      2027-01-05 03:10:00  db1
        trusted    2027-01-05 03:10:01  relay

    2027-01-05 03:19:30 to 2027-01-05 03:20:30  #2  False length
        dated      2027-01-05 03:20:00  db1
        trusted    2027-01-05 03:20:01  relay

    2027-01-05 03:29:30 to 2027-01-05 03:30:30  #4  Last
        dated      2027-01-05 03:30:00  db1
        trusted    2027-01-05 03:30:01  relay

    """
  expect_run("", archive, printed(stdout))
}

test "a length may begin inside another, and end after it" {
  bare = "{separator}\ntext\n\n"
  last = stored("b", length_field(5 + 2 * bare.size)) + bare
  first = stored("a", length_field(5 + bare.size + last.size))
  expect subjects(bare + first + bare + last + bare + bare) == ["", "a", "b", ""]
}
