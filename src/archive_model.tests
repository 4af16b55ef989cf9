// Stores generated messages as a mail program would, and expects to read back an alert for each.
import ./alert { Alert }
import ./archive_helpers { read_in_chunks, separator }
import ./helpers { route_of, stamp_at }

table Line        | text: Str {
  date            | "Date: 1 Jan 1970 00:00:10 +0000"
  received        | "Received: by relay;\n\t1 Jan 1970 00:00:20 +0000"
  subject         | "Subject: Disk full"
  sender          | "From: cron@example.com"
  deleted         | "X-Status: D"
  folder_counters | "X-IMAP: 1799118000 0000000003"
  folder_base     | "X-IMAPbase: 1799118000 3"
  quoted_from     | ">From root@db1 Tue Jan  5 03:12:20 2027"
  requoted_from   | ">>From root Tue Jan  5 03:12:19 2027 remote from db1"
}

// The last two would be separators if they were left unquoted, with no length to cover them.
table BodyLine | text: Str {
  blank        | ""
  words        | "Disk full"
  quoted       | ">From here on"
  prose        | "From 03:10:00 until 2000 requests had failed"
  pasted       | "From root@db1 Tue Jan  5 03:12:20 2027"
}

// A false length passes that many later messages, and ends inside the next separator if there is
// one. If it ended just where a message does, nothing could tell it from a true one.
type Length = unstated | exact | too_long(passed: MessageCount, overshoot: Overshoot)
type MessageCount = Int where 0 <= it <= 3
type Overshoot = Int where 5 <= it <= 40

data Mail { header: List<Line>, body: List<BodyLine>, length: Length }

// `later` is the messages that come after this one, as they're stored.
fn Mail.stored(self, later: [Text], newline: Str) -> Text {
  var body = ""
  for line in @body {
    // Mutt and Dovecot give the exact length in place of quoting.
    if @length is not :exact and line is :quoted | :prose | :pasted { body.add(">") }
    body.add(line.text + newline)
  }

  length_field = match @length {
    :unstated => ""
    :exact => "Content-Length: {body.size}\n"
    :too_long(passed, overshoot) =>
      "Content-Length: {body.size + later.first_items(passed).join("").size + overshoot}\n"
  }

  header = "{separator}{length_field}" + @header.map(line => "{line.text}\n").join("")
  "{header.replace("\n", newline)}{newline}{body}{newline}"
}

fn store_all(mails: [Mail], newline: Str) -> Text {
  var messages = List<Text>()
  for mail in reverse mails { messages.insert(0, mail.stored(messages, newline)) }
  messages.join("")
}

fn expected_alert(mail: Mail) -> Alert {
  Alert {
    subject: if mail.header.has(:subject) { "Disk full" } else { "" },
    sender: if mail.header.has(:received) { "relay" } else { "" },
    date: if mail.header.has(:date) { stamp_at(10) } else { none },
    route: route_of(List.filled(mail.header.count(line => line == :received), 20)),
  }
}

test "each stored message is one alert, whatever is in it" (mails: List<Mail>) {
  file = store_all(mails, each("\n", "\r\n"))
  expect read_in_chunks(file, 1 << 20).alerts == mails.map(mail => expected_alert(mail))
}
