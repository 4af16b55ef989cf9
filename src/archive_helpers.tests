// Writes archives for tests, and reads them back.
import ./alert { Alert }
import ./archive
import ./hiding { HidingPlace }
import ./mail

pub const separator = "From alerts@example.com Tue Jan  5 03:12:21 2027\n"

// A line of a body that the mbox library takes for a separator.
pub const prose = "From 10.0.0.1:8080 we got 1200 errors\n"

// An alert whose separator is malformed.
pub const hidden_alert = "From MAILER-DAEMON\nReceived: by mx; soon\n\n"

pub const folder_subject = "DON'T DELETE THIS MESSAGE -- FOLDER INTERNAL DATA"
pub const folder_counters = "X-IMAP: 1799118000 0000000003\n"

pub const folder_data =
  "{separator}Subject: {folder_subject}\n{folder_counters}\nThis isn't mail.\n\n"

pub fn length_field(size: Int) -> Text { "Content-Length: {size}\n" }

// Returns a message as it's stored, with its separator. Each line of the arguments ends in LF.
pub fn stored(subject: Str, fields: Str = "", body: Str = "body\n") -> Text {
  "{separator}{fields}Subject: {subject}\n\n{body}\n"
}

// The fields of an alert that db1 sent at a minute such as "03:10", and its relay got a second
// later.
pub fn sent_at(minute: Str) -> Text {
  "Received: from db1 by relay; Tue, 5 Jan 2027 {minute}:01 +0000\n"
    + "Date: Tue, 5 Jan 2027 {minute}:00 +0000\n"
}

// `headers` has a blank line between one message's header and the next.
pub fn archive_of(headers: Str) -> Text {
  headers.split_text("\n\n")
    .filter(header => not header.is_empty())
    .map(header => "{separator}{header}\n\nbody\n\n")
    .join("")
}

pub fn read_in_chunks(file: [u8], chunk_size: Int) -> archive.Contents {
  var start = 0
  archive.read(() => {
    if start == file.size { return none }
    chunk = copy file[start..min(start + chunk_size, file.size)]
    start += chunk.size
    chunk
  })
}

pub fn alerts_in(file: [u8]) -> List<Alert> { read_in_chunks(file, 64).alerts }

// Returns the alerts' subjects, which mustn't depend on how the archive arrives.
pub fn subjects(file: Str) -> List<Text> {
  contents = read_in_chunks(file, 1 << 20)
  expect read_in_chunks(file, 1) == contents
  contents.alerts.map(alert => alert.subject)
}

pub fn hiding_places(file: Str) -> List<HidingPlace> { read_in_chunks(file, 1 << 20).hiding_places }

pub fn alert_of(message: [u8]) -> Alert { mail.read_alert(mail.read_headers(message)) }

// web1 is 2 minutes fast, db1 is 10 minutes slow, and the filter is an hour fast.
pub const three_wrong_clocks = archive_of("""
  Received: from relay by inbox; Tue, 5 Jan 2027 03:12:02 +0000
  Received: from web1 by relay; Tue, 5 Jan 2027 03:12:01 +0000
  Date: Tue, 5 Jan 2027 03:14:00 +0000
  Subject: Checkout is returning 500s

  Received: from filter by inbox; Tue, 5 Jan 2027 03:13:04 +0000
  Received: from relay by filter; Tue, 5 Jan 2027 04:13:03 +0000
  Received: from db1 by relay; Tue, 5 Jan 2027 03:13:02 +0000
  Received: by db1 (Postfix, from userid 0); Tue, 5 Jan 2027 03:03:00 +0000
  Date: Tue, 5 Jan 2027 03:03:00 +0000
  Subject: Disk full

  Received: from Relay by inbox; Tue, 5 Jan 2027 03:11:35 +0000
  Received: from WEB1 by Relay; Tue, 5 Jan 2027 03:11:05 +0000
  Date: Mon, 4 Jan 2027 19:13:00 -0800
  Subject: Checkout is slow
  """)
