import server/scenarios
import ./archive_helpers { alert_of, alerts_in, prose, sent_at, separator, stored, subjects }
import ./command { expect_run, printed }
import ./helpers { epoch, one_minute_in, stamp_at }

const message = """
  Received: from relay (relay [192.0.2.1])
  \tby inbox (Postfix) with ESMTP id 4F2;
  \tWed, 31 Dec 1969 16:00:30 -0800 (PST)
  Received: by scanner; soon
  RECEIVED: by relay; 1 Jan 1970 05:30:20 +0530
  X-Received: by other; 1 Jan 1970 00:00:01 +0000
  Date: Thu, 1 Jan 1970 00:00:10 GMT
  Subject: =?utf-8?q?Caf=C3=A9?= is down

  Received: by body; 1 Jan 1970 00:00:02 +0000
  """

test "hops are read from the bottom up, with their zones applied" {
  expect alert_of(message.replace("\n", each("\n", "\r\n"))) == Alert {
    subject: "Café is down",
    sender: "relay",
    date: stamp_at(10),
    route: [Hop { host: "relay", stamp: stamp_at(20) }, Hop { host: "inbox", stamp: stamp_at(30) }],
    unstamped: [Unstamped { host: "scanner", hops_before: 1 }],
  }
}

expect alert_of("") == Alert { date: none, route: [] }

test "the first of two Date fields counts, even if it's the later one or can't be read" {
  expect alert_of(
    "Date: {one_minute_in}\nDate: {each(epoch, "1 Jan 1971 00:00 GMT", "soon")}\n"
  ).date == stamp_at(60)
  expect alert_of("Date: soon\nDate: {one_minute_in}\n").date is none
}

test "damaged mail is still read" (position: u16, new_byte: u8?) {
  var bytes = copy message.bytes
  index = Int(position) % bytes.size
  if new_byte is some(byte) { bytes[index] = byte } else { bytes.truncate(index) }
  _ = alert_of(bytes)
}

// A cut just after a line ending is left out, since the header then looks whole.
test "a header that's cut in the middle of a line gives no part of that line's field" {
  time = each("5 Jan 2027 08:40:00 GMT +0530", "5 Jul 2027 08:40:00 MET DST")
  field = each("Date: {time}", "Received: by mx; {time}", "Subject: db1 is not down")
  newline = each("\n", "\r\n")
  header = field.replace(" ", newline + each(" ", "\t")) + newline
  whole = alert_of(header)
  expect whole != alert_of("") and whole.unstamped.is_empty()

  for size in 1..header.size {
    if header[size - 1] != '\n' { expect alert_of(header.bytes[..size]) == alert_of("") }
  }
}

test "a From line that isn't quoted doesn't join the next message's fields to a header" {
  expect alert_of("Subject: a\nFrom root\nDate: {epoch}\n") == alert_of("Subject: a\n")
}

test "a quoted separator above a header doesn't hide the header" {
  expect subjects(stored("a", ">{separator}")) == ["a"]
}

// A relay that's given a message with its separator quotes that line, and adds its own field above.
test "a quoted separator in a header costs the alert no hop and no Date" {
  hop = "Received: by mx; 1 Jan 1970 00:01:00 +0000\n"
  fields = each("{hop}>{separator}", ">>{separator}{hop}") + "Date: 1 Jan 1970 00:00:50 +0000\n"
  expect alerts_in(stored("a", fields)) == [
    Alert {
      subject: "a",
      sender: "mx",
      date: stamp_at(50),
      route: [Hop { host: "mx", stamp: stamp_at(60) }],
    },
  ]
}

test "a header is read past a stray line or a quoted separator, but not past a cut" with scenarios {
  stray = "Subject: Stray line\nTo: oncall@example.com,\ndba@example.com\n{sent_at("03:10")}"
  cut = sent_at("03:30").replace("03:30:00 +0000\n", "09:00:00 +05")
  archive = "{separator}{stray}\n{prose}\n"
    + stored("Quoted separator", sent_at("03:20").replace("Date:", ">{separator}Date:"))
    + "{separator}Subject: Cut short\n{cut}"
  stdout = """
    Timeline: 3 alerts (times in UTC, tolerance 30s)

    (unknown)           to 2027-01-05 03:30:31  #3  Cut short
        dated      (no readable Date)  db1
        trusted    2027-01-05 03:30:01  relay

    2027-01-05 03:09:30 to 2027-01-05 03:10:30  #1  Stray line
        dated      2027-01-05 03:10:00  db1
        trusted    2027-01-05 03:10:01  relay

    2027-01-05 03:19:30 to 2027-01-05 03:20:30  #2  Quoted separator
        dated      2027-01-05 03:20:00  db1
        trusted    2027-01-05 03:20:01  relay

    """
  expect_run("", archive, printed(stdout))
}
