// No message is lost for being a duplicate, deleted or cut short.
import ./archive_helpers { alerts_in, length_field, separator, stored, subjects }
import ./helpers { stamp_at }
import ./hops { Hop }

test "a duplicate is still an alert" {
  original = stored("a", "Message-ID: <1@example.com>\nDate: 5 Jan 2027 03:00:00 +0000\n")
  expect subjects(original + original + stored("b") + original) == ["a", "a", "b", "a"]
}

test "a message is still an alert if it's flagged as deleted, or has a folder's counters" {
  flagged = stored(
    "a",
    each("Status: RO\nX-Status: D\n", "X-Mozilla-Status: 0009\n", "X-IMAPbase: 1799118000 3\n"),
  )
  expect subjects(flagged + flagged) == ["a", "a"]
}

test "an archive that's cut short keeps each alert that began, and gives none a wrong time" {
  // Each of these times would still be readable, as another time, if it lost its last bytes.
  time = each(
    "5 Jan 2027 08:40:00 +0530",
    "5 Jan 2027 08:40:00 GMT+0530",
    "5 Jul 2027 08:40:00 MET DST",
    "Tue Jan 5 08:40:00 EST 2027",
  )
  newline = each("\n", "\r\n")
  first = stored("a").replace("\n", newline)
  fields = "{length_field(5)}Received: by mx;\n\t{time}\nDate: {time}\n"
  file = first + stored("db12 is down", fields).replace("\n", newline)
  whole = alerts_in(file)
  expect whole[1].date is not none and whole[1].route.size == 1

  for size in first.size..=file.size {
    alerts = alerts_in(file.bytes[..size])
    expect alerts[0] == whole[0] and alerts.size <= 2
    if size >= first.size + separator.replace("\n", newline).size { expect alerts.size == 2 }
    last = alerts.get(1) else continue
    expect last.date is none or last.date == whole[1].date
    expect last.route.is_empty() or last.route == whole[1].route
    expect last.subject == "" or last.subject == whole[1].subject
  }
}

test "an archive that's cut short keeps every whole line of its last header" {
  header = "{separator}Subject: a\nReceived: by mx; 1 Jan 1970 00:01:00 +0000\n"
  expect alerts_in(header + each("", "Dat", "Date: 1 Jan 1970 05:30:00 +05", "\nbod")) == [
    Alert {
      subject: "a",
      sender: "mx",
      date: none,
      route: [Hop { host: "mx", stamp: stamp_at(60) }],
    },
  ]
}

test "an archive that's cut in a field's second line doesn't give the time in its first" {
  cut = "{separator}Subject: a\nDate: 5 Jan 2027 08:40:00 GMT\n +05"
  expect alerts_in(cut) == [Alert { subject: "a", date: none, route: [] }]
}

// On a terminal, another read would wait for the user to end the input again.
test "the input isn't read again once it has ended" {
  var unread: List<u8>? = "{separator}Subject: a\n{each("", "\nbody\n")}".into_bytes(), reads = 0
  _ = read(() => {
    reads += 1
    unread.take()
  })

  expect reads == 2
}
