import ./archive_helpers {
  alerts_in, folder_counters, folder_subject, hidden_alert, hiding_places, length_field, prose,
  separator, stored, subjects,
}
import ./helpers { stamp_at }
import ./hops { Hop }

test "a duplicate is still an alert" {
  original = stored("a", "Message-ID: <1@example.com>\nDate: 5 Jan 2027 03:00:00 +0000\n")
  expect subjects(original + original + stored("b") + original) == ["a", "a", "b", "a"]
}

test "a message is still an alert if it's flagged as deleted, or has a folder's counters" {
  flagged = stored(
    "a",
    each("Status: RO\nX-Status: D\n", "X-Mozilla-Status: 0009\n", "X-IMAPbase: 1799118000 3\n"),
  )
  expect subjects(flagged + flagged) == ["a", "a"]
}

test "a message with no header is still an alert, and its separator's date isn't used" {
  expect alerts_in("{separator}\n{separator}\nbody\n")
    == List.filled(2, Alert { date: none, route: [] })
}

test "a body line that only resembles a separator doesn't begin an alert" {
  line = each(
    "From the load balancer's logs:\n",
    "From 10.0.0.1 icmp_seq=1 Destination Host Unreachable\n",
    "From root\n",
    "From: alerts@example.com\n",
    ">From here on\n",
    ">{separator}",
    ">>{separator}",
    " {separator}",
  )
  body = "{each("", "text\n", "text\n\n")}{line}Subject: quoted\n"
  file = stored("a", body: body) + stored("b")
  expect subjects(file.replace("\n", each("\n", "\r\n"))) == ["a", "b"]
}

test "the separators of common mail programs begin an alert, even with no blank line before" {
  line = each(
    separator[..],
    "From - Tue Jan 05 03:12:21 2027\n",
    "From 1790000000000000000@xxx Tue Jan 05 03:12:21 +0000 2027\n",
    "From MAILER-DAEMON Tue Jan  5 03:12:21 2027\n",
    "From alerts@example.com\n",
  )
  expect subjects("{line}Subject: a\n\nbody\n{each("\n", "")}{line}Subject: b\n") == ["a", "b"]
}

test "a quoted separator above a header doesn't hide the header" {
  expect subjects(stored("a", ">{separator}")) == ["a"]
}

test "a Content-Length that ends at a later separator doesn't hide the alert in between" {
  // The last line ending is the blank line that comes before a separator.
  between = stored("b", each("", length_field(5)))
  first = stored("a", length_field("body\n\n{between}".size - 1))
  expect subjects(first + between + stored("c")) == ["a", "b", "c"]
  expect subjects(first + between) == ["a", "b"]
}

test "a Date, a Received field or a Subject is enough to get an alert past a Content-Length" {
  field = each("Date: soon", "received: by mx", "Subject:")
  expect subjects(stored("a", length_field(9999)) + "{separator}{field}\n\nbody\n") == ["a", ""]
}

test "no Content-Length hides an alert or adds one" {
  length = each("-1", "", "many", "9223372036854775807", "99999999999999999999", "{each(0..200)}")
  expect subjects(stored("a", "Content-Length: {length}\n") + stored("b") + stored("c"))
    == ["a", "b", "c"]
}

// Mutt and Dovecot store a body this way.
test "an unquoted From line in a body of the stated length doesn't begin an alert" {
  newline = each("\n", "\r\n")
  line = each("From 03:10:00 until 2000 requests had failed\n", separator[..])
  body = each("", "text\n", "text\n\n") + line + each("", "Host: db1\n", "\n{line}text\n")
  first = stored("a", length_field(body.replace("\n", newline).size), body)

  // The last message has nothing but its date and its place after the body to show that it's a
  // message.
  expect subjects("{first}{first}{separator}".replace("\n", newline)) == ["a", "a", ""]
}

test "a message that's pasted into a body is an alert, and the rest of that body isn't" {
  line = each("From 03:10:00 until 2000 requests had failed\n", separator[..])
  body = stored("pasted", length_field(5)) + "{line}text\n"
  expect subjects(stored("a", "Content-Length:  {body.size} \n", body) + stored("b"))
    == ["a", "pasted", "b"]
}

test "an unquoted separator begins an alert if no Content-Length covers it" {
  expect subjects(stored("a", each("", length_field(5)), "text\n\n{separator}text\n")) == ["a", ""]
}

test "an archive that's cut short keeps each alert that began, and gives none a wrong time" {
  // Each of these times would still be readable, as another time, if it lost its last bytes.
  time = each(
    "5 Jan 2027 08:40:00 +0530",
    "5 Jan 2027 08:40:00 GMT+0530",
    "5 Jul 2027 08:40:00 MET DST",
    "Tue Jan 5 08:40:00 EST 2027",
  )
  newline = each("\n", "\r\n")
  first = stored("a").replace("\n", newline)
  fields = "{length_field(5)}Received: by mx;\n\t{time}\nDate: {time}\n"
  file = first + stored("db12 is down", fields).replace("\n", newline)
  whole = alerts_in(file)
  expect whole[1].date is not none and whole[1].route.size == 1

  for size in first.size..=file.size {
    alerts = alerts_in(file.bytes[..size])
    expect alerts[0] == whole[0] and alerts.size <= 2
    if size >= first.size + separator.replace("\n", newline).size { expect alerts.size == 2 }
    last = alerts.get(1) else continue
    expect last.date is none or last.date == whole[1].date
    expect last.route.is_empty() or last.route == whole[1].route
    expect last.subject == "" or last.subject == whole[1].subject
  }
}

test "an archive that's cut short keeps every whole line of its last header" {
  header = "{separator}Subject: a\nReceived: by mx; 1 Jan 1970 00:01:00 +0000\n"
  expect alerts_in(header + each("", "Dat", "Date: 1 Jan 1970 05:30:00 +05", "\nbod")) == [
    Alert {
      subject: "a",
      sender: "mx",
      date: none,
      route: [Hop { host: "mx", stamp: stamp_at(60) }],
    },
  ]
}

test "an alert that came by mail isn't taken for the folder's own data" {
  hop = "Received: by mx; {each("5 Jan 2027 03:00:00 +0000", "soon")}\n"
  expect subjects(stored("a", hop + folder_counters) + stored("b")) == ["a", "b"]
  expect subjects(stored(folder_subject, hop + folder_counters) + stored("b"))
    == [folder_subject, "b"]
  expect subjects(stored(folder_subject) + stored("b")) == [folder_subject, "b"]
  expect subjects(
    (stored(folder_subject, folder_counters) + stored("b")).replace("\n", each("\n", "\r\n"))
  ) == ["b"]
}

test "an alert that was delivered locally isn't taken for the folder's own data" {
  fields = "{folder_counters}Date: 5 Jan 2027 03:00:00 +0000\n"
  expect subjects(stored("Disk full", fields) + stored("b")) == ["Disk full", "b"]
}

// A relay that's given a message with its separator quotes that line, and adds its own field above.
test "a quoted separator in a header costs the alert no hop and no Date" {
  hop = "Received: by mx; 1 Jan 1970 00:01:00 +0000\n"
  fields = each("{hop}>{separator}", ">>{separator}{hop}") + "Date: 1 Jan 1970 00:00:50 +0000\n"
  expect alerts_in(stored("a", fields)) == [
    Alert {
      subject: "a",
      sender: "mx",
      date: stamp_at(50),
      route: [Hop { host: "mx", stamp: stamp_at(60) }],
    },
  ]
}

test "a false Content-Length doesn't hide an alert that has no Date, Received field or Subject" {
  bare = "{separator}From: cron@example.com\n\nDisk full\n\n"
  expect subjects(stored("a", length_field(9999)) + bare + stored("b")) == ["a", "", "b"]
}

test "an archive that's cut in a field's second line doesn't give the time in its first" {
  cut = "{separator}Subject: a\nDate: 5 Jan 2027 08:40:00 GMT\n +05"
  expect alerts_in(cut) == [Alert { subject: "a", date: none, route: [] }]
}

test "a warning names the alert that a Content-Length gives the text to, and only once" {
  body =
    each("{separator}\n{hidden_alert}", "{separator}text\nReceived: by mx\n\n").repeat(each(1, 2))
  covered = stored("a", length_field(body.size), body)
  expect hiding_places(covered + stored("b") + covered + stored("c", body: hidden_alert))
    == [1, 3, 4]
}

test "an alert's own separator and header get no warning" {
  fields = each("text\n", "Subject: From dma\n", ">{separator}") + "Received: by mx\n"
  expect hiding_places(stored("a") + stored("b", fields)) == []
}

test "a body that begins at a stray line can hide an alert" {
  expect hiding_places("{separator}Subject: a\ntext\nFrom root\nReceived: by mx\ntext\n") == [1]
}

test "a From line that begins no alert is a line of the body before it" {
  body = prose + each("text\nReceived: by mx\n", "\n{hidden_alert}")
  file = stored("a", body: prose) + stored("b", body: body) + stored("c")
  expect subjects(file) == ["a", "b", "c"] and hiding_places(file) == [2]
}

test "a header is read past a stray line if its body begins with a From line" {
  file =
    "{separator}To: a\nstray\nReceived: From db1\nReceived: by mx\nSubject: a\n\n{prose}".replace(
      "\n",
      each("\n", "\r\n"),
    )
  expect subjects(file) == ["a"] and hiding_places(file) == []
}

test "a From line in the folder's own data begins no alert" {
  expect subjects(stored(folder_subject, folder_counters, prose) + stored("a")) == ["a"]
}
