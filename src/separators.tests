// Which lines begin an alert. content_length.tests has those that a Content-Length covers.
import server/scenarios { run_command }
import ./alert { Alert }
import ./archive_helpers {
  alerts_in, folder_counters, folder_data, folder_subject, hidden_alert, hiding_places, prose,
  sent_at, separator, stored, subjects,
}
import ./command { expect_run, outage, outage_timeline, printed, with_command }

test "a body's From line begins no alert, but a bare or a dated separator does" with scenarios {
  times = "From 03:10 to 03:15 on 5 Jan 2027 the disk was full\nHost: db1\n"
  archive = stored("Checkout is failing", sent_at("03:10"), prose)
    + stored("Disk was full", sent_at("03:16"), times)
    + stored("After a bare separator", sent_at("03:20")).replace(separator, "From -\n")
    + "{separator}To: oncall@example.com\n\nbody\n\n"
  stdout = """
    Timeline: 4 alerts (times in UTC, tolerance 30s)

    (unknown)           to (unknown)            #4  (no subject)
        dated      (no readable Date)

    2027-01-05 03:09:30 to 2027-01-05 03:10:30  #1  Checkout is failing
        dated      2027-01-05 03:10:00  db1
        trusted    2027-01-05 03:10:01  relay

    2027-01-05 03:15:30 to 2027-01-05 03:16:30  #2  Disk was full
        dated      2027-01-05 03:16:00  db1
        trusted    2027-01-05 03:16:01  relay

    2027-01-05 03:19:30 to 2027-01-05 03:20:30  #3  After a bare separator
        dated      2027-01-05 03:20:00  db1
        trusted    2027-01-05 03:20:01  relay

    """
  expect_run("", archive, printed(stdout))
}

test "a message with no header is still an alert, and its separator's date isn't used" {
  expect alerts_in("{separator}\n{separator}\nbody\n")
    == List.filled(2, Alert { date: none, route: [] })
}

test "a body line that only resembles a separator doesn't begin an alert" {
  line = each(
    "From the load balancer's logs:\n",
    "From 10.0.0.1 icmp_seq=1 Destination Host Unreachable\n",
    "From root\n",
    "From: alerts@example.com\n",
    ">From here on\n",
    ">{separator}",
    ">>{separator}",
    " {separator}",
  )
  body = "{each("", "text\n", "text\n\n")}{line}Subject: quoted\n"
  file = stored("a", body: body) + stored("b")
  expect subjects(file.replace("\n", each("\n", "\r\n"))) == ["a", "b"]
}

test "the separators of common mail programs begin an alert, even with no blank line before" {
  line = each(
    separator[..],
    "From - Tue Jan 05 03:12:21 2027\n",
    "From 1790000000000000000@xxx Tue Jan 05 03:12:21 +0000 2027\n",
    "From MAILER-DAEMON Tue Jan  5 03:12:21 2027\n",
    "From alerts@example.com\n",
  )
  expect subjects("{line}Subject: a\n\nbody\n{each("\n", "")}{line}Subject: b\n") == ["a", "b"]
}

test "a From line that begins no alert is a line of the body before it" {
  body = prose + each("text\nReceived: by mx\n", "\n{hidden_alert}")
  file = stored("a", body: prose) + stored("b", body: body) + stored("c")
  expect subjects(file) == ["a", "b", "c"] and hiding_places(file) == [:alert(2)]
}

test "a header is read past a stray line if its body begins with a From line" {
  file =
    "{separator}To: a\nstray\nReceived: From db1\nReceived: by mx\nSubject: a\n\n{prose}".replace(
      "\n",
      each("\n", "\r\n"),
    )
  expect subjects(file) == ["a"] and hiding_places(file) == []
}

test "a folder's own data isn't an alert, but only the first message can be that" with scenarios {
  with_command(() => {
    expect run_command("-t 30s", input: folder_data + outage.utf8_lossy())
      == printed(outage_timeline)
    expect run_command("-t 30s", input: folder_data.repeat(2)).stdout
      .starts_with("Timeline: 1 alert ")
  })
}

test "an alert that came by mail isn't taken for the folder's own data" {
  hop = "Received: by mx; {each("5 Jan 2027 03:00:00 +0000", "soon")}\n"
  expect subjects(stored("a", hop + folder_counters) + stored("b")) == ["a", "b"]
  expect subjects(stored(folder_subject, hop + folder_counters) + stored("b"))
    == [folder_subject, "b"]
  expect subjects(stored(folder_subject) + stored("b")) == [folder_subject, "b"]
  expect subjects(
    (stored(folder_subject, folder_counters) + stored("b")).replace("\n", each("\n", "\r\n"))
  ) == ["b"]
}

test "an alert that was delivered locally isn't taken for the folder's own data" {
  fields = "{folder_counters}Date: 5 Jan 2027 03:00:00 +0000\n"
  expect subjects(stored("Disk full", fields) + stored("b")) == ["Disk full", "b"]
}

test "a From line in the folder's own data begins no alert" {
  expect subjects(stored(folder_subject, folder_counters, prose) + stored("a")) == ["a"]
}

test "a date with a zone's name, or without seconds, isn't a mailbox's date" {
  line = "From alerts@example.com Tue Jan  5 {each("03:10:02 EST", "03:10")} 2027\n"
  file = stored("One")
    + "{line}To: oncall@example.com\n\nbody\n\n"
    + stored("Two").replace(separator, line)
  expect subjects(file) == ["One", "Two"] and hiding_places(file) == []
}

test "what a separator begins is decided before its header is read past a stray line" {
  header = "To: a\nstray\nSubject: b\n\n"
  expect subjects(stored("a") + "From -\n{header}{prose}") == ["a"]
  expect subjects(stored("a") + "{separator}{header}{prose}") == ["a", "b"]
}
