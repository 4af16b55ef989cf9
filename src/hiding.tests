// Which alerts get the warning that they may hide another.
import server/scenarios { CommandResult, run_command }
import ./archive_helpers {
  folder_data, hidden_alert, hiding_places, length_field, sent_at, separator, stored,
}
import ./command { expect_run, warning, with_command }

test "an alert after a malformed separator gets a warning" with scenarios {
  damaged =
    stored("Hidden", sent_at("03:20")).replace(separator, "From MAILER-DAEMON\nReturn-Path: <>\n")
  archive = stored("One", sent_at("03:10"))
    + stored("Two", sent_at("03:11"))
    + damaged
    + stored("Three", sent_at("03:30"))
  stdout = """
    Timeline: 3 alerts (times in UTC, tolerance 30s)

    2027-01-05 03:09:30 to 2027-01-05 03:10:30  #1  One
        dated      2027-01-05 03:10:00  db1
        trusted    2027-01-05 03:10:01  relay

    2027-01-05 03:10:30 to 2027-01-05 03:11:30  #2  Two
        dated      2027-01-05 03:11:00  db1
        trusted    2027-01-05 03:11:01  relay

    2027-01-05 03:29:30 to 2027-01-05 03:30:30  #3  Three
        dated      2027-01-05 03:30:00  db1
        trusted    2027-01-05 03:30:01  relay

    """
  expect_run("", archive, CommandResult { stdout, stderr: warning("alert #2 may hide another") })
}

test "an alert that's joined to a line with no ending gets a warning, in a survey too"
    with scenarios {
  archive = stored("One", sent_at("03:10"), "no line ending").trim_end()
    + stored("Hidden", sent_at("03:20"))
    + stored("Two", sent_at("03:30"))
  stdout = """
    Survey: 1 link (tolerance 30s)
    db1 -> relay  2 steps  1s to 1s

    """
  expect_run("--survey", archive, CommandResult {
    stdout,
    stderr: warning("alert #1 may hide another"),
  })
}

test "an alert's own separator and header get no warning" {
  fields = each("text\n", "Subject: From dma\n", ">{separator}") + "Received: by mx\n"
  expect hiding_places(stored("a") + stored("b", fields)) == []
}

test "a body that begins at a stray line can hide an alert" {
  expect hiding_places("{separator}Subject: a\ntext\nFrom root\nReceived: by mx\ntext\n")
    == [:alert(1)]
}

test "a warning names the alert that a Content-Length gives the text to, and only once" {
  body =
    each("{separator}\n{hidden_alert}", "{separator}text\nReceived: by mx\n\n").repeat(each(1, 2))
  covered = stored("a", length_field(body.size), body)
  expect hiding_places(covered + stored("b") + covered + stored("c", body: hidden_alert))
    == [:alert(1), :alert(3), :alert(4)]
}

test "wherever a body is cut, the archive that's joined to it loses no alert without a word"
    with scenarios {
  header = "{separator}Subject: a\n\n"
  body = "From the logs:\n\nFrom 10.0.0.1:8080 we got 1200 errors\n12 > 10\n\n"
  second = "{separator}Return-Path: <>\nReceived: by mx; soon\nSubject: Second\n\nbody\n"
  with_command(() => {
    for size in 0..=body.size {
      outcome = run_command("-t 30s", input: header + body.first_bytes(size) + second)
      expect outcome.stdout.contains("Second") != outcome.stderr.contains("may hide another")
    }
  })
}

test "the folder's own data has a warning with no position" with scenarios {
  archive = "{folder_data}{hidden_alert}{separator}\n{hidden_alert}"
  with_command(() => {
    expect run_command("-t 30s", input: archive).stderr
      == warning("the folder's own data may hide an alert") + warning("alert #1 may hide another")
  })
}

test "an alert that's hidden in the folder's own data leaves the positions as they are"
    with scenarios {
  archive = folder_data + hidden_alert + stored("First", sent_at("03:10"))
  stdout = """
    Timeline: 1 alert (times in UTC, tolerance 30s)

    2027-01-05 03:09:30 to 2027-01-05 03:10:30  #1  First
        dated      2027-01-05 03:10:00  db1
        trusted    2027-01-05 03:10:01  relay

    """
  stderr = warning("the folder's own data may hide an alert")
  expect_run("", archive, CommandResult { stdout, stderr })
}
