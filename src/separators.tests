// Archives in which it's hard to tell where an alert begins, run through the real main.
import server/scenarios { CommandResult }
import ./archive_helpers { prose, sent_at, separator, stored }
import ./command { expect_run, printed, warning }

test "an alert after a malformed separator gets a warning" with scenarios {
  damaged =
    stored("Hidden", sent_at("03:20")).replace(separator, "From MAILER-DAEMON\nReturn-Path: <>\n")
  archive = stored("One", sent_at("03:10"))
    + stored("Two", sent_at("03:11"))
    + damaged
    + stored("Three", sent_at("03:30"))
  stdout = """
    Timeline: 3 alerts (times in UTC, tolerance 30s)

    2027-01-05 03:09:30 to 2027-01-05 03:10:30  #1  One
        dated      2027-01-05 03:10:00  db1
        trusted    2027-01-05 03:10:01  relay

    2027-01-05 03:10:30 to 2027-01-05 03:11:30  #2  Two
        dated      2027-01-05 03:11:00  db1
        trusted    2027-01-05 03:11:01  relay

    2027-01-05 03:29:30 to 2027-01-05 03:30:30  #3  Three
        dated      2027-01-05 03:30:00  db1
        trusted    2027-01-05 03:30:01  relay

    """
  expect_run("", archive, CommandResult { stdout, stderr: warning("alert #2 may hide another") })
}

test "an alert that's joined to a line with no ending gets a warning, in a survey too"
    with scenarios {
  archive = stored("One", sent_at("03:10"), "no line ending").trim_end()
    + stored("Hidden", sent_at("03:20"))
    + stored("Two", sent_at("03:30"))
  stdout = """
    Survey: 1 link (tolerance 30s)
    db1 -> relay  2 steps  1s to 1s

    """
  expect_run("--survey", archive, CommandResult {
    stdout,
    stderr: warning("alert #1 may hide another"),
  })
}

test "a body's From line begins no alert, but a bare or a dated separator does" with scenarios {
  times = "From 03:10 to 03:15 on 5 Jan 2027 the disk was full\nHost: db1\n"
  archive = stored("Checkout is failing", sent_at("03:10"), prose)
    + stored("Disk was full", sent_at("03:16"), times)
    + stored("After a bare separator", sent_at("03:20")).replace(separator, "From -\n")
    + "{separator}To: oncall@example.com\n\nbody\n\n"
  stdout = """
    Timeline: 4 alerts (times in UTC, tolerance 30s)

    (unknown)           to (unknown)            #4  (no subject)
        dated      (no readable Date)

    2027-01-05 03:09:30 to 2027-01-05 03:10:30  #1  Checkout is failing
        dated      2027-01-05 03:10:00  db1
        trusted    2027-01-05 03:10:01  relay

    2027-01-05 03:15:30 to 2027-01-05 03:16:30  #2  Disk was full
        dated      2027-01-05 03:16:00  db1
        trusted    2027-01-05 03:16:01  relay

    2027-01-05 03:19:30 to 2027-01-05 03:20:30  #3  After a bare separator
        dated      2027-01-05 03:20:00  db1
        trusted    2027-01-05 03:20:01  relay

    """
  expect_run("", archive, printed(stdout))
}
