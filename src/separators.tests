// Archives in which it's hard to tell where an alert begins, run through the real main.
import server/scenarios { CommandResult }
import ./command { expect_run, printed, warning }

test "an alert after a malformed separator gets a warning" with scenarios {
  archive = """
    From alerts@example.com Tue Jan  5 04:00:00 2027
    Received: from db1 by relay; Tue, 5 Jan 2027 03:10:01 +0000
    Date: Tue, 5 Jan 2027 03:10:00 +0000
    Subject: One
    To: oncall@example.com

    body

    From alerts@example.com Tue Jan  5 04:00:00 2027
    Received: from db1 by relay; Tue, 5 Jan 2027 03:11:01 +0000
    Date: Tue, 5 Jan 2027 03:11:00 +0000
    Subject: Two
    To: oncall@example.com

    body

    From MAILER-DAEMON
    Return-Path: <>
    Received: from web1 by relay; Tue, 5 Jan 2027 03:20:01 +0000
    Date: Tue, 5 Jan 2027 03:20:00 +0000
    Subject: Hidden
    To: oncall@example.com

    body

    From alerts@example.com Tue Jan  5 04:00:00 2027
    Received: from db1 by relay; Tue, 5 Jan 2027 03:30:01 +0000
    Date: Tue, 5 Jan 2027 03:30:00 +0000
    Subject: Three
    To: oncall@example.com

    body


    """
  stdout = """
    Timeline: 3 alerts (times in UTC, tolerance 30s)

    2027-01-05 03:09:30 to 2027-01-05 03:10:30  #1  One
        dated      2027-01-05 03:10:00  db1
        trusted    2027-01-05 03:10:01  relay

    2027-01-05 03:10:30 to 2027-01-05 03:11:30  #2  Two
        dated      2027-01-05 03:11:00  db1
        trusted    2027-01-05 03:11:01  relay

    2027-01-05 03:29:30 to 2027-01-05 03:30:30  #3  Three
        dated      2027-01-05 03:30:00  db1
        trusted    2027-01-05 03:30:01  relay

    """
  expect_run("", archive, CommandResult { stdout, stderr: warning("alert #2 may hide another") })
}

test "an alert that's joined to a line with no ending gets a warning, in a survey too"
    with scenarios {
  archive = """
    From alerts@example.com Tue Jan  5 04:00:00 2027
    Received: from db1 by relay; Tue, 5 Jan 2027 03:10:01 +0000
    Date: Tue, 5 Jan 2027 03:10:00 +0000
    Subject: One
    To: oncall@example.com

    no line endingFrom alerts@example.com Tue Jan  5 04:00:00 2027
    Received: from web1 by relay; Tue, 5 Jan 2027 03:20:01 +0000
    Date: Tue, 5 Jan 2027 03:20:00 +0000
    Subject: Hidden
    To: oncall@example.com

    body

    From alerts@example.com Tue Jan  5 04:00:00 2027
    Received: from db1 by relay; Tue, 5 Jan 2027 03:30:01 +0000
    Date: Tue, 5 Jan 2027 03:30:00 +0000
    Subject: Two
    To: oncall@example.com

    body


    """
  stdout = """
    Survey: 1 link (tolerance 30s)
    db1 -> relay  2 steps  1s to 1s

    """
  expect_run("--survey", archive, CommandResult {
    stdout,
    stderr: warning("alert #1 may hide another"),
  })
}

test "a body's From line begins no alert, but a bare or a dated separator does" with scenarios {
  archive = """
    From alerts@example.com Tue Jan  5 04:00:00 2027
    Received: from db1 by relay; Tue, 5 Jan 2027 03:10:01 +0000
    Date: Tue, 5 Jan 2027 03:10:00 +0000
    Subject: Checkout is failing
    To: oncall@example.com

    From 10.0.0.1:8080 we got 1200 errors

    From alerts@example.com Tue Jan  5 04:00:00 2027
    Received: from db1 by relay; Tue, 5 Jan 2027 03:16:01 +0000
    Date: Tue, 5 Jan 2027 03:16:00 +0000
    Subject: Disk was full
    To: oncall@example.com

    From 03:10 to 03:15 on 5 Jan 2027 the disk was full
    Host: db1

    From -
    Received: from db1 by relay; Tue, 5 Jan 2027 03:20:01 +0000
    Date: Tue, 5 Jan 2027 03:20:00 +0000
    Subject: After a bare separator
    To: oncall@example.com

    body

    From alerts@example.com Tue Jan  5 04:00:00 2027
    To: oncall@example.com

    body


    """
  stdout = """
    Timeline: 4 alerts (times in UTC, tolerance 30s)

    (unknown)           to (unknown)            #4  (no subject)
        dated      (no readable Date)

    2027-01-05 03:09:30 to 2027-01-05 03:10:30  #1  Checkout is failing
        dated      2027-01-05 03:10:00  db1
        trusted    2027-01-05 03:10:01  relay

    2027-01-05 03:15:30 to 2027-01-05 03:16:30  #2  Disk was full
        dated      2027-01-05 03:16:00  db1
        trusted    2027-01-05 03:16:01  relay

    2027-01-05 03:19:30 to 2027-01-05 03:20:30  #3  After a bare separator
        dated      2027-01-05 03:20:00  db1
        trusted    2027-01-05 03:20:01  relay

    """
  expect_run("", archive, printed(stdout))
}
