// Archives in which it's hard to tell where an alert begins, run through the real main.
import server/scenarios { CommandResult }
import ./command { expect_run }

fn warning(position: Int) -> Text {
  "pager-timeline: warning: alert #{position} may hide another\n"
}

test "an alert after a malformed separator gets a warning" with scenarios {
  archive = """
    From alerts@example.com Tue Jan  5 04:00:00 2027
    Received: from db1 by relay; Tue, 5 Jan 2027 03:10:01 +0000
    Date: Tue, 5 Jan 2027 03:10:00 +0000
    Subject: One
    To: oncall@example.com

    body

    From alerts@example.com Tue Jan  5 04:00:00 2027
    Received: from db1 by relay; Tue, 5 Jan 2027 03:11:01 +0000
    Date: Tue, 5 Jan 2027 03:11:00 +0000
    Subject: Two
    To: oncall@example.com

    body

    From MAILER-DAEMON
    Return-Path: <>
    Received: from web1 by relay; Tue, 5 Jan 2027 03:20:01 +0000
    Date: Tue, 5 Jan 2027 03:20:00 +0000
    Subject: Hidden
    To: oncall@example.com

    body

    From alerts@example.com Tue Jan  5 04:00:00 2027
    Received: from db1 by relay; Tue, 5 Jan 2027 03:30:01 +0000
    Date: Tue, 5 Jan 2027 03:30:00 +0000
    Subject: Three
    To: oncall@example.com

    body


    """
  stdout = """
    Timeline: 3 alerts (times in UTC, tolerance 30s)

    2027-01-05 03:09:30 to 2027-01-05 03:10:30  #1  One
        dated      2027-01-05 03:10:00  db1
        trusted    2027-01-05 03:10:01  relay

    2027-01-05 03:10:30 to 2027-01-05 03:11:30  #2  Two
        dated      2027-01-05 03:11:00  db1
        trusted    2027-01-05 03:11:01  relay

    2027-01-05 03:29:30 to 2027-01-05 03:30:30  #3  Three
        dated      2027-01-05 03:30:00  db1
        trusted    2027-01-05 03:30:01  relay

    """
  expect_run("", archive, CommandResult { stdout, stderr: warning(2) })
}

test "an alert that's joined to a line with no ending gets a warning, in a survey too"
    with scenarios {
  archive = """
    From alerts@example.com Tue Jan  5 04:00:00 2027
    Received: from db1 by relay; Tue, 5 Jan 2027 03:10:01 +0000
    Date: Tue, 5 Jan 2027 03:10:00 +0000
    Subject: One
    To: oncall@example.com

    no line endingFrom alerts@example.com Tue Jan  5 04:00:00 2027
    Received: from web1 by relay; Tue, 5 Jan 2027 03:20:01 +0000
    Date: Tue, 5 Jan 2027 03:20:00 +0000
    Subject: Hidden
    To: oncall@example.com

    body

    From alerts@example.com Tue Jan  5 04:00:00 2027
    Received: from db1 by relay; Tue, 5 Jan 2027 03:30:01 +0000
    Date: Tue, 5 Jan 2027 03:30:00 +0000
    Subject: Two
    To: oncall@example.com

    body


    """
  stdout = """
    Survey: 1 link (tolerance 30s)
    db1 -> relay  2 steps  1s to 1s

    """
  expect_run("--survey", archive, CommandResult { stdout, stderr: warning(1) })
}
