// The owner's examples of senders, corrections and surveys, run through the real main.
import server/scenarios { CommandResult }
import ./archive_helpers { archive_of }
import ./command { expect_run, printed, refusal, warning }

test "a dated row ends with the sender, if it has a name" with scenarios {
  archive = archive_of("""
    Received: from relay by inbox; Tue, 5 Jan 2027 03:01:02 +0000
    Received: from Web1 (other [192.0.2.1]) by relay with ESMTP; Tue, 5 Jan 2027 03:01:01 +0000
    Date: Tue, 5 Jan 2027 03:01:00 +0000
    Subject: Remote

    Received: (from root@localhost) by db1; Tue, 5 Jan 2027 03:02:00 +0000
    Date: Tue, 5 Jan 2027 03:02:00 +0000
    Subject: Sendmail

    Received: from LOCALHOST by db2; Tue, 5 Jan 2027 03:03:00 +0000
    Date: Tue, 5 Jan 2027 03:03:00 +0000
    Subject: Loopback

    Received: from root by db3 with local (Exim 4.96); Tue, 5 Jan 2027 03:04:00 +0000
    Date: Tue, 5 Jan 2027 03:04:00 +0000
    Subject: Exim

    Received: from (unknown [192.0.2.9]) by relay; Tue, 5 Jan 2027 03:05:01 +0000
    Date: Tue, 5 Jan 2027 03:05:00 +0000
    Subject: Nameless

    Received: from relay by inbox; Tue, 5 Jan 2027 03:06:00 +0000
    Received: from lb1 by relay; soon
    Subject: Unstamped

    Date: Tue, 5 Jan 2027 03:07:00 +0000
    Subject: No hops
    """)
  stdout = """
    Timeline: 7 alerts (times in UTC, tolerance 30s)

    (unknown)           to 2027-01-05 03:06:30  #6  Unstamped
        dated      (no readable Date)  lb1
        trusted    2027-01-05 03:06:00  inbox
        ignored    (no readable stamp)  relay

    2027-01-05 03:00:30 to 2027-01-05 03:01:30  #1  Remote
        dated      2027-01-05 03:01:00  Web1
        trusted    2027-01-05 03:01:01  relay
        trusted    2027-01-05 03:01:02  inbox

    2027-01-05 03:01:30 to 2027-01-05 03:02:30  #2  Sendmail
        dated      2027-01-05 03:02:00  db1
        trusted    2027-01-05 03:02:00  db1

    2027-01-05 03:02:30 to 2027-01-05 03:03:30  #3  Loopback
        dated      2027-01-05 03:03:00  db2
        trusted    2027-01-05 03:03:00  db2

    2027-01-05 03:03:30 to 2027-01-05 03:04:30  #4  Exim
        dated      2027-01-05 03:04:00  db3
        trusted    2027-01-05 03:04:00  db3

    2027-01-05 03:04:30 to 2027-01-05 03:05:30  #5  Nameless
        dated      2027-01-05 03:05:00
        trusted    2027-01-05 03:05:01  relay

    2027-01-05 03:06:30 to 2027-01-05 03:07:30  #7  No hops
        dated      2027-01-05 03:07:00

    """
  expect_run("", archive, printed(stdout))
}

const three_wrong_clocks = archive_of("""
  Received: from relay by inbox; Tue, 5 Jan 2027 03:12:02 +0000
  Received: from web1 by relay; Tue, 5 Jan 2027 03:12:01 +0000
  Date: Tue, 5 Jan 2027 03:14:00 +0000
  Subject: Checkout is returning 500s

  Received: from filter by inbox; Tue, 5 Jan 2027 03:13:04 +0000
  Received: from relay by filter; Tue, 5 Jan 2027 04:13:03 +0000
  Received: from db1 by relay; Tue, 5 Jan 2027 03:13:02 +0000
  Received: by db1 (Postfix, from userid 0); Tue, 5 Jan 2027 03:03:00 +0000
  Date: Tue, 5 Jan 2027 03:03:00 +0000
  Subject: Disk full

  Received: from Relay by inbox; Tue, 5 Jan 2027 03:11:35 +0000
  Received: from WEB1 by Relay; Tue, 5 Jan 2027 03:11:05 +0000
  Date: Mon, 4 Jan 2027 19:13:00 -0800
  Subject: Checkout is slow
  """)

test "corrected clocks put the alerts in their true order" with scenarios {
  clocks = "# from the survey\nweb1 fast 2m\n\nDB1\tslow\t10m\nfilter  fast  1h\n"
  stdout = """
    Timeline: 3 alerts (times in UTC, tolerance 30s)

    2027-01-05 03:10:30 to 2027-01-05 03:11:30  #3  Checkout is slow
        dated      2027-01-05 03:11:00  WEB1  (read 2027-01-05 03:13:00, 2m0s fast)
        trusted    2027-01-05 03:11:05  Relay
        trusted    2027-01-05 03:11:35  inbox

    2027-01-05 03:11:30 to 2027-01-05 03:12:30  #1  Checkout is returning 500s
        dated      2027-01-05 03:12:00  web1  (read 2027-01-05 03:14:00, 2m0s fast)
        trusted    2027-01-05 03:12:01  relay
        trusted    2027-01-05 03:12:02  inbox

    2027-01-05 03:12:30 to 2027-01-05 03:13:30  #2  Disk full
        dated      2027-01-05 03:13:00  db1  (read 2027-01-05 03:03:00, 10m0s slow)
        trusted    2027-01-05 03:13:00  db1  (read 2027-01-05 03:03:00, 10m0s slow)
        trusted    2027-01-05 03:13:02  relay
        trusted    2027-01-05 03:13:03  filter  (read 2027-01-05 04:13:03, 1h0m0s fast)
        trusted    2027-01-05 03:13:04  inbox

    """
  expect_run("--clocks clocks", three_wrong_clocks, printed(stdout), clocks)
}

test "a correction can discard a hop, cause a conflict or make a stamp unreadable" with scenarios {
  archive = archive_of("""
    Received: from filter by inbox; Tue, 5 Jan 2027 03:10:03 +0000
    Received: from relay by filter; Tue, 5 Jan 2027 03:10:02 +0000
    Received: from web1 by relay; Tue, 5 Jan 2027 03:10:01 +0000
    Date: Tue, 5 Jan 2027 03:10:00 +0000
    Subject: Now discarded

    Received: from web1 by filter; Tue, 5 Jan 2027 03:20:01 +0000
    Date: Tue, 5 Jan 2027 03:20:00 +0000
    Subject: Now conflicting

    Received: from relay by inbox; Tue, 5 Jan 2027 03:30:02 +0000
    Received: from odd by relay; soon
    Received: from web1 by odd; Tue, 5 Jan 2027 03:30:01 +0000
    Date: Tue, 5 Jan 2027 03:30:00 +0000
    Subject: Out of range
    """)
  clocks = "filter fast 5m\nodd slow 80000000h\n"
  stdout = """
    Timeline: 2 alerts (times in UTC, tolerance 30s)

    2027-01-05 03:09:30 to 2027-01-05 03:10:30  #1  Now discarded
        dated      2027-01-05 03:10:00  web1
        trusted    2027-01-05 03:10:01  relay
        discarded  2027-01-05 03:05:02  filter  (read 2027-01-05 03:10:02, 5m0s fast)  (4m59s before the previous hop)
        trusted    2027-01-05 03:10:03  inbox

    2027-01-05 03:29:30 to 2027-01-05 03:30:30  #3  Out of range
        dated      2027-01-05 03:30:00  web1
        trusted    2027-01-05 03:30:02  inbox
        ignored    (no readable stamp)  odd
        ignored    (no readable stamp)  relay

    Conflicting: 1 alert (not on the timeline)

    #2  Now conflicting
        dated      2027-01-05 03:20:00  web1
        trusted    2027-01-05 03:15:01  filter  (read 2027-01-05 03:20:01, 5m0s fast)
        conflict   the trail goes back from 2027-01-05 03:20:00 to 2027-01-05 03:15:01, by more than twice the tolerance

    """
  expect_run("--clocks clocks", archive, printed(stdout), clocks)
}

test "a host's correction moves the Date of mail that it took with local-esmtp" with scenarios {
  archive = archive_of("""
    Received: from web1.example.com by relay.example.com with ESMTP; Tue, 05 Jan 2027 03:11:01 +0000
    Received: from root by web1.example.com with local-esmtp; Tue, 05 Jan 2027 03:13:00 +0000
    Date: Tue, 05 Jan 2027 03:13:00 +0000
    Subject: Cron job failed

    Received: from web1.example.com by relay.example.com with ESMTP; Tue, 05 Jan 2027 03:14:01 +0000
    Received: from backup by web1.example.com with Local-BSMTP; Tue, 05 Jan 2027 03:16:00 +0000
    Date: Tue, 05 Jan 2027 03:16:00 +0000
    Subject: Backup failed

    Received: from mq1.example.com by relay.example.com with localsmtp; Tue, 05 Jan 2027 03:15:01 +0000
    Date: Tue, 05 Jan 2027 03:15:00 +0000
    Subject: Queue is long
    """)
  stdout = """
    Timeline: 3 alerts (times in UTC, tolerance 30s)

    2027-01-05 03:10:30 to 2027-01-05 03:11:30  #1  Cron job failed
        dated      2027-01-05 03:11:00  web1.example.com  (read 2027-01-05 03:13:00, 2m0s fast)
        trusted    2027-01-05 03:11:00  web1.example.com  (read 2027-01-05 03:13:00, 2m0s fast)
        trusted    2027-01-05 03:11:01  relay.example.com

    2027-01-05 03:13:30 to 2027-01-05 03:14:30  #2  Backup failed
        dated      2027-01-05 03:14:00  web1.example.com  (read 2027-01-05 03:16:00, 2m0s fast)
        trusted    2027-01-05 03:14:00  web1.example.com  (read 2027-01-05 03:16:00, 2m0s fast)
        trusted    2027-01-05 03:14:01  relay.example.com

    2027-01-05 03:14:30 to 2027-01-05 03:15:30  #3  Queue is long
        dated      2027-01-05 03:15:00  mq1.example.com
        trusted    2027-01-05 03:15:01  relay.example.com

    """
  expect_run("--clocks clocks", archive, printed(stdout), "web1.example.com fast 2m\n")
}

const one_alert = archive_of("""
  Received: from db1 by relay; Tue, 5 Jan 2027 03:00:01 +0000
  Date: Tue, 5 Jan 2027 03:00:00 +0000
  Subject: One
  """)

test "an overlap is named ahead of a later line that's malformed" with scenarios {
  clocks = """
    # overlapping by a second
    db1 fast 2m until 2027-01-05 03:40:01
    relay slow 1m
    DB1 slow 1m from 2027-01-05 03:40:00
    web1 late 1m

    """
  message = "line 4 of the clocks file: its period overlaps an earlier one for that host"
  expect_run("--clocks clocks", one_alert, refusal(message), clocks)
}

test "a length needs a unit" with scenarios {
  message = "line 2 of the clocks file: "
    + "the length has to be one word, such as 30s or 1h30m, from 0s to 10,000 years"
  expect_run("--clocks clocks", one_alert, refusal(message), "db1 fast 2m\nrelay slow 90\n")
}

test "a clocks file that can't be read prints no report" with scenarios {
  expect_run("--clocks missing", one_alert, refusal("\"missing\": no such file or folder"))
}

test "a line applies to its own host and period, and one that matches nothing gets a warning"
    with scenarios {
  archive = archive_of("""
    Received: from db1 by relay; Tue, 5 Jan 2027 03:00:00 +0000
    Date: Tue, 5 Jan 2027 02:59:59 +0000
    Subject: Before

    Received: from db1 by relay; Tue, 5 Jan 2027 03:10:01 +0000
    Date: Tue, 5 Jan 2027 03:00:00 +0000
    Subject: At from

    Received: from db1 by relay; Tue, 5 Jan 2027 03:06:01 +0000
    Date: Tue, 5 Jan 2027 03:05:00 +0000
    Subject: At until

    Received: from db1.example.com by relay; Tue, 5 Jan 2027 03:01:01 +0000
    Date: Tue, 5 Jan 2027 03:01:00 +0000
    Subject: Another host
    """)
  clocks = """
    db1 slow 1m from 2027-01-05 03:05:00
    db1 slow 10m from 2027-01-05 03:00:00 until 2027-01-05 03:05:00
    db2 fast 5s

    """
  stdout = """
    Timeline: 4 alerts (times in UTC, tolerance 30s)

    2027-01-05 02:59:29 to 2027-01-05 03:00:29  #1  Before
        dated      2027-01-05 02:59:59  db1
        trusted    2027-01-05 03:00:00  relay

    2027-01-05 03:00:30 to 2027-01-05 03:01:30  #4  Another host
        dated      2027-01-05 03:01:00  db1.example.com
        trusted    2027-01-05 03:01:01  relay

    2027-01-05 03:05:30 to 2027-01-05 03:06:30  #3  At until
        dated      2027-01-05 03:06:00  db1  (read 2027-01-05 03:05:00, 1m0s slow)
        trusted    2027-01-05 03:06:01  relay

    2027-01-05 03:09:30 to 2027-01-05 03:10:30  #2  At from
        dated      2027-01-05 03:10:00  db1  (read 2027-01-05 03:00:00, 10m0s slow)
        trusted    2027-01-05 03:10:01  relay

    """
  stderr = warning("line 3 of the clocks file matches no reading")
  expect_run("--clocks clocks", archive, CommandResult { stdout, stderr }, clocks)
}

test "a survey lists the links, with the most suspect first" with scenarios {
  stdout = """
    Survey: 5 links (tolerance 30s)
    relay -> filter  1 step  1h0m1s to 1h0m1s  suspect
    filter -> inbox  1 step  -59m59s to -59m59s  suspect
    db1 -> relay  1 step  10m2s to 10m2s  suspect
    web1 -> relay  2 steps  -1m59s to -1m55s  suspect
    relay -> inbox  2 steps  1s to 30s

    """
  expect_run("--survey", three_wrong_clocks, printed(stdout))
}

test "a survey uses corrected times, passes over a missing stamp and stops at a missing name"
    with scenarios {
  archive = archive_of("""
    Received: from mute by inbox; Tue, 5 Jan 2027 03:10:00 +0000
    Received: from relay by mute; soon
    Received: from web1 by relay; Tue, 5 Jan 2027 03:10:30 +0000
    Date: Tue, 5 Jan 2027 03:12:00 +0000
    Subject: One

    Received: from a by inbox; Tue, 5 Jan 2027 03:20:33 +0000
    Received: from relay; Tue, 5 Jan 2027 03:20:32 +0000
    Received: from lb1 by relay; Tue, 5 Jan 2027 03:20:31 +0000
    Date: Tue, 5 Jan 2027 03:20:00 +0000
    Subject: Two

    Received: from relay by inbox; Tue, 5 Jan 2027 03:39:00 +0000
    Received: from lb1 by relay; Tue, 5 Jan 2027 03:30:00 +0000
    Subject: Three
    """)
  stdout = """
    Survey: 3 links (tolerance 30s)
    lb1 -> relay  1 step  31s to 31s  suspect
    relay -> inbox  2 steps  -30s to 9m0s
    web1 -> relay  1 step  30s to 30s

    """
  expect_run("--survey --clocks clocks", archive, printed(stdout), "web1 fast 2m\n")
}
