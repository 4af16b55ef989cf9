// The owner's examples of which host gave each Date and stamp, run through the real main.
import server/scenarios
import ./archive_helpers { archive_of }
import ./command { expect_run, printed }

test "a host's correction moves the Date of its own mail" with scenarios {
  archive = archive_of("""
    Received: from db1 by relay; Tue, 5 Jan 2027 03:10:02 +0000
    Received: from [127.0.0.1] by db1; Tue, 5 Jan 2027 03:00:01 +0000
    Date: Tue, 5 Jan 2027 03:00:00 +0000
    Subject: Loopback

    Received: from root (uid 0)
    \t(envelope-from root@db1)
    \tid 1a
    \tby db1 (DragonFly Mail Agent v0.13); Tue, 5 Jan 2027 03:01:00 +0000
    Date: Tue, 5 Jan 2027 03:01:00 +0000
    Subject: From dma

    Received: from mail pickup service by db1 with Microsoft SMTPSVC; Tue, 5 Jan 2027 03:02:00 +0000
    Date: Tue, 5 Jan 2027 03:02:00 +0000
    Subject: From IIS

    Received: from web1 by relay; Tue, 5 Jan 2027 03:05:01 +0000
    Date: Tue, 5 Jan 2027 03:05:00 +0000
    Subject: Good clock
    """)
  stdout = """
    Timeline: 4 alerts (times in UTC, tolerance 30s)

    2027-01-05 03:04:30 to 2027-01-05 03:05:30  #4  Good clock
        dated      2027-01-05 03:05:00  web1
        trusted    2027-01-05 03:05:01  relay

    2027-01-05 03:09:30 to 2027-01-05 03:10:30  #1  Loopback
        dated      2027-01-05 03:10:00  db1  (read 2027-01-05 03:00:00, 10m0s slow)
        trusted    2027-01-05 03:10:01  db1  (read 2027-01-05 03:00:01, 10m0s slow)
        trusted    2027-01-05 03:10:02  relay

    2027-01-05 03:10:30 to 2027-01-05 03:11:30  #2  From dma
        dated      2027-01-05 03:11:00  db1  (read 2027-01-05 03:01:00, 10m0s slow)
        trusted    2027-01-05 03:11:00  db1  (read 2027-01-05 03:01:00, 10m0s slow)

    2027-01-05 03:11:30 to 2027-01-05 03:12:30  #3  From IIS
        dated      2027-01-05 03:12:00  db1  (read 2027-01-05 03:02:00, 10m0s slow)
        trusted    2027-01-05 03:12:00  db1  (read 2027-01-05 03:02:00, 10m0s slow)

    """
  expect_run("--clocks clocks", archive, printed(stdout), "db1 slow 10m\n")
}

test "only loopback addresses before the bottom field's by make mail a host's own" with scenarios {
  archive = archive_of("""
    Received: from localhost.localdomain (localhost [IPv6:::1]) by db1 with ESMTP; Tue, 5 Jan 2027 03:12:01 +0000
    Date: Tue, 5 Jan 2027 03:12:00 +0000
    Subject: Over IPv6

    Received: from [127.0.0.1] (web1 [192.0.2.1]) by db1 with ESMTP; Tue, 5 Jan 2027 03:13:01 +0000
    Date: Tue, 5 Jan 2027 03:11:00 +0000
    Subject: Remote, with a loopback name

    Received: from web2 by db1 ([127.0.0.1]) with ESMTP; Tue, 5 Jan 2027 03:14:01 +0000
    Date: Tue, 5 Jan 2027 03:12:00 +0000
    Subject: Loopback after by

    Received: from filter (localhost [127.0.0.1]) by db1; Tue, 5 Jan 2027 03:15:02 +0000
    Received: from web3 (web3 [192.0.2.3]) by db1; Tue, 5 Jan 2027 03:15:01 +0000
    Date: Tue, 5 Jan 2027 03:13:00 +0000
    Subject: Loopback in a later hop
    """)
  stdout = """
    Timeline: 4 alerts (times in UTC, tolerance 30s)

    2027-01-05 03:09:30 to 2027-01-05 03:10:30  #1  Over IPv6
        dated      2027-01-05 03:10:00  db1  (read 2027-01-05 03:12:00, 2m0s fast)
        trusted    2027-01-05 03:10:01  db1  (read 2027-01-05 03:12:01, 2m0s fast)

    2027-01-05 03:10:30 to 2027-01-05 03:11:30  #2  Remote, with a loopback name
        dated      2027-01-05 03:11:00  [127.0.0.1]
        trusted    2027-01-05 03:11:01  db1  (read 2027-01-05 03:13:01, 2m0s fast)

    2027-01-05 03:11:30 to 2027-01-05 03:12:30  #3  Loopback after by
        dated      2027-01-05 03:12:00  web2
        trusted    2027-01-05 03:12:01  db1  (read 2027-01-05 03:14:01, 2m0s fast)

    2027-01-05 03:12:30 to 2027-01-05 03:13:30  #4  Loopback in a later hop
        dated      2027-01-05 03:13:00  web3
        trusted    2027-01-05 03:13:01  db1  (read 2027-01-05 03:15:01, 2m0s fast)
        trusted    2027-01-05 03:13:02  db1  (read 2027-01-05 03:15:02, 2m0s fast)

    """
  expect_run("--clocks clocks", archive, printed(stdout), "db1 fast 2m\n")
}

const nameless_relays = archive_of("""
  Received: from db1 by (unknown) with SMTP; Tue, 5 Jan 2027 03:10:01 +0000
  Date: Tue, 5 Jan 2027 03:10:00 +0000
  Subject: Nameless relay

  Received: from a by relay with ESMTP; Tue, 5 Jan 2027 03:11:01 +0000
  Received: by (Postfix, from userid 0) id 4F2; Tue, 5 Jan 2027 03:11:00 +0000
  Date: Tue, 5 Jan 2027 03:11:00 +0000
  Subject: Nameless sender

  Received: from a by (unknown) FOR <oncall@example.com>; Tue, 5 Jan 2027 03:12:03 +0000
  Received: from web1 by id.example.com with SMTP; Tue, 5 Jan 2027 03:12:02 +0000
  Date: Tue, 5 Jan 2027 03:12:00 +0000
  Subject: Named
  """)

test "a relay with no name isn't named by its next clause" with scenarios {
  stdout = """
    Timeline: 3 alerts (times in UTC, tolerance 30s)

    2027-01-05 03:09:30 to 2027-01-05 03:10:30  #1  Nameless relay
        dated      2027-01-05 03:10:00  db1
        trusted    2027-01-05 03:10:01  (unnamed relay)

    2027-01-05 03:10:30 to 2027-01-05 03:11:30  #2  Nameless sender
        dated      2027-01-05 03:11:00
        trusted    2027-01-05 03:11:00  (unnamed relay)
        trusted    2027-01-05 03:11:01  relay

    2027-01-05 03:11:30 to 2027-01-05 03:12:30  #3  Named
        dated      2027-01-05 03:12:00  web1
        trusted    2027-01-05 03:12:02  id.example.com
        trusted    2027-01-05 03:12:03  (unnamed relay)

    """
  expect_run("", nameless_relays, printed(stdout))
}

test "a relay with no name gives no link" with scenarios {
  stdout = """
    Survey: 1 link (tolerance 30s)
    web1 -> id.example.com  1 step  2s to 2s

    """
  expect_run("--survey", nameless_relays, printed(stdout))
}
