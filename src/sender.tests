// Which host an alert came from, and so whose clock gave its Date.
import server/scenarios
import ./archive_helpers { alert_of, archive_of }
import ./command { expect_run, printed }
import ./helpers { epoch }

// Only the bottom field counts, whether or not it has a stamp.
fn sender_of(clauses: Str) -> Text {
  stamp = each("", "; soon", "; {epoch}", "; {epoch} (with local)")
  alert_of("Received: from other by inbox with local; {epoch}\nReceived: {clauses}{stamp}\n").sender
}

test "the sender is the name after from" {
  clauses = each(
    "from Web1 by mx",
    "FROM Web1",
    "(a comment) from (another)Web1(localhost [192.0.2.1])\n\tby mx",
    "from Web1 by mx (with local)",
    "from Web1 by local with smtp",
    "from Web1 by localhost with localhost",
    "from Web1 by mx with localsmtp",
    "from Web1 by mx with non-local",
    "from Web1 by local-mx with smtp (with local-esmtp)",
    "from Web1; by mx; id 4F2",
    "from Web1 ([127.0.0.1]) (uid 0)",
    "from Web1 (uid 0 by mx",
    "from Web1 ([127.0.0.1) by mx",
    "from Web1 ([127.0.0.1] [unknown]) by mx",
    "from Web1 ([127.0.0.1 (web1 [192.0.2.1])) by mx",
  )
  expect sender_of(clauses) == "Web1"
}

test "a sender's name may look like something else" {
  name = each("by", "from", "with", "local", "localhost.example.com", "[192.0.2.1]")
  expect sender_of("from {name} by mx") == name
}

test "an alert that began on its first relay has that relay as its sender" {
  clauses = each(
    "by Mx",
    "by Mx (Postfix, from userid 0)",
    "(from root@localhost) by Mx",
    "by Mx from web1",
    "fromage web1 by Mx",
    "from LocalHost (web1 [192.0.2.1]) by Mx",
    "from root by Mx with local (Exim 4.96)",
    "from root by Mx WITH (a comment)\n LOCAL id 4F2",
    "from (unknown) by Mx with local",
    "from root by Mx with local-esmtp",
    "from root by Mx with Local-BSMTP (Exim 4.96)",
    "from root by Mx with local-spam-scanned id 4F2",
    "(a comment) from (another)Web1(localhost [127.0.0.1])\n\tby Mx",
    "from [127.0.0.1] by Mx",
    "from root (uid 0)by Mx",
    "from mail (a comment) pickup service by Mx",
  )
  expect sender_of(clauses) == "Mx"
}

test "a sender may have no name" {
  clauses = each(
    "from (unknown [192.0.2.9]) by mx",
    "from BY mx with smtp",
    "from",
    "from localhost",
    "(qmail 7 invoked by uid 0)",
  )
  expect sender_of(clauses) == ""
}

test "an escaped parenthesis stays in a name" { expect sender_of(`from (a\(b by mx`) == `a\(b` }

test "a dated row ends with the sender, if it has a name" with scenarios {
  archive = archive_of("""
    Received: from relay by inbox; Tue, 5 Jan 2027 03:01:02 +0000
    Received: from Web1 (other [192.0.2.1]) by relay with ESMTP; Tue, 5 Jan 2027 03:01:01 +0000
    Date: Tue, 5 Jan 2027 03:01:00 +0000
    Subject: Remote

    Received: (from root@localhost) by db1; Tue, 5 Jan 2027 03:02:00 +0000
    Date: Tue, 5 Jan 2027 03:02:00 +0000
    Subject: Sendmail

    Received: from LOCALHOST by db2; Tue, 5 Jan 2027 03:03:00 +0000
    Date: Tue, 5 Jan 2027 03:03:00 +0000
    Subject: Loopback

    Received: from root by db3 with local (Exim 4.96); Tue, 5 Jan 2027 03:04:00 +0000
    Date: Tue, 5 Jan 2027 03:04:00 +0000
    Subject: Exim

    Received: from (unknown [192.0.2.9]) by relay; Tue, 5 Jan 2027 03:05:01 +0000
    Date: Tue, 5 Jan 2027 03:05:00 +0000
    Subject: Nameless

    Received: from relay by inbox; Tue, 5 Jan 2027 03:06:00 +0000
    Received: from lb1 by relay; soon
    Subject: Unstamped

    Date: Tue, 5 Jan 2027 03:07:00 +0000
    Subject: No hops
    """)
  stdout = """
    Timeline: 7 alerts (times in UTC, tolerance 30s)

    (unknown)           to 2027-01-05 03:06:30  #6  Unstamped
        dated      (no readable Date)  lb1
        trusted    2027-01-05 03:06:00  inbox
        ignored    (no readable stamp)  relay

    2027-01-05 03:00:30 to 2027-01-05 03:01:30  #1  Remote
        dated      2027-01-05 03:01:00  Web1
        trusted    2027-01-05 03:01:01  relay
        trusted    2027-01-05 03:01:02  inbox

    2027-01-05 03:01:30 to 2027-01-05 03:02:30  #2  Sendmail
        dated      2027-01-05 03:02:00  db1
        trusted    2027-01-05 03:02:00  db1

    2027-01-05 03:02:30 to 2027-01-05 03:03:30  #3  Loopback
        dated      2027-01-05 03:03:00  db2
        trusted    2027-01-05 03:03:00  db2

    2027-01-05 03:03:30 to 2027-01-05 03:04:30  #4  Exim
        dated      2027-01-05 03:04:00  db3
        trusted    2027-01-05 03:04:00  db3

    2027-01-05 03:04:30 to 2027-01-05 03:05:30  #5  Nameless
        dated      2027-01-05 03:05:00
        trusted    2027-01-05 03:05:01  relay

    2027-01-05 03:06:30 to 2027-01-05 03:07:30  #7  No hops
        dated      2027-01-05 03:07:00

    """
  expect_run("", archive, printed(stdout))
}

test "a host's correction moves the Date of mail that it took with local-esmtp" with scenarios {
  archive = archive_of("""
    Received: from web1.example.com by relay.example.com with ESMTP; Tue, 05 Jan 2027 03:11:01 +0000
    Received: from root by web1.example.com with local-esmtp; Tue, 05 Jan 2027 03:13:00 +0000
    Date: Tue, 05 Jan 2027 03:13:00 +0000
    Subject: Cron job failed

    Received: from web1.example.com by relay.example.com with ESMTP; Tue, 05 Jan 2027 03:14:01 +0000
    Received: from backup by web1.example.com with Local-BSMTP; Tue, 05 Jan 2027 03:16:00 +0000
    Date: Tue, 05 Jan 2027 03:16:00 +0000
    Subject: Backup failed

    Received: from mq1.example.com by relay.example.com with localsmtp; Tue, 05 Jan 2027 03:15:01 +0000
    Date: Tue, 05 Jan 2027 03:15:00 +0000
    Subject: Queue is long
    """)
  stdout = """
    Timeline: 3 alerts (times in UTC, tolerance 30s)

    2027-01-05 03:10:30 to 2027-01-05 03:11:30  #1  Cron job failed
        dated      2027-01-05 03:11:00  web1.example.com  (read 2027-01-05 03:13:00, 2m0s fast)
        trusted    2027-01-05 03:11:00  web1.example.com  (read 2027-01-05 03:13:00, 2m0s fast)
        trusted    2027-01-05 03:11:01  relay.example.com

    2027-01-05 03:13:30 to 2027-01-05 03:14:30  #2  Backup failed
        dated      2027-01-05 03:14:00  web1.example.com  (read 2027-01-05 03:16:00, 2m0s fast)
        trusted    2027-01-05 03:14:00  web1.example.com  (read 2027-01-05 03:16:00, 2m0s fast)
        trusted    2027-01-05 03:14:01  relay.example.com

    2027-01-05 03:14:30 to 2027-01-05 03:15:30  #3  Queue is long
        dated      2027-01-05 03:15:00  mq1.example.com
        trusted    2027-01-05 03:15:01  relay.example.com

    """
  expect_run("--clocks clocks", archive, printed(stdout), "web1.example.com fast 2m\n")
}

test "a host's correction moves the Date of its own mail" with scenarios {
  archive = archive_of("""
    Received: from db1 by relay; Tue, 5 Jan 2027 03:10:02 +0000
    Received: from [127.0.0.1] by db1; Tue, 5 Jan 2027 03:00:01 +0000
    Date: Tue, 5 Jan 2027 03:00:00 +0000
    Subject: Loopback

    Received: from root (uid 0)
    \t(envelope-from root@db1)
    \tid 1a
    \tby db1 (DragonFly Mail Agent v0.13); Tue, 5 Jan 2027 03:01:00 +0000
    Date: Tue, 5 Jan 2027 03:01:00 +0000
    Subject: From dma

    Received: from mail pickup service by db1 with Microsoft SMTPSVC; Tue, 5 Jan 2027 03:02:00 +0000
    Date: Tue, 5 Jan 2027 03:02:00 +0000
    Subject: From IIS

    Received: from web1 by relay; Tue, 5 Jan 2027 03:05:01 +0000
    Date: Tue, 5 Jan 2027 03:05:00 +0000
    Subject: Good clock
    """)
  stdout = """
    Timeline: 4 alerts (times in UTC, tolerance 30s)

    2027-01-05 03:04:30 to 2027-01-05 03:05:30  #4  Good clock
        dated      2027-01-05 03:05:00  web1
        trusted    2027-01-05 03:05:01  relay

    2027-01-05 03:09:30 to 2027-01-05 03:10:30  #1  Loopback
        dated      2027-01-05 03:10:00  db1  (read 2027-01-05 03:00:00, 10m0s slow)
        trusted    2027-01-05 03:10:01  db1  (read 2027-01-05 03:00:01, 10m0s slow)
        trusted    2027-01-05 03:10:02  relay

    2027-01-05 03:10:30 to 2027-01-05 03:11:30  #2  From dma
        dated      2027-01-05 03:11:00  db1  (read 2027-01-05 03:01:00, 10m0s slow)
        trusted    2027-01-05 03:11:00  db1  (read 2027-01-05 03:01:00, 10m0s slow)

    2027-01-05 03:11:30 to 2027-01-05 03:12:30  #3  From IIS
        dated      2027-01-05 03:12:00  db1  (read 2027-01-05 03:02:00, 10m0s slow)
        trusted    2027-01-05 03:12:00  db1  (read 2027-01-05 03:02:00, 10m0s slow)

    """
  expect_run("--clocks clocks", archive, printed(stdout), "db1 slow 10m\n")
}

test "only loopback addresses before the bottom field's by make mail a host's own" with scenarios {
  archive = archive_of("""
    Received: from localhost.localdomain (localhost [IPv6:::1]) by db1 with ESMTP; Tue, 5 Jan 2027 03:12:01 +0000
    Date: Tue, 5 Jan 2027 03:12:00 +0000
    Subject: Over IPv6

    Received: from [127.0.0.1] (web1 [192.0.2.1]) by db1 with ESMTP; Tue, 5 Jan 2027 03:13:01 +0000
    Date: Tue, 5 Jan 2027 03:11:00 +0000
    Subject: Remote, with a loopback name

    Received: from web2 by db1 ([127.0.0.1]) with ESMTP; Tue, 5 Jan 2027 03:14:01 +0000
    Date: Tue, 5 Jan 2027 03:12:00 +0000
    Subject: Loopback after by

    Received: from filter (localhost [127.0.0.1]) by db1; Tue, 5 Jan 2027 03:15:02 +0000
    Received: from web3 (web3 [192.0.2.3]) by db1; Tue, 5 Jan 2027 03:15:01 +0000
    Date: Tue, 5 Jan 2027 03:13:00 +0000
    Subject: Loopback in a later hop
    """)
  stdout = """
    Timeline: 4 alerts (times in UTC, tolerance 30s)

    2027-01-05 03:09:30 to 2027-01-05 03:10:30  #1  Over IPv6
        dated      2027-01-05 03:10:00  db1  (read 2027-01-05 03:12:00, 2m0s fast)
        trusted    2027-01-05 03:10:01  db1  (read 2027-01-05 03:12:01, 2m0s fast)

    2027-01-05 03:10:30 to 2027-01-05 03:11:30  #2  Remote, with a loopback name
        dated      2027-01-05 03:11:00  [127.0.0.1]
        trusted    2027-01-05 03:11:01  db1  (read 2027-01-05 03:13:01, 2m0s fast)

    2027-01-05 03:11:30 to 2027-01-05 03:12:30  #3  Loopback after by
        dated      2027-01-05 03:12:00  web2
        trusted    2027-01-05 03:12:01  db1  (read 2027-01-05 03:14:01, 2m0s fast)

    2027-01-05 03:12:30 to 2027-01-05 03:13:30  #4  Loopback in a later hop
        dated      2027-01-05 03:13:00  web3
        trusted    2027-01-05 03:13:01  db1  (read 2027-01-05 03:15:01, 2m0s fast)
        trusted    2027-01-05 03:13:02  db1  (read 2027-01-05 03:15:02, 2m0s fast)

    """
  expect_run("--clocks clocks", archive, printed(stdout), "db1 fast 2m\n")
}

test "odd names, comments and semicolons don't change who the sender is" with scenarios {
  archive = archive_of("""
    Received: from by by mx; Tue, 5 Jan 2027 03:01:01 +0000
    Date: Tue, 5 Jan 2027 03:01:00 +0000
    Subject: Called by

    Received: from [127.0.0.1] with SMTP; Tue, 5 Jan 2027 03:02:01 +0000
    Date: Tue, 5 Jan 2027 03:02:00 +0000
    Subject: No by

    Received: from root (a (uid 0)) by mx; Tue, 5 Jan 2027 03:03:01 +0000
    Date: Tue, 5 Jan 2027 03:03:00 +0000
    Subject: Nested uid

    Received: from web1 ([127.0.0.1] [unknown]) by mx; Tue, 5 Jan 2027 03:04:01 +0000
    Date: Tue, 5 Jan 2027 03:04:00 +0000
    Subject: Unknown address

    Received: from web1; by mx; id 4F2; Tue, 5 Jan 2027 03:05:01 +0000
    Date: Tue, 5 Jan 2027 03:05:00 +0000
    Subject: Three semicolons

    Received: from web1 (signed by a; b) by mx (never closed; Tue, 5 Jan 2027 03:06:01 +0000
    Date: Tue, 5 Jan 2027 03:06:00 +0000
    Subject: Comments
    """)
  stdout = """
    Timeline: 6 alerts (times in UTC, tolerance 30s)

    2027-01-05 03:00:30 to 2027-01-05 03:01:30  #1  Called by
        dated      2027-01-05 03:01:00  by
        trusted    2027-01-05 03:01:01  mx

    2027-01-05 03:01:30 to 2027-01-05 03:02:30  #2  No by
        dated      2027-01-05 03:02:00  [127.0.0.1]
        trusted    2027-01-05 03:02:01  (unnamed relay)

    2027-01-05 03:02:30 to 2027-01-05 03:03:30  #3  Nested uid
        dated      2027-01-05 03:03:00  mx
        trusted    2027-01-05 03:03:01  mx

    2027-01-05 03:03:30 to 2027-01-05 03:04:30  #4  Unknown address
        dated      2027-01-05 03:04:00  web1
        trusted    2027-01-05 03:04:01  mx

    2027-01-05 03:04:30 to 2027-01-05 03:05:30  #5  Three semicolons
        dated      2027-01-05 03:05:00  web1
        trusted    2027-01-05 03:05:01  mx

    2027-01-05 03:05:30 to 2027-01-05 03:06:30  #6  Comments
        dated      2027-01-05 03:06:00  web1
        trusted    2027-01-05 03:06:01  mx

    """
  expect_run("", archive, printed(stdout))
}

test "a by that ends in a semicolon ends the sender's clause, but names no relay" {
  expect alert_of("Received: from web1 by; mx [127.0.0.1]; {epoch}\n").sender == "web1"
  alert = alert_of("Received: from [127.0.0.1] by; mx; {epoch}\n")
  expect alert.sender == "" and alert.route[0].host == ""
}
