// The relay and the stamp that a Received field gives.
import server/scenarios
import ./archive_helpers { archive_of }
import ./command { expect_run, printed }

const nameless_relays = archive_of("""
  Received: from db1 by (unknown) with SMTP; Tue, 5 Jan 2027 03:10:01 +0000
  Date: Tue, 5 Jan 2027 03:10:00 +0000
  Subject: Nameless relay

  Received: from a by relay with ESMTP; Tue, 5 Jan 2027 03:11:01 +0000
  Received: by (Postfix, from userid 0) id 4F2; Tue, 5 Jan 2027 03:11:00 +0000
  Date: Tue, 5 Jan 2027 03:11:00 +0000
  Subject: Nameless sender

  Received: from a by (unknown) FOR <oncall@example.com>; Tue, 5 Jan 2027 03:12:03 +0000
  Received: from web1 by id.example.com with SMTP; Tue, 5 Jan 2027 03:12:02 +0000
  Date: Tue, 5 Jan 2027 03:12:00 +0000
  Subject: Named
  """)

test "a relay with no name isn't named by its next clause" with scenarios {
  stdout = """
    Timeline: 3 alerts (times in UTC, tolerance 30s)

    2027-01-05 03:09:30 to 2027-01-05 03:10:30  #1  Nameless relay
        dated      2027-01-05 03:10:00  db1
        trusted    2027-01-05 03:10:01  (unnamed relay)

    2027-01-05 03:10:30 to 2027-01-05 03:11:30  #2  Nameless sender
        dated      2027-01-05 03:11:00
        trusted    2027-01-05 03:11:00  (unnamed relay)
        trusted    2027-01-05 03:11:01  relay

    2027-01-05 03:11:30 to 2027-01-05 03:12:30  #3  Named
        dated      2027-01-05 03:12:00  web1
        trusted    2027-01-05 03:12:02  id.example.com
        trusted    2027-01-05 03:12:03  (unnamed relay)

    """
  expect_run("", nameless_relays, printed(stdout))
}

test "a relay with no name gives no link" with scenarios {
  stdout = """
    Survey: 1 link (tolerance 30s)
    web1 -> id.example.com  1 step  2s to 2s

    """
  expect_run("--survey", nameless_relays, printed(stdout))
}
