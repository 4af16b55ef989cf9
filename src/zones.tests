// Examples of --zone, run through the real main.
import server/scenarios { run_command }
import ./archive_helpers { archive_of }
import ./command {
  expect_run, new_york_timeline, outage, outage_timeline, printed, refusal, with_command,
}

const survey: [u8] = embed "../examples/survey.txt"

test "windows, rows and conflicts are in the zone, and lengths stay as they are" with scenarios {
  expect_run("--zone America/New_York", outage, printed(new_york_timeline))
}

test "one archive can span summer and winter" with scenarios {
  archive = archive_of("""
    Received: from db1.example.com by relay.example.com with ESMTP; Tue, 14 Jul 2026 21:59:52 +0000
    Date: Tue, 14 Jul 2026 21:59:50 +0000
    Subject: Summer outage

    Received: from db1.example.com by relay.example.com with ESMTP; Thu, 31 Dec 2026 22:59:52 +0000
    Date: Thu, 31 Dec 2026 22:59:50 +0000
    Subject: Winter outage

    Received: from web1.example.com by relay.example.com with ESMTP; Tue, 14 Jul 2026 12:00:00 +0000
    Subject: No date
    """)
  stdout = """
    Timeline: 3 alerts (times in Europe/Berlin, tolerance 30s)

    (unknown)           to 2026-07-14 14:00:30  #3  No date
        dated      (no readable Date)  web1.example.com
        trusted    2026-07-14 14:00:00  relay.example.com

    2026-07-14 23:59:20 to 2026-07-15 00:00:20  #1  Summer outage
        dated      2026-07-14 23:59:50  db1.example.com
        trusted    2026-07-14 23:59:52  relay.example.com

    2026-12-31 23:59:20 to 2027-01-01 00:00:20  #2  Winter outage
        dated      2026-12-31 23:59:50  db1.example.com
        trusted    2026-12-31 23:59:52  relay.example.com

    """
  expect_run("--zone Europe/Berlin", archive, printed(stdout))
}

test "no window, order or conflict reads backward when clocks go back" with scenarios {
  archive = archive_of("""
    Date: Sun, 1 Nov 2026 06:10:00 +0000
    Subject: After

    Received: from db1 by relay; Sun, 1 Nov 2026 06:00:01 +0000
    Date: Sun, 1 Nov 2026 05:59:59 +0000
    Subject: Across

    Received: from lb1 by relay; Sun, 1 Nov 2026 05:58:00 +0000
    Date: Sun, 1 Nov 2026 06:02:00 +0000
    Subject: Fast clock
    """)
  stdout = """
    Timeline: 2 alerts (times in America/New_York, tolerance 30s)

    2026-11-01 01:59:29 -04:00 to 2026-11-01 01:00:29 -05:00  #2  Across
        dated      2026-11-01 01:59:59 -04:00  db1
        trusted    2026-11-01 01:00:01 -05:00  relay

    2026-11-01 01:09:30 -05:00 to 2026-11-01 01:10:30 -05:00  #1  After
        dated      2026-11-01 01:10:00 -05:00

    Conflicting: 1 alert (not on the timeline)

    #3  Fast clock
        dated      2026-11-01 01:02:00 -05:00  lb1
        trusted    2026-11-01 01:58:00 -04:00  relay
        conflict   the trail goes back from 2026-11-01 01:02:00 -05:00 to 2026-11-01 01:58:00 -04:00, by more than twice the tolerance

    """
  expect_run("--zone America/New_York", archive, printed(stdout))
}

test "what a clock read is in the zone, but the clocks file stays in UTC" with scenarios {
  archive = archive_of("""
    Received: from db1.example.com by relay.example.com with ESMTP; Tue, 05 Jan 2027 03:10:02 +0000
    Date: Tue, 05 Jan 2027 03:00:00 +0000
    Subject: Replica lag

    Received: from db1.example.com by relay.example.com with ESMTP; Tue, 05 Jan 2027 08:30:02 +0000
    Date: Tue, 05 Jan 2027 08:30:00 +0000
    Subject: Replica caught up
    """)
  clocks = "db1.example.com slow 10m from 2027-01-05 02:30:00 until 2027-01-05 03:30:00\n"
  stdout = """
    Timeline: 2 alerts (times in Asia/Kolkata, tolerance 30s)

    2027-01-05 08:39:30 to 2027-01-05 08:40:30  #1  Replica lag
        dated      2027-01-05 08:40:00  db1.example.com  (read 2027-01-05 08:30:00, 10m0s slow)
        trusted    2027-01-05 08:40:02  relay.example.com

    2027-01-05 13:59:30 to 2027-01-05 14:00:30  #2  Replica caught up
        dated      2027-01-05 14:00:00  db1.example.com
        trusted    2027-01-05 14:00:02  relay.example.com

    """
  expect_run("--zone Asia/Kolkata --clocks clocks", archive, printed(stdout), clocks)
}

test "the default is UTC, whatever the machine's own zone is" with scenarios {
  with_command(() => {
    expect run_command("{each("", "TZ=JST-9")} -t 30s {each("", "--zone UTC")}", input: outage)
      == printed(outage_timeline)
  })
}

test "a zone leaves a survey as it is" with scenarios {
  expect_run("--zone America/New_York --survey", outage, printed(survey))
}

test "the heading has an old name as it was given" with scenarios {
  stdout = "Timeline: 0 alerts (times in US/Eastern, tolerance 30s)\n"
  expect_run("--zone US/Eastern", "", printed(stdout))
}

test "an unknown zone is named, before any file is read" with scenarios {
  name = each(
    "America/Gotham",
    "america/new_york",
    "America",
    "localtime",
    "/etc/localtime",
    "JST-9",
    "",
  )
  options = each("", "--survey", "--clocks missing")
  message = "--zone: no time zone is named \"{name}\""
  expect_run("--zone '{name}' {options}", outage, refusal(message))
}
