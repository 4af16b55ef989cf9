// How times are written: first examples of --zone, run through the real main, and then single
// times.
import server/scenarios { run_command }
import ./archive_helpers { archive_of }
import ./command {
  expect_run, new_york_timeline, outage, outage_timeline, printed, refusal, with_command,
}
import ./helpers { utc, zone_named }
import ./stamps { Stamp }

const survey: [u8] = embed "../examples/survey.txt"

test "windows, rows and conflicts are in the zone, and lengths stay as they are" with scenarios {
  expect_run("--zone America/New_York", outage, printed(new_york_timeline))
}

test "one archive can span summer and winter" with scenarios {
  archive = archive_of("""
    Received: from db1.example.com by relay.example.com with ESMTP; Tue, 14 Jul 2026 21:59:52 +0000
    Date: Tue, 14 Jul 2026 21:59:50 +0000
    Subject: Summer outage

    Received: from db1.example.com by relay.example.com with ESMTP; Thu, 31 Dec 2026 22:59:52 +0000
    Date: Thu, 31 Dec 2026 22:59:50 +0000
    Subject: Winter outage

    Received: from web1.example.com by relay.example.com with ESMTP; Tue, 14 Jul 2026 12:00:00 +0000
    Subject: No date
    """)
  stdout = """
    Timeline: 3 alerts (times in Europe/Berlin, tolerance 30s)

    (unknown)           to 2026-07-14 14:00:30  #3  No date
        dated      (no readable Date)  web1.example.com
        trusted    2026-07-14 14:00:00  relay.example.com

    2026-07-14 23:59:20 to 2026-07-15 00:00:20  #1  Summer outage
        dated      2026-07-14 23:59:50  db1.example.com
        trusted    2026-07-14 23:59:52  relay.example.com

    2026-12-31 23:59:20 to 2027-01-01 00:00:20  #2  Winter outage
        dated      2026-12-31 23:59:50  db1.example.com
        trusted    2026-12-31 23:59:52  relay.example.com

    """
  expect_run("--zone Europe/Berlin", archive, printed(stdout))
}

test "no window, order or conflict reads backward when clocks go back" with scenarios {
  archive = archive_of("""
    Date: Sun, 1 Nov 2026 06:10:00 +0000
    Subject: After

    Received: from db1 by relay; Sun, 1 Nov 2026 06:00:01 +0000
    Date: Sun, 1 Nov 2026 05:59:59 +0000
    Subject: Across

    Received: from lb1 by relay; Sun, 1 Nov 2026 05:58:00 +0000
    Date: Sun, 1 Nov 2026 06:02:00 +0000
    Subject: Fast clock
    """)
  stdout = """
    Timeline: 2 alerts (times in America/New_York, tolerance 30s)

    2026-11-01 01:59:29 -04:00 to 2026-11-01 01:00:29 -05:00  #2  Across
        dated      2026-11-01 01:59:59 -04:00  db1
        trusted    2026-11-01 01:00:01 -05:00  relay

    2026-11-01 01:09:30 -05:00 to 2026-11-01 01:10:30 -05:00  #1  After
        dated      2026-11-01 01:10:00 -05:00

    Conflicting: 1 alert (not on the timeline)

    #3  Fast clock
        dated      2026-11-01 01:02:00 -05:00  lb1
        trusted    2026-11-01 01:58:00 -04:00  relay
        conflict   the trail goes back from 2026-11-01 01:02:00 -05:00 to 2026-11-01 01:58:00 -04:00, by more than twice the tolerance

    """
  expect_run("--zone America/New_York", archive, printed(stdout))
}

test "what a clock read is in the zone, but the clocks file stays in UTC" with scenarios {
  archive = archive_of("""
    Received: from db1.example.com by relay.example.com with ESMTP; Tue, 05 Jan 2027 03:10:02 +0000
    Date: Tue, 05 Jan 2027 03:00:00 +0000
    Subject: Replica lag

    Received: from db1.example.com by relay.example.com with ESMTP; Tue, 05 Jan 2027 08:30:02 +0000
    Date: Tue, 05 Jan 2027 08:30:00 +0000
    Subject: Replica caught up
    """)
  clocks = "db1.example.com slow 10m from 2027-01-05 02:30:00 until 2027-01-05 03:30:00\n"
  stdout = """
    Timeline: 2 alerts (times in Asia/Kolkata, tolerance 30s)

    2027-01-05 08:39:30 to 2027-01-05 08:40:30  #1  Replica lag
        dated      2027-01-05 08:40:00  db1.example.com  (read 2027-01-05 08:30:00, 10m0s slow)
        trusted    2027-01-05 08:40:02  relay.example.com

    2027-01-05 13:59:30 to 2027-01-05 14:00:30  #2  Replica caught up
        dated      2027-01-05 14:00:00  db1.example.com
        trusted    2027-01-05 14:00:02  relay.example.com

    """
  expect_run("--zone Asia/Kolkata --clocks clocks", archive, printed(stdout), clocks)
}

test "the default is UTC, whatever the machine's own zone is" with scenarios {
  with_command(() => {
    expect run_command("{each("", "TZ=JST-9")} -t 30s {each("", "--zone UTC")}", input: outage)
      == printed(outage_timeline)
  })
}

test "a zone leaves a survey as it is" with scenarios {
  expect_run("--zone America/New_York --survey", outage, printed(survey))
}

test "the heading has an old name as it was given" with scenarios {
  stdout = "Timeline: 0 alerts (times in US/Eastern, tolerance 30s)\n"
  expect_run("--zone US/Eastern", "", printed(stdout))
}

test "an unknown zone is named, before any file is read" with scenarios {
  name = each(
    "America/Gotham",
    "america/new_york",
    "America",
    "localtime",
    "/etc/localtime",
    "JST-9",
    "",
  )
  options = each("", "--survey", "--clocks missing")
  message = "--zone: no time zone is named \"{name}\""
  expect_run("--zone '{name}' {options}", outage, refusal(message))
}

test "a stamp is printed as std prints it" (stamp: Stamp) {
  expect format_time(stamp, utc).replace(" ", "T")[..19] == time.format(stamp)[..19]
}

test "a window's ends are never rounded or clamped" {
  expect format_time(Moment.epoch() - 500ms, utc) == "1969-12-31 23:59:59.5"
  expect format_time(Moment.epoch() + 1us, utc) == "1970-01-01 00:00:00.000001"
  expect format_time(Moment.from_ms(time.max_millis) + 1ms, utc) == "10000-01-01 00:00:00"
  expect format_time(Moment.from_ms(time.min_millis) - 1s, utc) == "-0001-12-31 23:59:59"
}

fn local(utc_time: Str, zone_name: Str, later_by: Duration = 0s) -> Text {
  moment = time.parse("{utc_time}Z") else panic("not a time")
  format_time(moment + later_by, zone_named(zone_name))
}

test "clocks go forward at the exact moment" {
  expect local("2027-03-14T07:00:00", "America/New_York", -1us) == "2027-03-14 01:59:59.999999"
  expect local("2027-03-14T07:00:00", "America/New_York") == "2027-03-14 03:00:00"
  expect local("1969-04-27T07:00:00", "America/New_York", -1us) == "1969-04-27 01:59:59.999999"
  expect local("2011-12-30T10:00:00", "Pacific/Apia", -1s) == "2011-12-29 23:59:59"
  expect local("2011-12-30T10:00:00", "Pacific/Apia") == "2011-12-31 00:00:00"
}

test "just the times that clocks show twice have an offset" {
  expect local("2026-11-01T05:00:00", "America/New_York", -1us) == "2026-11-01 00:59:59.999999"
  expect local("2026-11-01T05:00:00", "America/New_York") == "2026-11-01 01:00:00 -04:00"
  expect local("2026-11-01T06:00:00", "America/New_York", -1us)
    == "2026-11-01 01:59:59.999999 -04:00"
  expect local("2026-11-01T06:00:00", "America/New_York") == "2026-11-01 01:00:00 -05:00"
  expect local("2026-11-01T07:00:00", "America/New_York", -1us)
    == "2026-11-01 01:59:59.999999 -05:00"
  expect local("2026-11-01T07:00:00", "America/New_York") == "2026-11-01 02:00:00"
}

test "a repeated time's offset may be zero, or have minutes or seconds" {
  expect local("2026-10-25T01:00:00", "Europe/London") == "2026-10-25 01:00:00 +00:00"
  expect local("2027-04-03T15:00:00", "Australia/Lord_Howe") == "2027-04-04 01:30:00 +10:30"
  expect local("1883-11-18T17:00:00", "America/New_York", -1us)
    == "1883-11-18 12:03:57.999999 -04:56:02"
  expect local("1883-11-18T17:03:58", "America/New_York", -1us)
    == "1883-11-18 12:03:57.999999 -05:00"
}

test "a local time may be outside the years 0 to 9999" {
  expect local("0000-01-01T00:00:00", "America/New_York") == "-0001-12-31 19:03:58"
  expect local("0000-01-01T00:00:00", "Asia/Tokyo", -87_658_200h) == "-10000-01-01 09:18:59"
  expect local("9999-12-31T23:59:59", "Asia/Kolkata") == "10000-01-01 05:29:59"
}

test "summer time goes on after 9999" {
  cycles = each(19..=44)
  year = 2027 + 400 * cycles
  later_by = 146_097 * 24h * cycles
  expect local("2027-03-14T06:59:59", "America/New_York", later_by) == "{year}-03-14 01:59:59"
  expect local("2027-03-14T07:00:00", "America/New_York", later_by) == "{year}-03-14 03:00:00"
  expect local("2027-11-07T06:00:00", "America/New_York", later_by)
    == "{year}-11-07 01:00:00 -05:00"
  expect local("2027-01-01T00:00:00", "Australia/Sydney", later_by) == "{year}-01-01 11:00:00"
  expect local("2027-07-01T00:00:00", "Australia/Sydney", later_by) == "{year}-07-01 10:00:00"
}
