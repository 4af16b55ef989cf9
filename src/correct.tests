import server/scenarios { CommandResult }
import ./archive_helpers { alert_of, archive_of, three_wrong_clocks }
import ./clocks_file
import ./command { expect_run, printed, warning }
import ./helpers { route_of, stamp_at }

fn corrected_by(file: Str, as_read: Alert) -> Alert { corrected(as_read, clocks_file.parse(file)) }

test "a host's Dates and stamps are both corrected, earlier if it's fast and later if it's slow" {
  as_read = Alert { subject: "a", sender: "RELAY", date: stamp_at(100), route: route_of([101]) }
  (direction, second) = each(("fast", 40), ("slow", 160))
  right = corrected_by("relay {direction} 1m", as_read)
  expect right.date == stamp_at(second) and right.route[0].stamp == stamp_at(second + 1)
  expect corrected_by("other {direction} 1m", as_read) == as_read
}

test "a reading that's moved into another line's period isn't corrected again" {
  first = "relay slow 1m until 1970-01-01 00:01:00\n"
  second = "relay slow 1h from 1970-01-01 00:01:00\n"
  as_read = Alert { sender: "relay", date: stamp_at(59), route: route_of([59, 60]) }
  right = corrected_by(each(first + second, second + first), as_read)
  expect right.date == stamp_at(119)
  expect right.route.map(hop => hop.stamp.seconds()) == [119, 3660]
}

test "a reading stays readable as far as the ends of the years 0 to 9999" {
  (second, line, is_readable) = each(
    (-62_167_219_199, "relay fast 1s", true),
    (-62_167_219_199, "relay fast 1s1us", false),
    (-62_167_219_200, "relay fast 87658200h", false),
    (253_402_300_799, "relay slow 999999us", true),
    (253_402_300_799, "relay slow 1s", false),
    (253_402_300_799, "relay slow 87658200h", false),
  )
  as_read = Alert { sender: "relay", date: stamp_at(second), route: route_of([second]) }
  right = corrected_by(line, as_read)
  expect (right.date is not none) == is_readable
  expect (right.route.size, right.unstamped.size) == if is_readable { (1, 0) } else { (0, 1) }
}

type Field = kept | lost | unreadable

test "fields with no stamp stay in the order of travel" (fields: List<Field>) {
  var header = "", file = "", expected = List<Text>()
  for at, field in fields {
    stamp = if field is :unreadable { "soon" } else { "5 Jan 2027 03:00:00 +0000" }
    header = "Received: by mx{at}; {stamp}\n{header}"
    if field is :lost { file.add("mx{at} slow 9000y\n") }
    if field is not :kept { expected.push("mx{at}") }
  }

  right = corrected_by(file, alert_of(header))
  expect right.unstamped.map(field => field.host) == expected
  expect right.route.size == fields.size - expected.size
}

test "a line is matched by any readable Date or stamp in its period, and by nothing else" {
  clocks = clocks_file.parse("""
    relay slow 1m from 1970-01-01 00:02:00
    mute fast 1m
    db1 fast 9000y
    undated fast 1m
    relay slow 1m from 1970-01-01 00:01:00 until 1970-01-01 00:02:00
    relay slow 0s until 1970-01-01 00:01:00
    """)
  unstamped = [Unstamped { host: "mute", hops_before: 0 }]
  as_read = [
    Alert { sender: "DB1", date: stamp_at(0), route: [], unstamped },
    Alert { sender: "undated", date: none, route: route_of([119, 0]) },
  ]
  expect unmatched_lines(as_read, clocks) == [1, 2, 4]
  expect unmatched_lines([], clocks) == [1, 2, 3, 4, 5, 6]
}

test "corrected clocks put the alerts in their true order" with scenarios {
  clocks = "# from the survey\nweb1 fast 2m\n\nDB1\tslow\t10m\nfilter  fast  1h\n"
  stdout = """
    Timeline: 3 alerts (times in UTC, tolerance 30s)

    2027-01-05 03:10:30 to 2027-01-05 03:11:30  #3  Checkout is slow
        dated      2027-01-05 03:11:00  WEB1  (read 2027-01-05 03:13:00, 2m0s fast)
        trusted    2027-01-05 03:11:05  Relay
        trusted    2027-01-05 03:11:35  inbox

    2027-01-05 03:11:30 to 2027-01-05 03:12:30  #1  Checkout is returning 500s
        dated      2027-01-05 03:12:00  web1  (read 2027-01-05 03:14:00, 2m0s fast)
        trusted    2027-01-05 03:12:01  relay
        trusted    2027-01-05 03:12:02  inbox

    2027-01-05 03:12:30 to 2027-01-05 03:13:30  #2  Disk full
        dated      2027-01-05 03:13:00  db1  (read 2027-01-05 03:03:00, 10m0s slow)
        trusted    2027-01-05 03:13:00  db1  (read 2027-01-05 03:03:00, 10m0s slow)
        trusted    2027-01-05 03:13:02  relay
        trusted    2027-01-05 03:13:03  filter  (read 2027-01-05 04:13:03, 1h0m0s fast)
        trusted    2027-01-05 03:13:04  inbox

    """
  expect_run("--clocks clocks", three_wrong_clocks, printed(stdout), clocks)
}

test "a correction can discard a hop, cause a conflict or make a stamp unreadable" with scenarios {
  archive = archive_of("""
    Received: from filter by inbox; Tue, 5 Jan 2027 03:10:03 +0000
    Received: from relay by filter; Tue, 5 Jan 2027 03:10:02 +0000
    Received: from web1 by relay; Tue, 5 Jan 2027 03:10:01 +0000
    Date: Tue, 5 Jan 2027 03:10:00 +0000
    Subject: Now discarded

    Received: from web1 by filter; Tue, 5 Jan 2027 03:20:01 +0000
    Date: Tue, 5 Jan 2027 03:20:00 +0000
    Subject: Now conflicting

    Received: from relay by inbox; Tue, 5 Jan 2027 03:30:02 +0000
    Received: from odd by relay; soon
    Received: from web1 by odd; Tue, 5 Jan 2027 03:30:01 +0000
    Date: Tue, 5 Jan 2027 03:30:00 +0000
    Subject: Out of range
    """)
  clocks = "filter fast 5m\nodd slow 80000000h\n"
  stdout = """
    Timeline: 2 alerts (times in UTC, tolerance 30s)

    2027-01-05 03:09:30 to 2027-01-05 03:10:30  #1  Now discarded
        dated      2027-01-05 03:10:00  web1
        trusted    2027-01-05 03:10:01  relay
        discarded  2027-01-05 03:05:02  filter  (read 2027-01-05 03:10:02, 5m0s fast)  (4m59s before the previous hop)
        trusted    2027-01-05 03:10:03  inbox

    2027-01-05 03:29:30 to 2027-01-05 03:30:30  #3  Out of range
        dated      2027-01-05 03:30:00  web1
        trusted    2027-01-05 03:30:02  inbox
        ignored    (no readable stamp)  odd
        ignored    (no readable stamp)  relay

    Conflicting: 1 alert (not on the timeline)

    #2  Now conflicting
        dated      2027-01-05 03:20:00  web1
        trusted    2027-01-05 03:15:01  filter  (read 2027-01-05 03:20:01, 5m0s fast)
        conflict   the trail goes back from 2027-01-05 03:20:00 to 2027-01-05 03:15:01, by more than twice the tolerance

    """
  expect_run("--clocks clocks", archive, printed(stdout), clocks)
}

test "a line applies to its own host and period, and one that matches nothing gets a warning"
    with scenarios {
  archive = archive_of("""
    Received: from db1 by relay; Tue, 5 Jan 2027 03:00:00 +0000
    Date: Tue, 5 Jan 2027 02:59:59 +0000
    Subject: Before

    Received: from db1 by relay; Tue, 5 Jan 2027 03:10:01 +0000
    Date: Tue, 5 Jan 2027 03:00:00 +0000
    Subject: At from

    Received: from db1 by relay; Tue, 5 Jan 2027 03:06:01 +0000
    Date: Tue, 5 Jan 2027 03:05:00 +0000
    Subject: At until

    Received: from db1.example.com by relay; Tue, 5 Jan 2027 03:01:01 +0000
    Date: Tue, 5 Jan 2027 03:01:00 +0000
    Subject: Another host
    """)
  clocks = """
    db1 slow 1m from 2027-01-05 03:05:00
    db1 slow 10m from 2027-01-05 03:00:00 until 2027-01-05 03:05:00
    db2 fast 5s

    """
  stdout = """
    Timeline: 4 alerts (times in UTC, tolerance 30s)

    2027-01-05 02:59:29 to 2027-01-05 03:00:29  #1  Before
        dated      2027-01-05 02:59:59  db1
        trusted    2027-01-05 03:00:00  relay

    2027-01-05 03:00:30 to 2027-01-05 03:01:30  #4  Another host
        dated      2027-01-05 03:01:00  db1.example.com
        trusted    2027-01-05 03:01:01  relay

    2027-01-05 03:05:30 to 2027-01-05 03:06:30  #3  At until
        dated      2027-01-05 03:06:00  db1  (read 2027-01-05 03:05:00, 1m0s slow)
        trusted    2027-01-05 03:06:01  relay

    2027-01-05 03:09:30 to 2027-01-05 03:10:30  #2  At from
        dated      2027-01-05 03:10:00  db1  (read 2027-01-05 03:00:00, 10m0s slow)
        trusted    2027-01-05 03:10:01  relay

    """
  stderr = warning("line 3 of the clocks file matches no reading")
  expect_run("--clocks clocks", archive, CommandResult { stdout, stderr }, clocks)
}
