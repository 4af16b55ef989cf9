import ./alert { Unstamped }
import ./helpers { route_of, stamp_at, utc }
import ./hops { Hop }

fn text_of(alerts: [Alert], tolerance: Tolerance) -> Text {
  var bytes = List<u8>()
  write(alerts, tolerance, utc, piece => bytes.extend(piece))
  bytes.into_text() else panic("a report is UTF-8")
}

expect text_of([], 90s) == "Timeline: 0 alerts (times in UTC, tolerance 1m30s)\n"

test "each alert shows its window or its conflict, and what became of each hop" {
  alerts = [
    Alert { subject: "Disk full", date: stamp_at(60), route: route_of([55, 0, 70]) },
    Alert { subject: "Link down", date: stamp_at(60), route: route_of([39]) },
    Alert {
      date: none,
      route: route_of([30]),
      unstamped: [Unstamped { host: "", hops_before: 0 }],
    },
  ]
  expect text_of(alerts, 10s) == """
    Timeline: 2 alerts (times in UTC, tolerance 10s)

    (unknown)           to 1970-01-01 00:00:40  #3  (no subject)
        dated      (no readable Date)
        trusted    1970-01-01 00:00:30  relay
        ignored    (no readable stamp)  (unnamed relay)

    1970-01-01 00:00:50 to 1970-01-01 00:01:05  #1  Disk full
        dated      1970-01-01 00:01:00
        trusted    1970-01-01 00:00:55  relay
        discarded  1970-01-01 00:00:00  relay  (55s before the previous hop)
        trusted    1970-01-01 00:01:10  relay

    Conflicting: 1 alert (not on the timeline)

    #2  Link down
        dated      1970-01-01 00:01:00
        trusted    1970-01-01 00:00:39  relay
        conflict   the trail goes back from 1970-01-01 00:01:00 to 1970-01-01 00:00:39, by more than twice the tolerance

    """
}

test "a subject or a host can't add a line or an escape" (text: Text) {
  hostile = "{text}\n\r\u{1b}[2J"
  route = [Hop { host: hostile, stamp: stamp_at(0) }]
  unstamped = [Unstamped { host: hostile, hops_before: 0 }]
  printed = text_of([Alert { subject: hostile, sender: hostile, date: none, route, unstamped }], 0s)
  expect printed.count("\n") == 6
  expect printed.chars.all(c => c == '\n' or not c.is_unsafe_to_print())
}

expect printable("a\tb\u{1b}c", "(blank)") == "a b\u{fffd}c"
expect printable(" \t", "(blank)") == "(blank)"

test "a hop can run backward by thousands of years" {
  alert = Alert { date: none, route: route_of([60_000_000 * 3600, 0]) }
  expect text_of([alert], 0s).contains("(60000000h0m0s before the previous hop)")
}

test "a correction's note keeps its fraction, and its direction even at 0s" {
  expect correction_note(stamp_at(60), Skew { direction: :slow, length: 500ms }, utc)
    == "  (read 1970-01-01 00:00:59.5, 500ms slow)"
  expect correction_note(stamp_at(60), Skew { direction: :slow, length: 0s }, utc)
    == "  (read 1970-01-01 00:01:00, 0s slow)"
}

test "a Date that was moved out of range has no note" {
  date_skew = Skew { direction: :fast, length: 80_000_000h }
  expect evidence(Alert { sender: "db1", date: none, date_skew, route: [] }, 0s, utc)
    == "    dated      (no readable Date)  db1\n"
}

fn survey_of(alerts: [Alert]) -> Text {
  var bytes = List<u8>()
  write_survey(alerts, 30s, piece => bytes.extend(piece))
  bytes.into_text() else panic("a survey is UTF-8")
}

expect survey_of([]) == "Survey: 0 links (tolerance 30s)\n"

test "a gap can span all the years, either way" {
  alert = Alert { sender: "a", date: stamp_at(253_402_300_799), route: route_of([-62_167_219_200]) }
  reverse_alert = Alert {
    sender: "a",
    date: alert.route[0].stamp,
    route: route_of([253_402_300_799]),
  }

  expect survey_of([alert, reverse_alert])
    == "Survey: 1 link (tolerance 30s)\n"
      + "a -> relay  2 steps  -87658199h59m59s to 87658199h59m59s  suspect\n"
}

test "a name in a survey can't add a line or an escape" (text: Text) {
  hostile = "{text}\n\r\u{1b}[2J"
  route = [Hop { host: "{hostile}.", stamp: stamp_at(0) }]
  printed = survey_of([Alert { sender: hostile, date: stamp_at(0), route }])
  expect printed.count("\n") == 2
  expect printed.chars.all(c => c == '\n' or not c.is_unsafe_to_print())
}
