import ./clocks_file
import ./helpers { route_of, stamp_at }
import ./mail

fn corrected_by(file: Str, as_read: Alert) -> Alert { corrected(as_read, clocks_file.parse(file)) }

test "a host's Dates and stamps are both corrected, earlier if it's fast and later if it's slow" {
  as_read = Alert { subject: "a", sender: "RELAY", date: stamp_at(100), route: route_of([101]) }
  (direction, second) = each(("fast", 40), ("slow", 160))
  right = corrected_by("relay {direction} 1m", as_read)
  expect right.date == stamp_at(second) and right.route[0].stamp == stamp_at(second + 1)
  expect corrected_by("other {direction} 1m", as_read) == as_read
}

test "a reading that's moved into another line's period isn't corrected again" {
  first = "relay slow 1m until 1970-01-01 00:01:00\n"
  second = "relay slow 1h from 1970-01-01 00:01:00\n"
  as_read = Alert { sender: "relay", date: stamp_at(59), route: route_of([59, 60]) }
  right = corrected_by(each(first + second, second + first), as_read)
  expect right.date == stamp_at(119)
  expect right.route.map(hop => hop.stamp.seconds()) == [119, 3660]
}

test "a reading stays readable as far as the ends of the years 0 to 9999" {
  (second, line, is_readable) = each(
    (-62_167_219_199, "relay fast 1s", true),
    (-62_167_219_199, "relay fast 1s1us", false),
    (-62_167_219_200, "relay fast 87658200h", false),
    (253_402_300_799, "relay slow 999999us", true),
    (253_402_300_799, "relay slow 1s", false),
    (253_402_300_799, "relay slow 87658200h", false),
  )
  as_read = Alert { sender: "relay", date: stamp_at(second), route: route_of([second]) }
  right = corrected_by(line, as_read)
  expect (right.date is not none) == is_readable
  expect (right.route.size, right.unstamped.size) == if is_readable { (1, 0) } else { (0, 1) }
}

type Field = kept | lost | unreadable

test "fields with no stamp stay in the order of travel" (fields: List<Field>) {
  var header = "", file = "", expected = List<Text>()
  for at, field in fields {
    stamp = if field is :unreadable { "soon" } else { "5 Jan 2027 03:00:00 +0000" }
    header = "Received: by mx{at}; {stamp}\n{header}"
    if field is :lost { file.add("mx{at} slow 9000y\n") }
    if field is not :kept { expected.push("mx{at}") }
  }

  right = corrected_by(file, mail.read_alert(mail.read_headers(header)))
  expect right.unstamped.map(field => field.host) == expected
  expect right.route.size == fields.size - expected.size
}

test "a line is matched by any readable Date or stamp in its period, and by nothing else" {
  clocks = clocks_file.parse("""
    relay slow 1m from 1970-01-01 00:02:00
    mute fast 1m
    db1 fast 9000y
    undated fast 1m
    relay slow 1m from 1970-01-01 00:01:00 until 1970-01-01 00:02:00
    relay slow 0s until 1970-01-01 00:01:00
    """)
  unstamped = [Unstamped { host: "mute", hops_before: 0 }]
  as_read = [
    Alert { sender: "DB1", date: stamp_at(0), route: [], unstamped },
    Alert { sender: "undated", date: none, route: route_of([119, 0]) },
  ]
  expect unmatched_lines(as_read, clocks) == [1, 2, 4]
  expect unmatched_lines([], clocks) == [1, 2, 3, 4, 5, 6]
}
