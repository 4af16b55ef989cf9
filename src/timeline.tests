import ./helpers { route_of, stamp_at }

fn alert_at(date: Int?, seconds: [Int]) -> Alert {
  Alert { date: date.map(second => stamp_at(second)), route: route_of(seconds) }
}

// Returns the indexes of the alerts on the timeline, and of the conflicting ones.
fn indexes(alerts: [Alert]) -> (List<Int>, List<Int>) {
  timeline = build(alerts, 10s)
  (
    timeline.placed.map(entry => Int(entry.index)),
    timeline.conflicting.map(entry => Int(entry.index)),
  )
}

expect indexes([]) == ([], [])

test "alerts are in order of window start, whenever they arrived" {
  expect indexes([alert_at(300, [301]), alert_at(100, [9000]), alert_at(200, [])])
    == ([1, 2, 0], [])
}

test "ties go by archive position, and not by window end" {
  expect indexes([alert_at(100, [105]), alert_at(100, [85]), alert_at(100, [95])])
    == ([0, 1, 2], [])
}

test "windows with no start come first" {
  expect indexes([alert_at(-100, []), alert_at(none, [900]), alert_at(none, [])]) == ([1, 2, 0], [])
}

test "conflicting alerts are set aside, in archive order" {
  expect indexes([alert_at(900, [0]), alert_at(100, []), alert_at(50, [0])]) == ([1], [0, 2])
}

test "a discarded hop neither narrows a window nor causes a conflict" {
  alert = alert_at(100, [101, each(85, -3600), 102])
  expect alert.finding(10s) == alert_at(100, []).finding(10s)
}
