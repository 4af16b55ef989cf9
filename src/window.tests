import ./helpers { route_of, stamp_at }

fn find_at(date: Int?, seconds: [Int], tolerance: Tolerance) -> Finding {
  find(date.map(second => stamp_at(second)), route_of(seconds), tolerance)
}

fn between(start: Int?, end: Int?) -> Finding {
  require if start is some(first) and end is some(last) { first <= last }

  :window(Window {
    start: start.map(second => Moment.from_seconds(second)),
    end: end.map(second => Moment.from_seconds(second)),
  })
}

fn clash(first: Int, second: Int) -> Finding {
  :conflict(Conflict { first: stamp_at(first), second: stamp_at(second) })
}

test "slow delivery doesn't widen a window" {
  expect find_at(100, [], 10s) == between(90, 110)
  expect find_at(100, [101, 9000], 10s) == between(90, 110)
}

test "the earliest hop narrows a window, down to a single moment" {
  expect find_at(100, [98, 95, 99], 10s) == between(90, 105)
  expect find_at(100, [80], 10s) == between(90, 90)
  expect find_at(100, [100], 0s) == between(100, 100)
}

test "a hop that's too long before the Date is a conflict" {
  expect find_at(100, [79], 10s) == clash(100, 79)
  expect find_at(100, [99], 0s) == clash(100, 99)
}

test "hops that contradict each other are a conflict" {
  expect find_at(0, [100, 90, 80], 10s) == between(-10, 10)
  expect find_at(0, [100, 91, 82, 73], 10s) == clash(100, 73)
  expect find_at(none, [100, 51], 10s) == clash(100, 51)
}

test "a conflict is the first contradiction, and not the largest" {
  expect find_at(100, [79, 0], 10s) == clash(100, 79)
  expect find_at(0, [100, 79, 9000, -9000], 10s) == clash(100, 79)
}

test "a hop that clashes with several readings is set against the latest" {
  expect find_at(100, [110, 105, 0], 10s) == clash(110, 0)
  expect find_at(110, [100, 105, 0], 10s) == clash(110, 0)
}

test "without a Date, a window has no start" {
  expect find_at(none, [100, 95], 10s) == between(none, 105)
  expect find_at(none, [], 10s) == between(none, none)
}
