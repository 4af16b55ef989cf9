import ./helpers { route_of }

fn trusted_seconds(seconds: [Int], tolerance: Tolerance) -> List<Int> {
  trusted(route_of(seconds), tolerance).map(hop => hop.stamp.seconds())
}

test "a hop may run backward by the tolerance, and no further" {
  expect trusted_seconds([100, 90], 10s) == [100, 90]
  expect trusted_seconds([100, 89], 10s) == [100]
  expect trusted_seconds([100, 100, 99], 0s) == [100, 100]
}

test "the first hop and late hops are never discarded" {
  expect trusted_seconds([], 10s).is_empty()
  expect trusted_seconds([-5000], 10s) == [-5000]
  expect trusted_seconds([0, 1_000_000], 10s) == [0, 1_000_000]
}

test "a hop is compared with the one just before it, even if that was discarded" {
  expect trusted_seconds([100, 50, 51], 10s) == [100, 51]
  expect trusted_seconds([100, 50, 39], 10s) == [100]
  expect trusted_seconds([100, 91, 82, 73], 10s) == [100, 91, 82, 73]
}
