import ./helpers { stamp_at }
import ./hops { Hop }

fn step(sender: Str, host: Str, gap: Int) -> Alert {
  Alert { sender, date: stamp_at(0), route: [Hop { host, stamp: stamp_at(gap) }] }
}

test "a link is all the steps in one direction, whatever the case of their names" {
  expect links([step("a", "B", 5), step("b", "a", 1), step("A", "b", -2), step("a", "b", 3)]) == [
    Link { from: "a", to: "b", steps: 3, least_gap: -2s, greatest_gap: 5s },
    Link { from: "b", to: "a", steps: 1, least_gap: 1s, greatest_gap: 1s },
  ]
}

test "a step needs two different names" {
  expect links([step("a", "A", 99), step("", "a", 99), step("a", "", 99)]).is_empty()
}

test "only the least gap makes a link suspect, and only beyond the tolerance" {
  (least, is_suspect) = each((-31, true), (-30, false), (0, false), (30, false), (31, true))
  expect links([step("a", "b", 9000), step("a", "b", least)])[0].is_suspect(30s) == is_suspect
}

test "links at the same distance are in bytewise order of their first name, and then their second" {
  alerts = [
    step("é", "a", 5),
    step("a-", "a", -5),
    step("a", "Z", 5),
    step("a", "_", -5),
    step("z", "a", -6),
    step("_", "a", 4),
  ]
  expect links(alerts).map(link => "{link.from} {link.to}")
    == ["z a", "a _", "a z", "a- a", "é a", "_ a"]
}
