import server/scenarios
import ./archive_helpers { archive_of, three_wrong_clocks }
import ./command { expect_run, printed }
import ./helpers { stamp_at }
import ./hops { Hop }

fn step(sender: Str, host: Str, gap: Int) -> Alert {
  Alert { sender, date: stamp_at(0), route: [Hop { host, stamp: stamp_at(gap) }] }
}

test "a link is all the steps in one direction, whatever the case of their names" {
  expect links([step("a", "B", 5), step("b", "a", 1), step("A", "b", -2), step("a", "b", 3)]) == [
    Link { from: "a", to: "b", steps: 3, least_gap: -2s, greatest_gap: 5s },
    Link { from: "b", to: "a", steps: 1, least_gap: 1s, greatest_gap: 1s },
  ]
}

test "a step needs two different names" {
  expect links([step("a", "A", 99), step("", "a", 99), step("a", "", 99)]).is_empty()
}

test "only the least gap makes a link suspect, and only beyond the tolerance" {
  (least, is_suspect) = each((-31, true), (-30, false), (0, false), (30, false), (31, true))
  expect links([step("a", "b", 9000), step("a", "b", least)])[0].is_suspect(30s) == is_suspect
}

test "links at the same distance are in bytewise order of their first name, and then their second" {
  alerts = [
    step("é", "a", 5),
    step("a-", "a", -5),
    step("a", "Z", 5),
    step("a", "_", -5),
    step("z", "a", -6),
    step("_", "a", 4),
  ]
  expect links(alerts).map(link => "{link.from} {link.to}")
    == ["z a", "a _", "a z", "a- a", "é a", "_ a"]
}

test "a survey lists the links, with the most suspect first" with scenarios {
  stdout = """
    Survey: 5 links (tolerance 30s)
    relay -> filter  1 step  1h0m1s to 1h0m1s  suspect
    filter -> inbox  1 step  -59m59s to -59m59s  suspect
    db1 -> relay  1 step  10m2s to 10m2s  suspect
    web1 -> relay  2 steps  -1m59s to -1m55s  suspect
    relay -> inbox  2 steps  1s to 30s

    """
  expect_run("--survey", three_wrong_clocks, printed(stdout))
}

test "a survey uses corrected times, passes over a missing stamp and stops at a missing name"
    with scenarios {
  archive = archive_of("""
    Received: from mute by inbox; Tue, 5 Jan 2027 03:10:00 +0000
    Received: from relay by mute; soon
    Received: from web1 by relay; Tue, 5 Jan 2027 03:10:30 +0000
    Date: Tue, 5 Jan 2027 03:12:00 +0000
    Subject: One

    Received: from a by inbox; Tue, 5 Jan 2027 03:20:33 +0000
    Received: from relay; Tue, 5 Jan 2027 03:20:32 +0000
    Received: from lb1 by relay; Tue, 5 Jan 2027 03:20:31 +0000
    Date: Tue, 5 Jan 2027 03:20:00 +0000
    Subject: Two

    Received: from relay by inbox; Tue, 5 Jan 2027 03:39:00 +0000
    Received: from lb1 by relay; Tue, 5 Jan 2027 03:30:00 +0000
    Subject: Three
    """)
  stdout = """
    Survey: 3 links (tolerance 30s)
    lb1 -> relay  1 step  31s to 31s  suspect
    relay -> inbox  2 steps  -30s to 9m0s
    web1 -> relay  1 step  30s to 30s

    """
  expect_run("--survey --clocks clocks", archive, printed(stdout), "web1 fast 2m\n")
}
