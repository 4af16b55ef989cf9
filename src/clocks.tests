import ./helpers { stamp_at }

fn correction_of(line: Int, host: Str, from: Int, until: Int) -> Correction {
  require from < until

  period = Period { from: stamp_at(from), until: stamp_at(until) }
  Correction { line, host, skew: Skew { direction: :fast, length: 1m }, period }
}

fn Clocks.line_for(self, host: Str, second: Int) -> Int? { @find(host, stamp_at(second))?.line }

test "a period includes its start and excludes its end" {
  var clocks = Clocks.new()
  expect clocks.add(correction_of(1, "db1", 20, 30))
  expect clocks.add(correction_of(2, "db1", 10, 20))
  expect [9, 10, 19, 20, 29, 30].map(second => clocks.line_for("db1", second) else 0)
    == [0, 2, 2, 1, 1, 0]
}

test "a host matches by its whole name, ignoring only ASCII case" {
  var clocks = Clocks.new()
  expect clocks.add(correction_of(1, "Café.example", 0, 10))
  expect clocks.line_for(each("café.example", "CAFé.EXAMPLE"), 5) == 1
  expect clocks.line_for(each("café", "café.example.", "a.café.example", "CAFÉ.example", ""), 5)
    is none
}

table Host | text: Str | machine: Int {
  lower    | "db1"     | 1
  upper    | "DB1"     | 1
  other    | "db12"    | 2
}

type Second = Int where 0 <= it <= 12
type Length = Int where 1 <= it <= 5

test "the clocks agree with a table of every second" (lines: List<(Host, Second, Length)>) {
  var clocks = Clocks.new(), owners = Map<(Int, Int), Int>()
  for line, (host, from, length) in lines {
    var is_free = true
    for second in from..from + length {
      if owners.has((host.machine, second)) { is_free = false }
    }

    expect clocks.add(correction_of(line, host.text, from, from + length)) == is_free
    if is_free {
      for second in from..from + length { owners[(host.machine, second)] = line }
    }
  }

  for host in Host.all {
    for second in -1..=18 {
      expect clocks.line_for(host.text, second) == owners.get((host.machine, second))
    }
  }
}
