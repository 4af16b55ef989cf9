// Compares --clocks and --survey with a slow model that uses none of the program's code. It
// rewrites the archive as right clocks would have written it, and timeline_model.tests checks the
// timeline of that.
import server/scenarios { CommandResult, run_command }
import ./archive_helpers { archive_of }
import ./command { warning, with_command }

table Host | text: Str | lower: Str {
  db       | "db1"     | "db1"
  db_upper | "DB1"     | "db1"
  longer   | "db1.b"   | "db1.b"
  relay    | "Relay"   | "relay"
  nameless | ""        | ""
}

type NamedHost = Host where it is not :nameless

// Times are seconds after 12:00:00, in a range so small that periods often meet and overlap.
type Second = Int where 20 <= it <= 28
type Length = Int where 0 <= it <= 5

data Line { host: NamedHost, is_fast: Bool, length: Length, from: Second?, until: Second? }
data Reading { host: Host, second: Second? }
data Mail { date: Reading, first_hop: Reading, later_hops: List<Reading> }

// A reading as it's written in a header.
data Written { name: Text, second: Int? }

fn clock(second: Int) -> Text { "2027-01-05 12:00:{second}" }

fn Line.direction(self) -> Str {
  if @is_fast { "fast" } else { "slow" }
}

fn file_of(lines: [Line]) -> Text {
  var file = ""
  for line in lines {
    file.add("{line.host.text} {line.direction()} {line.length}s")
    if line.from is some(second) { file.add(" from {clock(second)}") }
    if line.until is some(second) { file.add(" until {clock(second)}") }
    file.add("\n")
  }

  file
}

fn Line.covers(self, host: Host, second: Int) -> Bool {
  @host.lower == host.lower and (@from else 0) <= second < (@until else 60)
}

fn Line.matches(self, reading: Reading) -> Bool {
  reading.second is some(second) and @covers(reading.host, second)
}

fn is_bad(line: Line, earlier: [Line]) -> Bool {
  var seconds = List<Int>()
  for second in 0..60 {
    if line.covers(line.host, second) { seconds.push(second) }
  }

  seconds.is_empty() or earlier.any(other => seconds.any(second => other.covers(line.host, second)))
}

fn without_bad_lines(lines: [Line]) -> List<Line> {
  var good = List<Line>()
  for line in lines {
    if not is_bad(line, good) { good.push(line) }
  }

  good
}

fn Mail.readings(self) -> List<Reading> { [@date, @first_hop] + @later_hops }

fn right_second(reading: Reading, lines: [Line]) -> Int? {
  second = try reading.second
  line = lines.first_where(line => line.matches(reading)) else return second
  if line.is_fast { second - line.length } else { second + line.length }
}

// The note that a corrected row should have is passed through the archive as part of its name.
fn rewritten(reading: Reading, lines: [Line]) -> Written {
  var name = copy reading.host.text
  if reading.second is some(second)
      and lines.first_where(line => line.matches(reading)) is some(line) {
    name.add("  [read {clock(second)}, {line.length}s {line.direction()}]".replace(" ", "_"))
  }

  Written { name, second: right_second(reading, lines) }
}

fn with_notes(report: Str) -> Text { report.replace("_", " ").replace("[", "(").replace("]", ")") }

fn mail_time(second: Int?) -> Text {
  if second is some(known) { "5 Jan 2027 12:00:{known} +0000" } else { "soon" }
}

fn headers_of(mails: [Mail], lines: [Line]) -> Text {
  var headers = ""
  for mail in mails {
    written = mail.readings().map(reading => rewritten(reading, lines))
    for at in reverse 1..written.size {
      headers.add(
        "Received: from {written[at - 1].name} by {written[at].name}; {mail_time(written[at].second)}\n"
      )
    }

    headers.add("Date: {mail_time(written[0].second)}\n\n")
  }

  headers
}

fn warnings(mails: [Mail], lines: [Line]) -> Text {
  var text = ""
  for index, line in lines {
    if not mails.any(mail => mail.readings().any(reading => line.matches(reading))) {
      text.add(warning("line {index + 1} of the clocks file matches no reading"))
    }
  }

  text
}

fn gaps(mails: [Mail], lines: [Line], from: Str, to: Str) -> List<Int> {
  var found = List<Int>()
  for mail in mails {
    var previous: (Host, Int)? = none
    for reading in mail.readings() {
      second = right_second(reading, lines) else continue
      if previous is some((host, before)) and host.lower == from and reading.host.lower == to {
        found.push(second - before)
      }

      previous = (reading.host, second)
    }
  }

  found
}

fn count_of(count: Int, noun: Str) -> Text { "{count} {noun}{if count == 1 { "" } else { "s" }}" }

fn expected_survey(mails: [Mail], lines: [Line], slack: Int) -> Text {
  names = ["db1", "db1.b", "relay"]
  var by_distance = List.filled(60, List<Text>())
  for from in names {
    for to in names {
      found = gaps(mails, lines, from, to)
      if from != to and found.min() is some(least) and found.max() is some(greatest) {
        mark = if least < -slack or least > slack { "  suspect" } else { "" }
        by_distance[least.abs()].push(
          "{from} -> {to}  {count_of(found.size, "step")}  {least}s to {greatest}s{mark}\n"
        )
      }
    }
  }

  rows = by_distance.reversed().flat_map(tied => tied)
  "Survey: {count_of(rows.size, "link")} (tolerance {slack}s)\n{rows.join("")}"
}

fn with_clocks(lines: [Line], scene: fn()) {
  with_command(files: [("clocks", file_of(lines))], scene)
}

test "corrections in either order give the report that right clocks would have" (
  mails: List<Mail>,
  drawn: List<Line>,
  slack: Length,
) with scenarios {
  good = without_bad_lines(drawn)
  lines = if each(false, true) { good.reversed() } else { good }
  with_clocks(lines, () => {
    right = run_command("-t {slack}s", input: archive_of(headers_of(mails, lines)))
    expect run_command("-t {slack}s --clocks clocks", input: archive_of(headers_of(mails, [])))
      == CommandResult { stdout: with_notes(right.stdout), stderr: warnings(mails, lines) }
  })
}

test "a survey agrees with a search for each pair of hosts" (
  mails: List<Mail>,
  drawn: List<Line>,
  slack: Length,
) with scenarios {
  lines = without_bad_lines(drawn)
  with_clocks(lines, () => {
    expect run_command(
      "-t {slack}s --survey --clocks clocks",
      input: archive_of(headers_of(mails, [])),
    )
      == CommandResult {
        stdout: expected_survey(mails, lines, slack),
        stderr: warnings(mails, lines),
      }
  })
}

test "a line is refused if its period is empty or shares a second with an earlier one" (
  drawn: List<Line>,
  last: Line,
) with scenarios {
  good = without_bad_lines(drawn)
  with_clocks(good + [last], () => {
    outcome = run_command("-t 0s --clocks clocks", input: "")
    if is_bad(last, good) {
      expect outcome.exit_code == 2 and outcome.stdout == "" and outcome.stderr.count("\n") == 1
      expect outcome.stderr.starts_with("pager-timeline: line {good.size + 1} of the clocks file: ")
    } else {
      expect outcome.exit_code == 0
    }
  })
}
