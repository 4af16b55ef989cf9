import server/scenarios
import ./archive_helpers { archive_of }
import ./command { expect_run, refusal }
import ./helpers { stamp_at }

const early = "1970-01-01 00:01:00"
const late = "1970-01-01 00:02:00"

fn applies_at(file: Str, second: Int) -> Bool {
  parse(file).find("db1", stamp_at(second)) is not none
}

test "a line gives a host, a skew and a period" {
  gap = each(" ", "\t", " \t ")
  line = " DB1 slow 1m30s from {early} until {late} ".replace(" ", gap)
  expect parse(line).find("db1", stamp_at(60)) == Correction {
    line: 1,
    host: "DB1",
    skew: Skew { direction: :slow, length: 90s },
    period: Period { from: stamp_at(60), until: stamp_at(120) },
  }
}

test "a period with no from or no until is open on that side" {
  seconds = [-62_167_219_200, 59, 60, 253_402_300_799]
  expect seconds.all(second => applies_at("db1 fast 1m", second))
  expect seconds.all(second => applies_at("db1 fast 1m from {early}", second) == (second >= 60))
  expect seconds.all(second => applies_at("db1 fast 1m until {early}", second) == (second < 60))
}

test "blank lines and comments are skipped, but counted" {
  newline = each("\n", "\r\n")
  skipped = "{each("", "\u{feff}")}# db1 slow 1m\n\n \t\n  #db1 slow 2m\n#".replace("\n", newline)
  file = concat([skipped, [0xff], "{newline}db1 fast 1m{each("", newline)}"])
  expect parse(file).find("db1", stamp_at(0))?.line == 6
  expect parse(file).find("#db1", stamp_at(0)) is none
}

expect not applies_at("", 0)

test "a length has a tolerance's forms and range" {
  expect ["0", "500ms", "1.5s", "2d", "87658200h"].map(word => parse_length(word))
    == [0s, 500ms, 1500ms, 48h, 87658200h]
  word = each("90", "-1s", "soon", "1500ns", "87658200h1us", "--help", "99999999999999999999h")
  expect parse("db1 fast {word}") fails BadLine { line: 1, problem: :bad_length }
}

test "a line with a missing, extra or misplaced word is malformed" {
  line = each(
    "db1",
    "db1 fast",
    "db1 late 1m",
    "db1 FAST 1m",
    "db1 1m fast",
    "db1\u{c}fast 1m",
    "db1 fast 1m 30s",
    "db1 fast 1m # a comment",
    "db1 fast 1m from",
    "db1 fast 1m from 1970-01-01",
    "db1 fast 1m until 1970-01-01T00:01:00",
    "db1 fast 1m from {early} UTC",
    "db1 fast 1m from {early} from {late}",
    "db1 fast 1m until {late} from {early}",
    "db1 fast 1m from {early} until {late} until {late}",
  )
  expect parse(line) fails BadLine { line: 1, problem: :malformed }
}

expect parse(concat(["db", [0xff], " fast 1m"])) fails BadLine { line: 1, problem: :not_utf8 }

test "a time has to exist, and be written in full" {
  moment = each(
    "2027-02-29 03:00:00",
    "2027-1-5 03:00:00",
    "2027-01-05 24:00:00",
    "2027-01-05 03:00:60",
    "2027-01-05 03:00",
    "2027-01-05 03:00:00.5",
    "2027-01-05 03:00:00Z",
  )
  expect parse("db1 fast 1m {each("from", "until")} {moment}") fails BadLine {
    line: 1,
    problem: :bad_time,
  }
}

test "a period can't be empty" {
  expect parse("db1 fast 1m from {late} until {each(early, late)}") fails BadLine {
    line: 1,
    problem: :empty_period,
  }
}

test "the first bad line is named, whatever is wrong with it" {
  overlapping = "DB1 slow 1m until 1970-01-01 00:01:01"
  start = "db1 fast 1m from {early}\ndb2 fast 1m\n"
  expect parse("{start}{overlapping}\ndb3\n") fails BadLine { line: 3, problem: :overlap }
  expect parse("{start}db3\n{overlapping}\n") fails BadLine { line: 3, problem: :malformed }
}

test "a damaged file is read or refused" (position: u16, new_byte: u8?) {
  var bytes = concat(["# note\ndb1 fast 1.5s from {early} until {late}\ndb1 slow 2h from {late}\n"])
  index = Int(position) % bytes.size
  if new_byte is some(byte) { bytes[index] = byte } else { bytes.truncate(index) }
  _ = parse(bytes) catch bad {
    expect 1 <= bad.line <= bytes.count(byte => byte == '\n') + 1
  }
}

const one_alert = archive_of("""
  Received: from db1 by relay; Tue, 5 Jan 2027 03:00:01 +0000
  Date: Tue, 5 Jan 2027 03:00:00 +0000
  Subject: One
  """)

test "an overlap is named ahead of a later line that's malformed" with scenarios {
  clocks = """
    # overlapping by a second
    db1 fast 2m until 2027-01-05 03:40:01
    relay slow 1m
    DB1 slow 1m from 2027-01-05 03:40:00
    web1 late 1m

    """
  message = "line 4 of the clocks file: its period overlaps an earlier one for that host"
  expect_run("--clocks clocks", one_alert, refusal(message), clocks)
}

test "a length needs a unit" with scenarios {
  message = "line 2 of the clocks file: "
    + "the length has to be one word, such as 30s or 1h30m, from 0s to 10,000 years"
  expect_run("--clocks clocks", one_alert, refusal(message), "db1 fast 2m\nrelay slow 90\n")
}

test "a clocks file that can't be read prints no report" with scenarios {
  expect_run("--clocks missing", one_alert, refusal("\"missing\": no such file or folder"))
}
