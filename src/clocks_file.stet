// Reads the file that --clocks names.
import cli
import time
import ./clocks { Clocks, Correction, Period }
import ./skew { Direction, Skew, SkewLength }
import ./stamps

pub table Problem | message: Str {
  not_utf8        | "it isn't UTF-8"
  malformed       | "expected HOST fast|slow LENGTH [from DATE TIME] [until DATE TIME]"
  bad_length      | "the length has to be one word, such as 30s or 1h30m, from 0s to 10,000 years"
  bad_time        | "a time has to be a real one, written like 2027-01-05 03:00:00"
  empty_period    | "its period is empty"
  overlap         | "its period overlaps an earlier one for that host"
}

pub data BadLine { line: Int, problem: Problem }

const separators = ascii_set(" \t")

// Fails at the first line that's bad.
pub fn parse(file: [u8]) -> Clocks {
  var parsed = Clocks.new()
  for index, ended in (file.strip_prefix("\u{feff}") else file).split('\n').list() {
    line = index + 1
    text = (ended.strip_suffix("\r") else ended).trim_chars(separators)
    if text is [] | ['#', ..] { continue }
    correction = parse_line(line, text) catch problem { fail BadLine { line, problem } }
    if not parsed.add(correction) { fail BadLine { line, problem: :overlap } }
  }

  parsed
}

fn parse_line(line: Int, bytes: [u8]) -> Correction {
  text = bytes.utf8() else fail Problem.not_utf8
  words = text.split_in(separators).filter(word => not word.is_empty())
  [host, direction, length, ..] = words else fail Problem.malformed
  skew = Skew {
    direction: Direction.from_name(direction) else fail Problem.malformed,
    length: parse_length(length),
  }

  Correction { line, host, skew, period: parse_period(words[3..]) }
}

data LengthOption { length: SkewLength }

LengthOption is cli.Cli

// This is the parser that reads --tolerance. `time.parse_duration` would round what that refuses.
fn parse_length(word: Str) -> SkewLength {
  option = cli.parse<LengthOption>("clocks", ["--length={word}"]) catch _ {
    fail Problem.bad_length
  }

  option.length
}

fn parse_period(words: [Str]) -> Period {
  var from = stamps.start_of_year_0, until = stamps.start_of_year_10000, rest = words
  if rest is ["from", date, clock, ..] {
    from = parse_time(date, clock)
    rest = rest[3..]
  }

  match rest {
    [] => {}
    ["until", date, clock] => until = parse_time(date, clock)
    else => fail Problem.malformed
  }

  if from >= until { fail Problem.empty_period }
  Period { from, until }
}

fn parse_time(date: Str, clock: Str) -> Moment {
  if clock.size != "HH:MM:SS".size { fail Problem.bad_time }
  day = time.Date.parse(date) else fail Problem.bad_time
  day.at(time.TimeOfDay.parse(clock) else fail Problem.bad_time)
}
