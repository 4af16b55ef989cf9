// Compares all that the command prints with a slow model that's written from the documented rules.
// The model uses none of the program's code. It finds a window by trying every second.
import server/scenarios { CommandResult, run_command }
import ./archive_helpers { archive_of }
import ./command { with_command }

// Times are seconds after 12:00:00, in a range so small that ties and near misses are common.
type Second = Int where 20 <= it <= 32
type Slack = Int where 0 <= it <= 4

// `stamps` is in the order of travel, with none for a Received field that has no readable time.
data Mail { date: Second?, stamps: List<Second?> }

// A hop with a readable stamp. `backward_by` is none if it's trusted.
data Reading { host: Text, second: Int, backward_by: Int? }

// Every subject and host is different, so one that's printed in the wrong place shows.
fn subject_of(index: Int) -> Text { "alert {index}" }
fn host_of(index: Int, position: Int) -> Text { "mx{position}.route{index}" }

fn headers_of(mails: [Mail]) -> Text {
  var headers = ""
  for index, mail in mails {
    for position, stamp in reverse mail.stamps {
      written = if stamp is some(second) { "5 Jan 2027 13:00:{second} +0100" } else { "soon" }
      headers.add("Received: by {host_of(index, position)}; {written}\n")
    }

    if mail.date is some(second) { headers.add("Date: 5 Jan 2027 12:00:{second} +0000\n") }
    headers.add("Subject: {subject_of(index)}\n\n")
  }

  headers
}

fn readings_of(index: Int, mail: Mail, slack: Int) -> List<Reading> {
  var readings = List<Reading>()
  for position, stamp in mail.stamps {
    second = stamp else continue
    step = if readings.last() is some(previous) { previous.second - second } else { 0 }
    backward_by: Int? = if step > slack { step } else { none }
    readings.push(Reading { host: host_of(index, position), second, backward_by })
  }

  readings
}

fn could_be_sent_at(sent: Int, date: Second?, trusted: [Int], slack: Int) -> Bool {
  if date is some(second) and (second - sent).abs() > slack { return false }
  var now = sent
  for stamp in trusted {
    while (stamp - now).abs() > slack {
      now += 1
      if now > 59 { return false }
    }
  }

  true
}

fn sending_times(date: Second?, trusted: [Int], slack: Int) -> List<Int> {
  var possible = List<Int>()
  for sent in 0..60 {
    if could_be_sent_at(sent, date, trusted, slack) { possible.push(sent) }
  }

  possible
}

fn clock(second: Int) -> Text { "2027-01-05 12:00:{second}" }

// No stamp is near either end of the minute, so a window that reaches one is open on that side.
fn window_end(second: Int) -> Text {
  if second == 0 or second == 59 { "(unknown)          " } else { clock(second) }
}

// Returns an alert's title and the rows below it, except for a conflict.
fn description(index: Int, mail: Mail, readings: [Reading]) -> Text {
  dated = if mail.date is some(second) { clock(second) } else { "(no readable Date)" }

  // No field begins with "from", so the sender is the first relay.
  sender = if mail.stamps.is_empty() { "" } else { "  {host_of(index, 0)}" }
  var text = "#{index + 1}  {subject_of(index)}\n    dated      {dated}{sender}\n"
  for reading in readings {
    hop = "{clock(reading.second)}  {reading.host}"
    text.add(match reading.backward_by {
      some(step) => "    discarded  {hop}  ({step}s before the previous hop)\n"
      none => "    trusted    {hop}\n"
    })
  }

  for position, stamp in mail.stamps {
    if stamp is none {
      text.add("    ignored    (no readable stamp)  {host_of(index, position)}\n")
    }
  }

  text
}

// Adds one hop at a time, and blames the one that leaves no time at which the alert could be sent.
fn conflict_row(date: Second?, trusted: [Int], slack: Int) -> Text {
  var at = 0
  while not sending_times(date, trusted[..=at], slack).is_empty() { at += 1 }
  latest = max(trusted[..at].max() else 0, date else 0)
  "    conflict   the trail goes back from {clock(latest)} to {clock(trusted[at])}, "
    + "by more than twice the tolerance\n"
}

fn count_of(entries: [Text]) -> Text {
  if entries.size == 1 { "1 alert" } else { "{entries.size} alerts" }
}

fn expected_output(mails: [Mail], slack: Int) -> Text {
  var by_start = List.filled(60, List<Text>()), conflicting = List<Text>()
  for index, mail in mails {
    readings = readings_of(index, mail, slack)
    trusted = readings.filter(reading => reading.backward_by is none).map(reading => reading.second)
    possible = sending_times(mail.date, trusted, slack)
    text = description(index, mail, readings)
    if possible.first() is some(start) and possible.last() is some(end) {
      by_start[start].push("\n{window_end(start)} to {window_end(end)}  {text}")
    } else {
      conflicting.push("\n{text}{conflict_row(mail.date, trusted, slack)}")
    }
  }

  placed = by_start.flat_map(entries => entries)
  timeline = "Timeline: {count_of(placed)} (times in UTC, tolerance {slack}s)\n{placed.join("")}"
  if conflicting.is_empty() { return timeline }
  "{timeline}\nConflicting: {count_of(conflicting)} (not on the timeline)\n{conflicting.join("")}"
}

fn expect_agreement(mails: [Mail], slack: Int) {
  with_command(() => {
    expect run_command("-t {slack}s", input: archive_of(headers_of(mails)))
      == CommandResult { stdout: expected_output(mails, slack) }
  })
}

test "the command agrees with a search of every second" (mails: List<Mail>, slack: Slack)
    with scenarios {
  expect_agreement(mails, slack)
}

// At a tolerance of 2s, these stamps differ by exactly once and twice that, and by a second more.
test "the command agrees with the search on every short route" with scenarios {
  choices: List<Second?> = [none, 20, 22, 23, 24, 25]
  date = choices[each(0..6)]
  var mails = List<Mail>()
  for first in choices {
    for second in choices {
      for third in choices { mails.push(Mail { date, stamps: [first, second, third] }) }
    }
  }

  expect_agreement(mails, 2)
}
