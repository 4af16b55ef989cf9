// Compares the command with a slow model that's written from the spec and NOTES.md. The model uses
// none of the program's code. It finds a window by trying every second.
import server/scenarios { run_command }
import ./main

// Times are seconds after 12:00:00, in a range so small that ties and near misses are common.
type Second = Int where 20 <= it <= 32
type Slack = Int where 0 <= it <= 4

// `stamps` is in the order of travel, with none for a Received field that has no readable time.
data Mail { date: Second?, stamps: List<Second?> }

fn archive_of(mails: [Mail]) -> Text {
  var archive = ""
  for mail in mails {
    archive.add("From a@example.com Tue Jan  5 12:00:00 2027\n")
    for stamp in reverse mail.stamps {
      written = if stamp is some(second) { "5 Jan 2027 13:00:{second} +0100" } else { "soon" }
      archive.add("Received: by mx; {written}\n")
    }

    if mail.date is some(second) { archive.add("Date: 5 Jan 2027 12:00:{second} +0000\n") }
    archive.add("Subject: alert\n\nbody\n\n")
  }

  archive
}

// Returns each hop's stamp, and whether it's kept.
fn judged_hops(mail: Mail, slack: Int) -> List<(Int, Bool)> {
  var judged = List<(Int, Bool)>()
  for stamp in mail.stamps {
    second = stamp else continue
    runs_backward = judged.last() is some(previous) and previous.0 - second > slack
    judged.push((second, not runs_backward))
  }

  judged
}

fn could_be_sent_at(sent: Int, mail: Mail, slack: Int) -> Bool {
  if mail.date is some(date) and (date - sent).abs() > slack { return false }
  var now = sent
  for (stamp, is_kept) in judged_hops(mail, slack) {
    if not is_kept { continue }
    while (stamp - now).abs() > slack {
      now += 1
      if now > 59 { return false }
    }
  }

  true
}

// No stamp is near either end of the minute, so a window that reaches one is open on that side.
fn window_end(second: Int) -> Text {
  if second == 0 or second == 59 { return "(unknown)".pad_end(19) }
  "2027-01-05 12:00:{second}"
}

fn verdicts(mail: Mail, slack: Int) -> List<Text> {
  judged_hops(mail, slack).map(((stamp, is_kept)) => {
    "    {if is_kept { "trusted  " } else { "discarded" }}  2027-01-05 12:00:{stamp}"
  })
}

fn expected_lines(mails: [Mail], slack: Int) -> List<Text> {
  var by_start = List.filled(60, List<Text>()), conflicting = List<Text>()
  for index, mail in mails {
    var possible = List<Int>()
    for sent in 0..60 {
      if could_be_sent_at(sent, mail, slack) { possible.push(sent) }
    }

    title = "#{index + 1}  alert"
    if possible.first() is some(start) and possible.last() is some(end) {
      by_start[start].push("{window_end(start)} to {window_end(end)}  {title}")
      by_start[start].append(verdicts(mail, slack))
    } else {
      conflicting.push(title)
      conflicting.append(verdicts(mail, slack))
    }
  }

  by_start.flat_map(lines => lines) + conflicting
}

// Keeps the windows, the titles and the verdicts. report.tests checks the rest of the wording.
fn decisions(output: Str) -> List<Text> {
  var lines = List<Text>()
  for line in output.lines() {
    if line.has('#') { lines.push(line) }
    if line.starts_with("    trusted") or line.starts_with("    discarded") {
      lines.push(line.cut_text("  mx").0)
    }
  }

  lines
}

test "the command agrees with a search of every second" (mails: List<Mail>, slack: Slack)
    with scenarios {
  scenarios.run(main.main, autostart: false, () => {
    outcome = run_command("-t {slack}s", input: archive_of(mails))
    expect outcome.exit_code == 0
    expect decisions(outcome.stdout) == expected_lines(mails, slack)
  })
}
