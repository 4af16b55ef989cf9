// Compares --zone with a slow model that uses none of the program's code and no zone database. It
// rewrites each time in the UTC report, which timeline_model.tests and clocks_model.tests check.
import server/scenarios { CommandResult, run_command }
import ./archive_helpers { archive_of }
import ./command { with_command }

// A minute, as a mail date gives it in UTC, as the UTC report does, and as the zone's report does.
data Minute { mail: Text, utc: Text, local: Text, suffix: Text = "" }

// The minutes on either side of a change of clocks.
data Change { zone: Text, before: Minute, after: Minute }

const changes: List<Change> = [
  Change {
    zone: "Europe/Berlin",
    before: Minute {
      mail: "28 Mar 2027 00:59",
      utc: "2027-03-28 00:59",
      local: "2027-03-28 01:59",
    },
    after: Minute { mail: "28 Mar 2027 01:00", utc: "2027-03-28 01:00", local: "2027-03-28 03:00" },
  },
  Change {
    zone: "America/Santiago",
    before: Minute {
      mail: "7 Apr 2024 02:59",
      utc: "2024-04-07 02:59",
      local: "2024-04-06 23:59",
      suffix: " -03:00",
    },
    after: Minute {
      mail: "7 Apr 2024 03:00",
      utc: "2024-04-07 03:00",
      local: "2024-04-06 23:00",
      suffix: " -04:00",
    },
  },
  Change {
    zone: "Australia/Lord_Howe",
    before: Minute {
      mail: "3 Apr 2027 14:59",
      utc: "2027-04-03 14:59",
      local: "2027-04-04 01:59",
      suffix: " +11:00",
    },
    after: Minute {
      mail: "3 Apr 2027 15:00",
      utc: "2027-04-03 15:00",
      local: "2027-04-04 01:30",
      suffix: " +10:30",
    },
  },
]

// Times are seconds after the change, so windows, discards and corrections often cross it.
type Second = Int where -6 <= it <= 6
type Length = Int where 0 <= it <= 4

data Mail { date: Second?, stamps: List<Second?> }

fn Change.mail_time(self, second: Second?) -> Text {
  known = second else return "soon"
  minute = if known < 0 { @before } else { @after }
  "{minute.mail}:{known.floor_mod(60).zero_pad(2)} +0000"
}

fn Change.headers_of(self, mails: [Mail]) -> Text {
  var headers = ""
  for mail in mails {
    for position, stamp in reverse mail.stamps {
      headers.add("Received: from db1 by mx{position}; {@mail_time(stamp)}\n")
    }

    headers.add("Date: {@mail_time(mail.date)}\n\n")
  }

  headers
}

fn Change.rewritten(self, utc_report: Str) -> Text {
  var report = utc_report.replace("times in UTC", "times in {@zone}")
  for minute in [@before, @after] {
    for second in 0..60 {
      digits = second.zero_pad(2)
      report = report.replace("{minute.utc}:{digits}", "{minute.local}:{digits}{minute.suffix}")
    }
  }

  report
}

test "a zone changes each time by its own offset, and changes nothing else" (
  mails: List<Mail>,
  slack: Length,
  skew: Length,
) with scenarios {
  change = changes[each(0..changes.size)]
  input = archive_of(change.headers_of(mails))
  clocks = "db1 fast {skew}s\nmx1 slow {skew}s\n"
  with_command(files: [("clocks", clocks)], () => {
    utc = run_command("-t {slack}s --clocks clocks", input: input)
    expect utc.exit_code == 0
    expect run_command("-t {slack}s --clocks clocks --zone {change.zone}", input: input)
      == CommandResult { stdout: change.rewritten(utc.stdout), stderr: utc.stderr }
  })
}
