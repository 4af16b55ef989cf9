// The command line, the files that it names, and the exit codes.
import server/scenarios { run_command, start_command }
import ./archive_helpers { sent_at, separator, stored }
import ./command { new_york_timeline, outage, outage_timeline, printed, refusal, with_command }

test "an archive is read from a file or from standard input" with scenarios {
  with_command(files: [("outage.mbox", outage)], () => {
    expected = printed(outage_timeline)
    expect run_command("--tolerance 30s outage.mbox") == expected
    expect run_command("-t 30s", input: outage) == expected
    expect run_command("-t 30s -", input: outage) == expected
  })
}

test "an empty archive has an empty timeline" with scenarios {
  with_command(() => {
    expect run_command("-t 0s", input: "")
      == printed("Timeline: 0 alerts (times in UTC, tolerance 0s)\n")
  })
}

test "an archive that can't be read prints no timeline" with scenarios {
  with_command(() => {
    expect run_command("-t 30s missing") == refusal("\"missing\": no such file or folder")
    lone_message = "{each("", sent_at("03:10"))}Subject: hello\n"
    expect run_command("-t 30s", input: lone_message) == refusal(
      "the file isn't an mbox, because it doesn't begin with a From line that ends in LF or CR LF"
    )
  })
}

test "the tolerance is required, and its range is checked" with scenarios {
  with_command(files: [("outage.mbox", outage)], () => {
    outcome = run_command("outage.mbox {each("", "-t soon", "-t 30", "-t -1s", "-t 10100y")}")
    expect outcome.exit_code == 2
      and outcome.stdout == ""
      and outcome.stderr.contains("--tolerance")
  })
}

test "the largest tolerance is 10,000 years, and its windows aren't clamped" with scenarios {
  with_command(() => {
    archive = "{separator}Date: 1 Jan 0000 00:00:00 +0000\n\n"
      + "{separator}Date: 31 Dec 9999 23:59:59 +0000\n\n"
    stdout = run_command("-t 87658200h", input: archive).stdout
    expect stdout.contains("\n-10000-01-01 00:00:00 to 10000-01-01 00:00:00  #1")
    expect stdout.contains("\n-0001-12-31 23:59:59 to 19999-12-31 23:59:59  #2")
    expect run_command("-t 87658200h1us", input: archive).exit_code == 2
  })
}

test "a reader that goes away ends the tool with 141" with scenarios {
  with_command(files: [("outage.mbox", outage)], () => {
    process = start_command("-t 30s outage.mbox")
    process.close_output()
    expect process.wait_for_exit(1m) == 141
  })
}

test "a second clocks file is a bad option" with scenarios {
  with_command(files: [("a.txt", "db1 slow 10m\n"), ("b.txt", "relay slow 10m\n")], () => {
    outcome = run_command("-t 30s --clocks a.txt --clocks b.txt", input: outage)
    expect outcome.exit_code == 2 and outcome.stdout == "" and outcome.stderr.contains("--clocks")
  })
}

// `sign` is in the output only if that file was read.
table Argument  | text: Str        | sign: Str = "" {
  clocks        | "--clocks a.txt" | "1s slow"
  other_clocks  | "--clocks=b.txt" | "2s slow"
  archive       | "outage.mbox"    | "Disk full"
  other_archive | "b.mbox"         | "Disk empty"
  tolerance     | "-t 1m"
  zone          | "--zone Asia/Tokyo"
}

type Arguments = List<Argument> where it.size <= 5

test "every file on a command line is used, or else the line is refused" (arguments: Arguments)
    with scenarios {
  other_archive = outage.replace("Disk full", "Disk empty")
  files: List<(Str, [u8])> = [
    ("a.txt", "db1.example.com slow 1s\n"),
    ("b.txt", "relay.example.com slow 2s\n"),
    ("outage.mbox", outage),
    ("b.mbox", other_archive),
  ]
  has_one_of_each = arguments.count(argument => argument is :clocks | :other_clocks) <= 1
    and arguments.count(argument => argument is :archive | :other_archive) <= 1

  with_command(files: files, () => {
    line = arguments.map(argument => argument.text).join(" ")
    outcome = run_command("-t 30s {line}", input: outage)
    if outcome.exit_code == 0 {
      expect arguments.all(argument => outcome.stdout.contains(argument.sign))
    } else {
      expect outcome.exit_code == 2 and outcome.stdout == "" and not has_one_of_each
    }
  })
}

test "an archive that's named --clocks isn't a second clocks file" with scenarios {
  with_command(files: [("a.txt", ""), ("--clocks", "")], () => {
    expect run_command("-t 30s --clocks a.txt -- --clocks").exit_code == 0
  })
}

test "a tolerance may have a fraction of a second" with scenarios {
  fields = "Received: from relay by inbox; Tue, 5 Jan 2027 03:09:57 +0000\n"
    + "Received: from db1\n\tby relay;\n\tTue, 5 Jan 2027 03:09:59 +0000\n"
    + "Date: Tue, 5 Jan 2027 03:10:00 +0000\n"
  archive = stored("=?utf-8?q?Caf=C3=A9?=\n is down", fields).replace("\n", "\r\n")
  stdout = """
    Timeline: 1 alert (times in UTC, tolerance 1.5s)

    2027-01-05 03:09:58.5 to 2027-01-05 03:10:00.5  #1  Café is down
        dated      2027-01-05 03:10:00  db1
        trusted    2027-01-05 03:09:59  relay
        discarded  2027-01-05 03:09:57  inbox  (2s before the previous hop)

    """
  with_command(() => {
    expect run_command("--tolerance 1.5s", input: archive) == printed(stdout)
  })
}

test "a repeated --tolerance or --zone takes its last value" with scenarios {
  options = "-t 5m --zone UTC -t 30s --zone America/New_York"
  with_command(() => {
    expect run_command(options, input: outage) == printed(new_york_timeline)
  })
}
