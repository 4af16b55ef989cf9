// The command: it reads the options and the files, and prints a report or says why it can't.
must only panic explicitly

import cli
import io
import system
import tzdata
import zone { Zone }
import extra/mbox
import ./alert { Alert }
import ./archive
import ./clocks { Clocks }
import ./clocks_file { BadLine }
import ./correct
import ./hops { Tolerance }
import ./report

const program: Literal = "pager-timeline"

// Prints when each alert in an mbox archive could have been sent, in order.
data Options {
  archive: cli.FileOrDash?,  // an mbox file, or else standard input
  tolerance: Tolerance,      // how far a clock may be from the true time, such as 30s or 2m
  clocks: cli.File?,         // corrections, one per line, such as: db1 slow 10m
  survey: Bool,              // print the gaps between hosts' clocks, in place of the timeline
  zone: Text = "UTC",        // the time zone to print the timeline in, such as America/New_York
}

Options is cli.Cli {
  archive as "ARCHIVE", tolerance as "-t --tolerance", zone as "--zone NAME"
}

type UnknownZone { name: Text }
type LostOutput { cause: io.Error }

fn main() -> u8 {
  run() catch e {
    return match e {
      cli.Error(usage) => cli.report(usage)
      UnknownZone(unknown) => refuse("--zone: no time zone is named \"{unknown.name}\"")
      BadLine(bad) => refuse("line {bad.line} of the clocks file: {bad.problem.message}")
      io.Error(reason) => refuse("{reason}")
      mbox.FormatError(reason) => refuse("{reason}")
      mbox.TooLargeError(reason) => refuse("{reason}")
      LostOutput(lost) => stop(3, "the output is incomplete: {lost.cause}")
    }
  }

  0
}

// The archive may be large, so it's read last, once nothing else can be refused.
fn run() {
  options = read_options()
  zone = tzdata.load(options.zone) else fail UnknownZone { name: options.zone }
  corrections = read_clocks(options.clocks?.path())
  var alerts = read_archive(options.archive?.path())
  if corrections is some(known) { apply_corrections(edit alerts, known) }
  print_report(alerts, options, zone)
}

fn read_options() -> Options {
  options = cli.read<Options>(program)
  if is_clocks_repeated() { fail cli.invalid(program, "--clocks can only be given once") }
  options
}

// cli keeps a repeated option's last value. The report shows its tolerance and zone, but nothing
// would show a dropped file. A List field would have --help say that the option can be repeated.
fn is_clocks_repeated() -> Bool {
  args = Env.args()
  options_end = args.find_where(arg => arg == "--") else args.size
  args[..options_end].count(arg => arg == "--clocks" or arg.starts_with("--clocks=")) > 1
}

// With no file this is none, and not an empty set, which would cost a pass over every reading.
fn read_clocks(path: Path?) -> Clocks? { clocks_file.parse(io.reader(try path).read_all()) }

fn read_archive(path: Path?) -> List<Alert> {
  var input = io.reader_or_stdin(path)
  contents = archive.read(() => input.next())
  for place in contents.hiding_places {
    match place {
      :alert(position) => warn("alert #{position} may hide another")
      :folder_data => warn("the folder's own data may hide an alert")
    }
  }

  contents.alerts
}

fn apply_corrections(edit alerts: List<Alert>, known: Clocks) {
  for line in correct.unmatched_lines(alerts, known) {
    warn("line {line} of the clocks file matches no reading")
  }

  for edit alert in alerts { alert = correct.corrected(alert, known) }
}

fn print_report(alerts: [Alert], options: Options, zone: Zone) {
  io.with_stdout(add => {
    if options.survey {
      report.write_survey(alerts, options.tolerance, add)
    } else {
      report.write(alerts, options.tolerance, zone, add)
    }
  }) catch cause {
    fail LostOutput { cause }
  }
}

fn warn(message: Str) { io.print_error("{program}: warning: {message}") }

fn refuse(message: Str) -> u8 { stop(2, message) }

fn stop(exit_code: u8, message: Str) -> u8 {
  io.report(exit_code, system.unquoted_line("{program}: {message}"))
}
