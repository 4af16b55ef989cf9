// pager-timeline --tolerance DURATION [--clocks FILE] [--survey] [--zone NAME] [ARCHIVE]
must only panic explicitly

import cli
import io
import system
import tzdata
import ./alert { Alert }
import ./archive
import ./clocks { Clocks }
import ./clocks_file { BadLine }
import ./correct
import ./hops { Tolerance }
import ./report

// Prints when each alert in an mbox archive could have been sent, in order.
data Options {
  archive: cli.FileOrDash?,  // an mbox file, or else standard input
  tolerance: Tolerance,      // how far a clock may be from the true time, such as 30s or 2m
  clocks: cli.File?,         // corrections, one per line, such as: db1 slow 10m
  survey: Bool,              // print the gaps between hosts' clocks, in place of the timeline
  zone: Text = "UTC",        // the time zone to print the timeline in, such as America/New_York
}

Options is cli.Cli {
  archive as "ARCHIVE", tolerance as "-t --tolerance", zone as "--zone NAME"
}

// cli keeps a repeated option's last value. The report shows its tolerance and zone, but nothing
// would show a dropped file. A List field would have --help say that the option can be repeated.
fn is_clocks_repeated() -> Bool {
  args = Env.args()
  options_end = args.find_where(arg => arg == "--") else args.size
  args[..options_end].count(arg => arg == "--clocks" or arg.starts_with("--clocks=")) > 1
}

fn read_clocks(path: Path?) -> Clocks {
  file = path else return Clocks.new()
  clocks_file.parse(io.reader(file).read_all())
}

fn warn(message: Str) { io.print_error("pager-timeline: warning: {message}") }

fn read_archive(path: Path?) -> List<Alert> {
  var input = io.reader_or_stdin(path)
  contents = archive.read(() => input.next())
  for place in contents.hiding_places {
    match place {
      :alert(position) => warn("alert #{position} may hide another")
      :folder_data => warn("the folder's own data may hide an alert")
    }
  }

  contents.alerts
}

fn apply_corrections(edit alerts: List<Alert>, known: Clocks) {
  for line in correct.unmatched_lines(alerts, known) {
    warn("line {line} of the clocks file matches no reading")
  }

  for edit alert in alerts { alert = correct.corrected(alert, known) }
}

fn main() -> u8 {
  options = cli.read<Options>("pager-timeline") catch e { return cli.report(e) }
  if is_clocks_repeated() {
    return cli.report(cli.invalid("pager-timeline", "--clocks can only be given once"))
  }

  zone = tzdata.load(options.zone) else {
    message = "--zone: no time zone is named \"{options.zone}\""
    return io.report(2, "pager-timeline: {system.unquoted_line(message)}")
  }

  known = read_clocks(options.clocks?.path()) catch e {
    message = match e {
      BadLine(bad) => "line {bad.line} of the clocks file: {bad.problem.message}"
      io.Error(reason) => "{reason}"
    }

    return io.report(2, "pager-timeline: {system.unquoted_line(message)}")
  }

  var alerts = read_archive(options.archive?.path()) catch e {
    return io.report(2, "pager-timeline: {system.unquoted_line("{e}")}")
  }

  if options.clocks is not none { apply_corrections(edit alerts, known) }

  io.with_stdout(add => {
    if options.survey {
      report.write_survey(alerts, options.tolerance, add)
    } else {
      report.write(alerts, options.tolerance, zone, add)
    }
  }) catch e {
    return io.report(3, "pager-timeline: the output is incomplete: {e}")
  }

  0
}
