// Runs the real main on a simulated machine.
import server/scenarios { CommandResult, run_command }
import ./main

// README.md's example, and its timelines at a tolerance of 30s.
pub const outage: [u8] = embed "../examples/outage.mbox"
pub const outage_timeline: [u8] = embed "../examples/outage.txt"
pub const new_york_timeline: [u8] = embed "../examples/new_york.txt"

// Within `scene`, `run_command` runs main on a machine that has these files.
pub fn with_command(files: [(Str, [u8])] = [], scene: fn()) {
  scenarios.run(main.main, autostart: false, files: files, scene)
}

// Runs the command on `archive` at a tolerance of 30s. The file named "clocks" holds `clocks`.
pub fn expect_run(options: Str, archive: [u8], expected: CommandResult, clocks: Str = "") {
  with_command(files: [("a.mbox", archive), ("clocks", clocks)], () => {
    expect run_command("-t 30s {options} a.mbox") == expected
  })
}

pub fn printed(report: [u8]) -> CommandResult { CommandResult { stdout: report.utf8_lossy() } }

pub fn refusal(message: Str) -> CommandResult {
  CommandResult { exit_code: 2, stderr: "pager-timeline: {message}\n" }
}

pub fn warning(message: Str) -> Text { "pager-timeline: warning: {message}\n" }
