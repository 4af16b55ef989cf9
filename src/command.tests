// Runs the real main on an archive that's written out in a test.
import server/scenarios { CommandResult, run_command }
import ./main

// `headers` has a blank line between one message's header and the next.
pub fn archive_of(headers: Str) -> Text {
  headers.split_text("\n\n")
    .map(header => "From alerts@example.com Tue Jan  5 04:00:00 2027\n{header}\n\nbody\n\n")
    .join("")
}

pub fn expect_run(options: Str, archive: Str, expected: CommandResult, clocks: Str = "") {
  scenarios.run(
    main.main,
    autostart: false,
    files: [("a.mbox", archive), ("clocks", clocks)],
    () => { expect run_command("-t 30s {options} a.mbox") == expected },
  )
}
