// The owner's examples of senders, corrections and surveys, run through the real main.
import server/scenarios { CommandResult, run_command }
import ./main

// `headers` has a blank line between one message's header and the next.
fn archive_of(headers: Str) -> Text {
  headers.split_text("\n\n")
    .map(header => "From alerts@example.com Tue Jan  5 04:00:00 2027\n{header}\n\nbody\n\n")
    .join("")
}

fn expect_run(options: Str, archive: Str, expected: CommandResult) {
  scenarios.run(main.main, autostart: false, files: [("a.mbox", archive)], () => {
    expect run_command("-t 30s {options} a.mbox") == expected
  })
}

test "a dated row ends with the sender, if it has a name" with scenarios {
  archive = archive_of("""
    Received: from relay by inbox; Tue, 5 Jan 2027 03:01:02 +0000
    Received: from Web1 (other [192.0.2.1]) by relay with ESMTP; Tue, 5 Jan 2027 03:01:01 +0000
    Date: Tue, 5 Jan 2027 03:01:00 +0000
    Subject: Remote

    Received: (from root@localhost) by db1; Tue, 5 Jan 2027 03:02:00 +0000
    Date: Tue, 5 Jan 2027 03:02:00 +0000
    Subject: Sendmail

    Received: from LOCALHOST by db2; Tue, 5 Jan 2027 03:03:00 +0000
    Date: Tue, 5 Jan 2027 03:03:00 +0000
    Subject: Loopback

    Received: from root by db3 with local (Exim 4.96); Tue, 5 Jan 2027 03:04:00 +0000
    Date: Tue, 5 Jan 2027 03:04:00 +0000
    Subject: Exim

    Received: from (unknown [192.0.2.9]) by relay; Tue, 5 Jan 2027 03:05:01 +0000
    Date: Tue, 5 Jan 2027 03:05:00 +0000
    Subject: Nameless

    Received: from relay by inbox; Tue, 5 Jan 2027 03:06:00 +0000
    Received: from lb1 by relay; soon
    Subject: Unstamped

    Date: Tue, 5 Jan 2027 03:07:00 +0000
    Subject: No hops
    """)
  stdout = """
    Timeline: 7 alerts (times in UTC, tolerance 30s)

    (unknown)           to 2027-01-05 03:06:30  #6  Unstamped
        dated      (no readable Date)  lb1
        trusted    2027-01-05 03:06:00  inbox
        ignored    (no readable stamp)  relay

    2027-01-05 03:00:30 to 2027-01-05 03:01:30  #1  Remote
        dated      2027-01-05 03:01:00  Web1
        trusted    2027-01-05 03:01:01  relay
        trusted    2027-01-05 03:01:02  inbox

    2027-01-05 03:01:30 to 2027-01-05 03:02:30  #2  Sendmail
        dated      2027-01-05 03:02:00  db1
        trusted    2027-01-05 03:02:00  db1

    2027-01-05 03:02:30 to 2027-01-05 03:03:30  #3  Loopback
        dated      2027-01-05 03:03:00  db2
        trusted    2027-01-05 03:03:00  db2

    2027-01-05 03:03:30 to 2027-01-05 03:04:30  #4  Exim
        dated      2027-01-05 03:04:00  db3
        trusted    2027-01-05 03:04:00  db3

    2027-01-05 03:04:30 to 2027-01-05 03:05:30  #5  Nameless
        dated      2027-01-05 03:05:00
        trusted    2027-01-05 03:05:01  relay

    2027-01-05 03:06:30 to 2027-01-05 03:07:30  #7  No hops
        dated      2027-01-05 03:07:00

    """
  expect_run("", archive, CommandResult { stdout })
}
