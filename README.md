# Pager Mail Timeline

Rebuilds an incident's timeline from an mbox archive of alert emails. For each alert, it prints the narrowest window in which the alert could have been sent, the relay hops that it trusted and the ones that it threw out.

    stet build
    tmp/main --tolerance 30s examples/outage.mbox

With no file, or with `-`, it reads standard input. The example prints:

```
Timeline: 2 alerts (times in UTC, tolerance 30s)

2027-01-05 03:09:30 to 2027-01-05 03:10:30  #3  Disk full on db1
    dated      2027-01-05 03:10:00  db1.example.com
    trusted    2027-01-05 03:10:02  relay.example.com
    discarded  2027-01-05 03:03:12  filter.example.com  (6m50s before the previous hop)
    trusted    2027-01-05 03:19:40  inbox.example.com

2027-01-05 03:12:30 to 2027-01-05 03:12:50  #1  Checkout is returning 500s
    dated      2027-01-05 03:13:00  web1.example.com
    trusted    2027-01-05 03:12:20  relay.example.com
    trusted    2027-01-05 03:12:21  inbox.example.com

Conflicting: 1 alert (not on the timeline)

#2  No healthy backends
    dated      2027-01-05 03:25:00  lb1.example.com
    trusted    2027-01-05 03:14:02  inbox.example.com
    conflict   the trail goes back from 2027-01-05 03:25:00 to 2027-01-05 03:14:02, by more than twice the tolerance
```

## Reading the timeline
The tolerance is how far a trusted clock may be from the true time. `#3` is the third message in the archive, and its hops are listed in the order that it traveled. The `dated` row ends with the sender, whose clock gave the Date.

- A hop is **discarded** if its stamp is earlier than the hop before it by more than the tolerance. A Received field without a readable time is **ignored**.
- A **window** starts at the Date minus the tolerance, or at `(unknown)` if there's no readable Date. It ends at the earliest of the Date and the trusted stamps, plus the tolerance.
- An alert is **conflicting** if no time fits its Date and its trusted hops. A larger tolerance may put it on the timeline. It can also take an alert off, by trusting a hop that had been discarded.

## Local time
To compare the timeline with chat or pager logs, give `--zone` an IANA name:

    tmp/main -t 30s --zone America/New_York examples/outage.mbox

That begins:

```
Timeline: 2 alerts (times in America/New_York, tolerance 30s)

2027-01-04 22:09:30 to 2027-01-04 22:10:30  #3  Disk full on db1
    dated      2027-01-04 22:10:00  db1.example.com
    trusted    2027-01-04 22:10:02  relay.example.com
    discarded  2027-01-04 22:03:12  filter.example.com  (6m50s before the previous hop)
    trusted    2027-01-04 22:19:40  inbox.example.com
```

Each time is what a clock in that zone showed at that moment, with summer time where it applies. The windows, discards, conflicts and order are the same as in UTC, and so are lengths of time and a survey. Without `--zone`, times are in UTC. The machine's own zone is never used. `--zone EST` has no summer time, so give `America/New_York` for that.

**The times in a clocks file stay in UTC,** even with `--zone`. So take a correction's `from` and `until` from a timeline that's printed without it.

When clocks go back, they show some times twice. Those are followed by their offset from UTC, so this window is one minute long:

    2026-11-01 01:59:30 -04:00 to 2026-11-01 01:00:30 -05:00

The zones' rules are built into the program. If a country changes its rules, rebuild with a version of Stet that has the new ones.

## Finding and correcting wrong clocks
A fast clock makes its alerts conflict, and a slow one places them too early. You can correct those clocks without widening every window.

**1. Survey the archive.**

    tmp/main -t 30s --survey examples/outage.mbox

```
Survey: 6 links (tolerance 30s)
filter.example.com -> inbox.example.com  1 step  16m28s to 16m28s  suspect
lb1.example.com -> inbox.example.com  1 step  -10m58s to -10m58s  suspect
relay.example.com -> filter.example.com  1 step  -6m50s to -6m50s  suspect
web1.example.com -> relay.example.com  1 step  -40s to -40s  suspect
db1.example.com -> relay.example.com  1 step  2s to 2s
relay.example.com -> inbox.example.com  1 step  1s to 1s
```

Each line is a link from one host to the next, with the least and the greatest gap between their clocks' readings. A link is `suspect` if its least gap is further from zero than the tolerance. A negative gap means that the first clock is ahead of the second. A positive one means that it's behind, or just that the mail was delayed. A clock that was slow only some of the time isn't marked `suspect`. It shows in the greatest gap, as a delay does.

Here the inbox and the relay agree with each other, and db1 agrees with them. So lb1 is about 11 minutes fast, web1 about 40 seconds fast, and the filter nearly 7 minutes slow.

**2. Write the corrections,** one to a line, as in examples/clocks.txt:

```
# From the survey of outage.mbox.
lb1.example.com fast 11m
web1.example.com fast 40s
filter.example.com slow 6m51s from 2027-01-05 03:00:00 until 2027-01-05 03:10:00
```

A host matches by its whole name, ignoring ASCII case. The length is written like a tolerance, in one word. `from` (included) and `until` (excluded) are each optional. They're in UTC, and are compared with what the clock read, before correction. One host's periods can't overlap. All the corrections go in one file, since a second `--clocks` is refused.

After a fast clock is set back, it reads some minutes twice, and a correction can't tell those apart. It moves the readings from both passes, or from neither.

The first bad line is named on standard error, and no report is printed. A line that matches no reading only gets a warning. To see what's left, survey again with `--clocks`. Here that leaves just the link from the filter to the inbox, where the alert may simply have waited.

**3. Print the timeline.**

    tmp/main -t 30s --clocks examples/clocks.txt examples/outage.mbox

```
Timeline: 3 alerts (times in UTC, tolerance 30s)

2027-01-05 03:09:30 to 2027-01-05 03:10:30  #3  Disk full on db1
    dated      2027-01-05 03:10:00  db1.example.com
    trusted    2027-01-05 03:10:02  relay.example.com
    trusted    2027-01-05 03:10:03  filter.example.com  (read 2027-01-05 03:03:12, 6m51s slow)
    trusted    2027-01-05 03:19:40  inbox.example.com

2027-01-05 03:11:50 to 2027-01-05 03:12:50  #1  Checkout is returning 500s
    dated      2027-01-05 03:12:20  web1.example.com  (read 2027-01-05 03:13:00, 40s fast)
    trusted    2027-01-05 03:12:20  relay.example.com
    trusted    2027-01-05 03:12:21  inbox.example.com

2027-01-05 03:13:30 to 2027-01-05 03:14:30  #2  No healthy backends
    dated      2027-01-05 03:14:00  lb1.example.com  (read 2027-01-05 03:25:00, 11m0s fast)
    trusted    2027-01-05 03:14:02  inbox.example.com
```

**A sender's name is only its own word.** It's the name that the sender gave to the first relay, or that relay's own name if the alert began there. Nothing checks it. A host that gives another's name gets that host's corrections, and counts as that host in a survey.

An alert is taken to have begun on its first relay if the bottom Received field names no other source (NOTES.md has those forms), or if before its `by`, ignoring case:
- there are addresses in square brackets, comments included, and all are loopback (`127.…`, `::1` or `IPv6:::1`), or
- a comment's first word is `uid`, as in dma's `from root (uid 0)`, or
- the words are IIS's `from mail pickup service`.

That can be wrong either way. Mail that reaches a relay through a tunnel or a local proxy looks like the relay's own, so its Date gets the relay's correction and not its real sender's. A host's mail to its own network address, or to `[::ffff:127.0.0.1]`, isn't recognized, and keeps the name that it gave. qmail's and nullmailer's mail may not name its sender, and then no correction for that host moves its Date. The `dated` row shows which sender was chosen.

**A relay's name is the word after its `by`,** but never `with`, `id`, `via` or `for`, in any case. Those begin other clauses, as in `by (unknown) with SMTP`. Such a hop is shown as `(unnamed relay)`. It still counts toward the window, but gives no link and can't be corrected. The same goes for a relay that really has one of those names. If a relay with no name is followed by any other word, that's taken for its name.

## Where an alert begins
An mbox has a separator before each message, such as `From alerts@example.com Tue Jan  5 03:10:02 2027`. A body can have such a line too, and a separator can be damaged, so splitting an archive can't always be right.

**A From line needs a header or a date to begin an alert.** One with no Date, Received or Subject field in the header under it belongs to the message before it, unless it ends in a mailbox's date, as above, or is the archive's first line. So `From 10.0.0.1:8080 we got 1200 errors` stays in its body.
- A body's line that looks like a separator still becomes an alert if one of those fields is under it, or if it ends in such a date and no Content-Length covers it. Later numbers are then one too high. An exporter that quotes such lines with `>` prevents that.
- A real message with none of those fields is lost, with no warning, if its separator has no such date. That includes `From -`, and a date with a zone's name or without seconds.

**An alert can be hidden in the one before it.** That happens after a malformed separator such as `From MAILER-DAEMON`, or after `cat a.mbox b.mbox` if a's last line has no ending. So if a line of an alert's body has `From ` in it, doesn't begin with `>`, and has a Received field below it before any blank line, standard error says, once for that alert and with `--survey` too:

    pager-timeline: warning: alert #2 may hide another

The report and the exit code stay the same. Look at that message, and if it does hide one, give that a proper separator on a line of its own.
- A header that's pasted or forwarded in a body can get the warning, though nothing is lost.
- There's no warning if the hidden alert has no Received field, or if its separator is on a line that begins with `>`.
- Nor is there if an archive was cut inside a header and then joined to another. The two headers make one alert, with hops from both.

## Exit codes and size
The exit code is 0 if the report was printed, even with conflicts or warnings, 2 for a bad option (such as an unknown zone or a second `--clocks`), a bad line of corrections or a file that can't be read, 3 if output was lost, and 141 if a pipe's reader went away, as with `| head`. A million alerts take about 8 seconds and 400 MB, or 10 seconds with a thousand corrections. A zone adds about 15% to the time. [NOTES.md](NOTES.md) has the choices that were made where the spec is silent.

## What's proved
For any alerts, once their Dates and stamps have been read, and for any tolerance:
- A hop is discarded exactly when its stamp is earlier than the hop before it by more than the tolerance.
- An alert's window holds exactly the sending times that fit its own Date and trusted hops, so none could be narrower. If the sender's clock and the trusted hops' clocks are within the tolerance, the true time is in the window.
- A window never starts after it ends.
- An alert is conflicting exactly when no time fits. That never happens if the sender's clock and every relay's are within the tolerance, whichever hops are discarded.
- A conflict names two of the alert's own readings that can't both be within the tolerance. One is the first trusted stamp that clashes with the Date or a trusted stamp before it. The other is whichever of those shows the latest time.
- Every alert is either on the timeline or conflicting, and only once.
- The timeline is in order of window start, with unknown starts first, and then of archive position. Conflicting alerts are in archive order.

For any corrections, once their lines have been read:
- A correction is refused for an overlap exactly when its period overlaps one that was accepted for that host.
- Each Date and stamp is moved once, by the one correction for its own host and period, or else not at all. The order of the corrections makes no difference. A reading becomes unreadable exactly when it's moved outside the years 0 to 9999.
- A corrected alert has the same discards, window or conflict, and place in the order as if its clocks had written the corrected times.
- If the sender's clock and the trusted hops' clocks are within the tolerance once corrected, the true time is in the window.

**Nothing proves that a clock is within the tolerance, or that a correction is right.** A "trusted" hop is just one that wasn't discarded. If the sender's clock is ten minutes slow, its alert is placed ten minutes early with no warning, so survey the archive first.

The proofs cover correcting one alert, and making a timeline from a list of alerts. Reading the files, deciding which host gave each Date and stamp, and printing, in any zone, are only tested.

## What's only tested
- **Splitting the archive into alerts,** so that none is lost or added on the way to that list. Generated messages are stored and read back. The tests have duplicates, deleted messages, From lines in bodies, true and false Content-Length fields, and a message that's cut short at each of its bytes. On generated archives with damaged and accidental separators, the report and the warnings are compared with a slow model's. NOTES.md says where an mbox is ambiguous.
- **Reading a header:** its Date, its subject, its sender, and each hop's host and stamp. On generated Received fields, a correction has to move the Date exactly when its host is the sender and its period fits.
- **Passing on the `--tolerance` option, and printing.** The command's whole output is compared with a slow model that tries every second, on generated archives and on every route of three hops from a few stamps.
- **Reading the clocks file, applying it to every alert, the warnings and the notes on corrected rows.** On generated archives and corrections, in two orders, the command's whole output is compared with its output for an archive that right clocks wrote.
- **Printing in a zone.** On generated archives that span a change of clocks, the command's whole output is compared with its UTC output, with each time rewritten by a slow model. Examples cover the exact ends of a repeated hour, and years before 0 and after 9999.
- **The survey,** which is compared with a slow model.

The built program is also run on large archives, up to a million alerts with a thousand corrections or a zone. The tolerance's range and each stamp's years are checked as they're read.
