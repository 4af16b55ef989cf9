# Pager Mail Timeline

This command rebuilds an incident's timeline from an mbox archive of alert emails. The clocks that date those emails often disagree. So for each alert it prints a **window**, which is the narrowest span of time in which the alert could have been sent.

It works that out from the alert's Date and its route. Each mail server, or **relay**, that passes an alert on adds a Received field to it. That stop is a **hop**, and the time that the relay wrote there is its **stamp**. You choose the **tolerance**, which is how far a trusted clock may be from the true time.

## Printing a timeline
Export the alert folder as an mbox file, and give that to the command. With no file, or with `-`, it reads standard input. To try the example, run these from the project's folder:

    stet build
    tmp/main --tolerance 30s examples/outage.mbox

```
Timeline: 2 alerts (times in UTC, tolerance 30s)

2027-01-05 03:09:30 to 2027-01-05 03:10:30  #3  Disk full on db1
    dated      2027-01-05 03:10:00  db1.example.com
    trusted    2027-01-05 03:10:02  relay.example.com
    discarded  2027-01-05 03:03:12  filter.example.com  (6m50s before the previous hop)
    trusted    2027-01-05 03:19:40  inbox.example.com

2027-01-05 03:12:30 to 2027-01-05 03:12:50  #1  Checkout is returning 500s
    dated      2027-01-05 03:13:00  web1.example.com
    trusted    2027-01-05 03:12:20  relay.example.com
    trusted    2027-01-05 03:12:21  inbox.example.com

Conflicting: 1 alert (not on the timeline)

#2  No healthy backends
    dated      2027-01-05 03:25:00  lb1.example.com
    trusted    2027-01-05 03:14:02  inbox.example.com
    conflict   the trail goes back from 2027-01-05 03:25:00 to 2027-01-05 03:14:02, by more than twice the tolerance
```

`#3` is the third message in the archive. Its `dated` row has its Date and its **sender**, the host whose clock gave that Date. Its hops follow in the order that it traveled.

- A hop is **discarded** if its stamp is earlier than the hop before it by more than the tolerance, and is otherwise **trusted**. A Received field without a readable time is **ignored**.
- A window starts at the Date minus the tolerance, or at `(unknown)` if there's no readable Date. It ends at the earliest of the Date and the trusted stamps, plus the tolerance.
- An alert is **conflicting** if no time fits its Date and its trusted hops.

The exit code is 0 if the report was printed, even with conflicts or warnings. It's 2 for a bad option, a bad correction or a file that can't be read, 3 if output was lost, and 141 if a pipe's reader went away, as with `| head`.

## Printing local times
Times are in UTC, whatever the machine's own zone is. To compare them with chat or pager logs, give `--zone` an IANA name:

    tmp/main -t 30s --zone America/New_York examples/outage.mbox

That changes only how times are written. A time that the zone's clocks show twice is followed by its offset from UTC, so this window is one minute long:

    2026-11-01 01:59:30 -04:00 to 2026-11-01 01:00:30 -05:00

## Correcting wrong clocks
A fast clock makes its alerts conflict, and a slow one places them too early. You can correct those clocks without widening every window.

**1. Survey the archive.**

    tmp/main -t 30s --survey examples/outage.mbox

```
Survey: 6 links (tolerance 30s)
filter.example.com -> inbox.example.com  1 step  16m28s to 16m28s  suspect
lb1.example.com -> inbox.example.com  1 step  -10m58s to -10m58s  suspect
relay.example.com -> filter.example.com  1 step  -6m50s to -6m50s  suspect
web1.example.com -> relay.example.com  1 step  -40s to -40s  suspect
db1.example.com -> relay.example.com  1 step  2s to 2s
relay.example.com -> inbox.example.com  1 step  1s to 1s
```

Each line is a link from one host to the next. It counts the steps that alerts took along it, and gives the least and the greatest gap between the two clocks' readings. A link is `suspect` if its least gap is further from zero than the tolerance. A negative gap means that the first clock is ahead of the second. A positive one means that it's behind, or just that the mail was delayed.

Here the inbox, the relay and db1 agree. So lb1 is about 11 minutes fast, web1 about 40 seconds fast, and the filter nearly 7 minutes slow.

**2. Write the corrections** in one file, as in examples/clocks.txt:

```
# From the survey of outage.mbox.
lb1.example.com fast 11m
web1.example.com fast 40s
filter.example.com slow 6m51s from 2027-01-05 03:00:00 until 2027-01-05 03:10:00
```

A line moves the Dates and stamps of one host, which it matches by its whole name, ignoring ASCII case. `from` (included) and `until` (excluded) are each optional, and are compared with what the clock read, before correction. **They're in UTC, even with `--zone`.** One host's periods can't overlap.

**3. Print the timeline.**

    tmp/main -t 30s --clocks examples/clocks.txt examples/outage.mbox

All three alerts are now on it, and each corrected row says what its clock read. It ends with the alert that was conflicting:

```
2027-01-05 03:13:30 to 2027-01-05 03:14:30  #2  No healthy backends
    dated      2027-01-05 03:14:00  lb1.example.com  (read 2027-01-05 03:25:00, 11m0s fast)
    trusted    2027-01-05 03:14:02  inbox.example.com
```

To see which gaps are left, survey again with `--clocks`.

## Limits
[NOTES.md](NOTES.md) has the exact rules for who the sender is and where an alert begins, and the finer points of the rest.

### Clocks and zones
- **Nothing shows that a trusted clock is within the tolerance, or that a correction is right.** If a sender's clock is ten minutes slow, its alert is placed ten minutes early with no warning, so survey the archive first.
- A larger tolerance may put a conflicting alert on the timeline. It can also take one off, by trusting a hop that had been discarded.
- A clock that was slow only some of the time isn't marked `suspect`. It shows in the greatest gap, as a delay does.
- After a fast clock is set back, it reads some minutes twice. A correction moves the readings from both passes, or from neither.
- `--zone EST` has no summer time, so give `America/New_York` for that.
- The zones' rules are built in. If a country changes them, rebuild with a version of Stet that has the new ones.

### Hosts' names
- Nothing checks a sender's name. A host that gives another's name gets that host's corrections, and counts as that host in a survey.
- Mail that reaches a relay through a tunnel or a local proxy looks like the relay's own, so its Date gets the relay's correction. The `dated` row shows which sender was chosen.
- A host's mail to its own network address, or to `[::ffff:127.0.0.1]`, isn't recognized as its own, and keeps the name that it gave.
- Mail from qmail or nullmailer may not name its sender, and then no correction for that host moves its Date.
- An `(unnamed relay)` counts toward the window, but gives no link and can't be corrected. A relay that's really called `with`, `id`, `via` or `for` is shown that way too, and one with no name takes any other word that follows for its name.
- A name that isn't UTF-8 may be read by its message's charset. One host can then have two names, and a correction matches only one.

### Splitting an archive
An mbox has a **separator** before each message, such as `From alerts@example.com Tue Jan  5 03:10:02 2027`. A body can have such a line too, and a separator can be damaged.
- **A body's line can become an alert,** as when a whole message is pasted there. Later numbers are then one too high. An exporter that quotes such lines with `>` prevents that.
- **A message can be lost with no warning** if it has no Date, Received or Subject field, and its separator doesn't end in a mailbox's date. That includes `From -`, and a date with a zone's name or without seconds.
- **An alert can be hidden in the one before it,** after a malformed separator such as `From MAILER-DAEMON`, or after `cat a.mbox b.mbox` if a's last line has no ending. Standard error then says `alert #2 may hide another`. If it does, give the hidden one a proper separator on a line of its own.
- A header that's pasted or forwarded in a body can get that warning, though nothing is lost. There's no warning if the hidden alert has no Received field, or if its separator's line begins with `>`.
- An archive that's cut short is read as far as it goes, with no warning. If the cut falls between two lines of a field, the first part passes for the whole. If it's cut inside a header and joined to another, the two headers make one alert, with hops from both.

### Size
A million alerts take about 8 seconds and 400 MB, or 10 seconds with a thousand corrections. A zone adds about 15% to the time.

## What's proved
For any alerts, once their Dates and stamps have been read, and for any tolerance:
- A hop is discarded exactly when its stamp is earlier than the hop before it by more than the tolerance.
- An alert's window holds exactly the sending times that fit its own Date and trusted hops, so none could be narrower. If the sender's clock and the trusted hops' clocks are within the tolerance, the true time is in the window.
- A window never starts after it ends.
- An alert is conflicting exactly when no time fits. That never happens if the sender's clock and every relay's are within the tolerance, whichever hops are discarded.
- A conflict names two of the alert's own readings that can't both be within the tolerance. One is the first trusted stamp that clashes with the Date or a trusted stamp before it. The other is whichever of those shows the latest time.
- Every alert is either on the timeline or conflicting, and only once.
- The timeline is in order of window start, with unknown starts first, and then of archive position. Conflicting alerts are in archive order.

For any corrections, once their lines have been read:
- A correction is refused for an overlap exactly when its period overlaps one that was accepted for that host.
- Each Date and stamp is moved once, by the one correction for its own host and period, or else not at all. The order of the corrections makes no difference. A reading becomes unreadable exactly when it's moved outside the years 0 to 9999.
- A corrected alert has the same discards, window or conflict, and place in the order as if its clocks had written the corrected times.
- If the sender's clock and the trusted hops' clocks are within the tolerance once corrected, the true time is in the window.

## What's only tested
The proofs cover correcting one alert, and making a timeline from a list of alerts. The rest is tested on examples, and on generated input:
- **Splitting the archive** is compared with a slow model, warnings included. Generated messages are also stored and read back, with true and false Content-Length fields.
- **Reading a header,** including which host gave each Date and stamp, is tested on generated Received fields.
- **Passing on the tolerance, and printing,** are compared with a slow model that tries every second.
- **Reading the clocks file and applying it** to every alert is compared with the output for an archive that right clocks wrote.
- **The survey, and printing in a zone,** are each compared with a slow model.

The tolerance's range and each stamp's years are checked as they're read. The built program is also run on archives of up to a million alerts. `stet prove` checks the proofs, and `stet test --scripts` runs the tests.
