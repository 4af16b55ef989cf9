# Pager Mail Timeline

Rebuilds an incident's timeline from an mbox archive of alert emails. For each alert, it prints the narrowest window in which the alert could have been sent, the relay hops that it trusted and the ones that it threw out.

    stet build
    tmp/main --tolerance 30s examples/outage.mbox

With no file, or with `-`, it reads standard input. The example prints:

```
Timeline: 2 alerts (times in UTC, tolerance 30s)

2027-01-05 03:09:30 to 2027-01-05 03:10:30  #3  Disk full on db1
    dated      2027-01-05 03:10:00
    trusted    2027-01-05 03:10:02  relay.example.com
    discarded  2027-01-05 03:03:12  filter.example.com  (6m50s before the previous hop)
    trusted    2027-01-05 03:19:40  inbox.example.com

2027-01-05 03:12:30 to 2027-01-05 03:12:50  #1  Checkout is returning 500s
    dated      2027-01-05 03:13:00
    trusted    2027-01-05 03:12:20  relay.example.com
    trusted    2027-01-05 03:12:21  inbox.example.com

Conflicting: 1 alert (not on the timeline)

#2  No healthy backends
    dated      2027-01-05 03:25:00
    trusted    2027-01-05 03:14:02  inbox.example.com
    conflict   the trail goes back from 2027-01-05 03:25:00 to 2027-01-05 03:14:02, by more than twice the tolerance
```

## Reading the timeline
The tolerance is how far a trusted clock may be from the true time. `#3` is the third message in the archive, and its hops are listed in the order that it traveled.

- A hop is **discarded** if its stamp is earlier than the hop before it by more than the tolerance. A Received field without a readable time is **ignored**.
- A **window** starts at the Date minus the tolerance, or at `(unknown)` if there's no readable Date. It ends at the earliest of the Date and the trusted stamps, plus the tolerance.
- An alert is **conflicting** if no time fits its Date and its trusted hops. A larger tolerance may put it on the timeline. It can also take an alert off, by trusting a hop that had been discarded.

The exit code is 0 if the timeline was printed, even with conflicts, 2 for a bad option or an archive that can't be read, 3 if output was lost, and 141 if a pipe's reader went away, as with `| head`. A million alerts take about 6 seconds and 330 MB. [NOTES.md](NOTES.md) has the choices that were made where the spec is silent.

## What's proved
For any alerts, once their Dates and stamps have been read, and for any tolerance:
- A hop is discarded exactly when it runs backward by more than the tolerance.
- An alert's window comes from its own Date and trusted hops, at that tolerance, and holds exactly the times at which it could have been sent. So if those clocks are within the tolerance, the true time is in the window, and none could be narrower.
- A window never starts after it ends.
- An alert is conflicting exactly when no time fits. If every clock on its route is within the tolerance, it's on the timeline with its true time in its window, whichever hops are discarded.
- A conflict names two of the alert's own readings that can't both be within the tolerance. They're the first trusted hop that clashes with anything before it, and the latest reading before that hop.
- Every alert is either on the timeline or conflicting, and only once.
- The timeline is in order of window start, and then of archive position. Conflicting alerts are in archive order.

The proofs begin with the list of alerts, and end with the timeline before it's written as text.

## What's only tested
- **Splitting the archive into alerts,** so that none is lost or added on the way to that list. Generated messages are stored and read back. The tests have duplicates, deleted messages, From lines in bodies, true and false Content-Length fields, and a message that's cut short at each of its bytes. NOTES.md says where an mbox is ambiguous.
- **Reading a header:** its Date, its subject, and each hop's host and stamp.
- **Passing on the `--tolerance` option, and printing.** The command's whole output is compared with a slow model that tries every second, on generated archives and on every route of three hops from a few stamps.

The built program is also run on large archives. The tolerance's range and each stamp's years are checked as they're read.
