# Reviews

The owner has since settled every question below, and each bug is fixed or admitted in NOTES.md. README.md and NOTES.md say what holds today.

## 2027-01-07, a second look (a03dc15)
Two small bugs were found, both in hosts' names and both on unusual input. The code hasn't changed since the review below, so its bug and its questions are still open.

### Bug: a relay with no name is called `with`
Run `tmp/main -t 30s --survey` on:

```
From a@example.com
Received: from db1 by (unknown) with SMTP; 5 Jan 2027 03:10:01 +0000
Date: 5 Jan 2027 03:10:00 +0000
```

- **The right answer** is `Survey: 0 links`. The relay gave no name, and NOTES.md leaves out a step if either host has none. The timeline should say `(unnamed relay)`, as it does without `with SMTP`.
- **The program** prints the link `db1 -> with  1 step  1s to 1s`, and the timeline has `trusted  2027-01-05 03:10:01  with`. So all such relays count as one host in a survey. The window is right.

Likewise, `by (Postfix, from userid 0) id 4F2` names both the relay and the sender `id`.

### Bug: a name that isn't UTF-8 depends on the body's charset
Make two alerts from one host, whose name has a Latin-1 byte:

```
H='From a@example.com\nReceived: from caf\351 by mx; 5 Jan 2027 03:10:01 +0000\nDate: 5 Jan 2027 03:00:00 +0000\n'
printf "$H\n${H}Content-Type: text/plain; charset=iso-8859-1\n" | tmp/main -t 30s --survey
```

- **The right answer** is one link of 2 steps. The two Received fields are the same, and NOTES.md says that such bytes are read as U+FFFD.
- **The program** prints two links, from `café` and from `caf�`. The correction `café slow 10m` then moves #2 and leaves #1 ten minutes early, with no warning.

### For the owner to decide
Each of these follows a ticket or NOTES.md. The first three can leave an alert ten minutes early, and are likelier to be met than either bug.
1. **Should the survey flag a clock that was slow for only part of the archive?** With one good alert from db1 and one that's ten minutes slow, it prints `db1 -> relay  2 steps  1s to 10m1s`, without `suspect`, and sorts it among the healthy links. Only the least gap counts, so one good alert hides any number of slow ones. README.md offers the survey as the way to catch a slow sender, and doesn't mention this.
2. **Should more mailers' fields count as local, or name their sender?** This is the trouble that `with local-…` was settled for. Say that db1 is ten minutes wrong, and the bottom field is one of these:
   - dma's `from root (uid 0) … by db1`, or IIS's `from mail pickup service by db1`. The sender is `root` or `mail`, so correcting db1 moves its stamp but not its Date. The window stays early with no warning if db1 is slow, and the alert conflicts if it's fast.
   - qmail's `from unknown (HELO db1) … by relay`. The sender is `unknown`, though it gave its name. All such hosts share one link, where a good one hides a slow one.
   - qmail's `(qmail 123 invoked by uid 0)`, or nullmailer's, with `from db1 by relay` above it. That hop and the sender have no name, so the survey says `0 links` and no correction can match.
3. **What should a correction do when a fast clock was set back?** If db1 was ten minutes fast until 03:30, it read 03:30 to 03:40 twice. `db1 fast 10m until 2027-01-05 03:40:00` also moves a good alert from 03:35 to 03:25, with no warning, and a second survey flags nothing. An earlier `until` leaves bad alerts uncorrected instead.
4. **Should `--zone EST` get a warning?** It's an IANA name with no summer time, so 16:00 UTC in July is printed as 11:00, an hour behind New York's logs. `--zone CET` does follow summer time.

### What was tried
- **The 18 zones that the last review couldn't confirm** differ in their data, and not through the program. Given the program's own zone data, Python's zoneinfo agreed on all 598 zones, at about 280,000 times. Those were at, and a microsecond either side of, every listed change of clocks, the ends of each repeated hour, and the changes in eight years from 2026 to 9998.
- **Archives from another writer:** 1,500 archives of 9,715 messages from Python's email package, stored by its mailbox package or in Mutt's way, and piped in ragged pieces. They had folded and encoded subjects, attached messages, From lines in bodies and CR LF. Every count, subject, sender and time was right.
- **Odd text:** 22 declared charsets against raw bytes in a header, about 140 forms of date and 39 zone abbreviations, 40 separators and lookalikes, and 34 lengths as both a tolerance and a correction. RFC 5322's obsolete `09 : 55 : 00`, with spaces, is shown as unreadable.
- **Files:** a gzipped, UTF-16, CR-only or MMDF archive, one with a byte order mark, a lone message with no separator, a folder and a closed standard input are each refused with exit code 2. A closed or full standard error doesn't stop the report.
- **Size:** a million different senders took 4 to 5 seconds, as a timeline or a survey, and 8 seconds with a million corrections. A million false Content-Length fields took 2 seconds. A 400 MB line, and 40,000 hops in one header, each took under a second.

## 2027-01-07, after `--zone` (a732ddb)
One small bug was found, in splitting the archive. None was found in windows, corrections, surveys or zones.

### Bug: a body line with a port number becomes an alert
Run `tmp/main -t 30s` on this archive of one message:

```
From alerts@example.com Tue Jan  5 03:10:02 2027
Date: Tue, 5 Jan 2027 03:10:00 +0000
Subject: Checkout is failing

From 10.0.0.1:8080 we got 1200 errors
```

- **The right answer** is one alert. The last line has no time, and isn't just an address, a dash or nothing. NOTES.md says that any other line is part of the message before it.
- **The program** prints `Timeline: 2 alerts`, headed by `(unknown) to (unknown)  #2  (no subject)`, with no warning. Any later alert's number is one too high.

`From db1:5432 came 1200 errors` does the same. It doesn't happen with 120 in place of 1200, or if the exporter quoted the line or gave the body's Content-Length, as most do.

### For the owner to decide
Each of these follows a ticket or NOTES.md, and each could mislead someone.
1. **Should a sender named `[127.0.0.1]` or `localhost.localdomain` count as `localhost`?** Say that db1 is ten minutes slow, and the bottom field is `from [127.0.0.1] by db1`. Then `db1 slow 10m` moves the stamp but not the Date, so the window stays ten minutes early. There's no warning, since the line matched a reading. Correcting `[127.0.0.1]` would move every host that gives that name.
2. **Should a damaged archive get a warning after all?** `cat a.mbox b.mbox` loses b's first alert if a doesn't end in a line ending. If a was cut inside a header, the two headers make one alert, with hops from both. An alert is also lost after a separator such as `From MAILER-DAEMON`, or one with a two-digit year. All of these exit with 0.
3. **Should an unquoted body line that has a time and a year begin an alert?** `From 03:10 to 03:15 on 5 Jan 2027 the disk was full` does. A true Content-Length prevents that, unless a `Date:` line comes next, and then the false alert even gets a window.
4. **Should a second `--clocks` be refused?** The first file is ignored with no warning.
5. **Should a zone's name with several meanings be unreadable, as IST is?** `Tue Jan  5 11:10:00 CST 2027` from a host in China is read 14 hours late, and the alert conflicts. `BST` in January is read as British summer time, and a host that meant GMT is placed an hour early.
6. **Should a header be read past a stray line if the message has no body?** With a subject that's wrapped without an indent, the Date below it is read if two blank lines follow, or a blank line and a body. If there's just the blank line before the next separator, the Date is unreadable, and the window has no start.

### What was tried
- **A separate model in Python** gave the same timeline, survey and warnings on 3,000 random archives, with ties, corrections that meet at their ends, CR LF, and changes of clocks in three zones.
- **598 zones** were compared with Python's zoneinfo, at about 200,000 times around their changes of clocks from 1970 to 2040 and near 9999, offsets included. 580 agreed throughout. The rest are Morocco's, western and central Canada's, Cuba's, Moldova's, Bogota in 1992 and Tehran in 1979. Python's data is 2025b and the program's is 2026f, which may be why, but that wasn't confirmed.
- **Odd text:** about 75 forms of date, Received fields in the styles of common relays, encoded and hostile subjects, separators and their lookalikes, forwarded messages, and odd lengths, zones and clocks files.
- **Files:** cut short, joined, reached through links and pipes, the program's own output, a full disk and a closed pipe.
- **Size:** a million alerts took 5 to 6 seconds, with or without a zone and a thousand corrections, and 18 seconds with 100,000 corrections for one host. Headers with 200,000 stray lines, comments or encoded words took under a second.
