# Reviews

## 2027-01-07, after `--zone` (a732ddb)
One small bug was found, in splitting the archive. None was found in windows, corrections, surveys or zones.

### Bug: a body line with a port number becomes an alert
Run `tmp/main -t 30s` on this archive of one message:

```
From alerts@example.com Tue Jan  5 03:10:02 2027
Date: Tue, 5 Jan 2027 03:10:00 +0000
Subject: Checkout is failing

From 10.0.0.1:8080 we got 1200 errors
```

- **The right answer** is one alert. The last line has no time, and isn't just an address, a dash or nothing. NOTES.md says that any other line is part of the message before it.
- **The program** prints `Timeline: 2 alerts`, headed by `(unknown) to (unknown)  #2  (no subject)`, with no warning. Any later alert's number is one too high.

`From db1:5432 came 1200 errors` does the same. It doesn't happen with 120 in place of 1200, or if the exporter quoted the line or gave the body's Content-Length, as most do.

### For the owner to decide
Each of these follows a ticket or NOTES.md, and each could mislead someone.
1. **Should a sender named `[127.0.0.1]` or `localhost.localdomain` count as `localhost`?** Say that db1 is ten minutes slow, and the bottom field is `from [127.0.0.1] by db1`. Then `db1 slow 10m` moves the stamp but not the Date, so the window stays ten minutes early. There's no warning, since the line matched a reading. Correcting `[127.0.0.1]` would move every host that gives that name.
2. **Should a damaged archive get a warning after all?** `cat a.mbox b.mbox` loses b's first alert if a doesn't end in a line ending. If a was cut inside a header, the two headers make one alert, with hops from both. An alert is also lost after a separator such as `From MAILER-DAEMON`, or one with a two-digit year. All of these exit with 0.
3. **Should an unquoted body line that has a time and a year begin an alert?** `From 03:10 to 03:15 on 5 Jan 2027 the disk was full` does. A true Content-Length prevents that, unless a `Date:` line comes next, and then the false alert even gets a window.
4. **Should a second `--clocks` be refused?** The first file is ignored with no warning.
5. **Should a zone's name with several meanings be unreadable, as IST is?** `Tue Jan  5 11:10:00 CST 2027` from a host in China is read 14 hours late, and the alert conflicts. `BST` in January is read as British summer time, and a host that meant GMT is placed an hour early.
6. **Should a header be read past a stray line if the message has no body?** With a subject that's wrapped without an indent, the Date below it is read if two blank lines follow, or a blank line and a body. If there's just the blank line before the next separator, the Date is unreadable, and the window has no start.

### What was tried
- **A separate model in Python** gave the same timeline, survey and warnings on 3,000 random archives, with ties, corrections that meet at their ends, CR LF, and changes of clocks in three zones.
- **598 zones** were compared with Python's zoneinfo, at about 200,000 times around their changes of clocks from 1970 to 2040 and near 9999, offsets included. 580 agreed throughout. The rest are Morocco's, western and central Canada's, Cuba's, Moldova's, Bogota in 1992 and Tehran in 1979. Python's data is 2025b and the program's is 2026f, which may be why, but that wasn't confirmed.
- **Odd text:** about 75 forms of date, Received fields in the styles of common relays, encoded and hostile subjects, separators and their lookalikes, forwarded messages, and odd lengths, zones and clocks files.
- **Files:** cut short, joined, reached through links and pipes, the program's own output, a full disk and a closed pipe.
- **Size:** a million alerts took 5 to 6 seconds, with or without a zone and a thousand corrections, and 18 seconds with 100,000 corrections for one host. Headers with 200,000 stray lines, comments or encoded words took under a second.
