# Notes

## Rules that must always hold
1. A hop is thrown out exactly when its stamp is earlier than the hop before it by more than the tolerance.
2. If the trusted clocks are within the tolerance once corrected, the time that an alert really fired is inside its window.
3. A window is no wider than it has to be, and never starts after it ends.
4. An alert is conflicting, and off the timeline, exactly when no time fits its Date and its trusted hops.
5. No alert is lost or shown twice. Every message that has a separator and a Date, Received or Subject field is shown, except for the folder's own data.
6. Alerts are in order of window start, and then of archive position, so the same archive always prints the same timeline.
7. Corrections give exactly the windows, discards, conflicts and order that the archive would give if those clocks had been right.
8. A correction moves a reading exactly when it's for that reading's host and period, and a Date's host is the alert's sender. No reading is moved twice, whatever the order of the lines.
9. A zone changes only how times are written, and each is right for its own moment, even where one archive spans winter and summer.

## Other rules
### Windows and hops
- The tolerance covers the sender's clock too. It has no default, and is from 0s to 10,000 years, which is more than any two stamps can differ by.
- A hop takes any time from zero up. So no time fits if a trusted stamp is more than twice the tolerance earlier than the Date, or than any trusted stamp before it.
- "The hop before it" is the one just before, even if that was discarded. So of two equally slow relays in a row, only the first is discarded, and a relay that's far ahead gets the good hop after it discarded.
- The first hop is never discarded, since the Date field isn't a hop. Nor is an ignored field, so the hops on either side of one are compared with each other.
- A stamp is taken as exact, so the tolerance has to cover its rounding to a second or a minute.

### Where an alert begins
A separator is a line that starts with `From ` and has what looks like a time and a year, just an address, a dash or nothing. Any other line, such as `From root` or one that's quoted with `>`, is part of the message before it. The first of these that fits says what a separator begins:
1. The archive's first line begins the folder's own data if its header has Dovecot's and Alpine's X-IMAP field and subject, and no Received field. That isn't an alert, and has no position.
2. It begins an alert if it's the archive's first line, or has a Date, Received or Subject field in the header under it.
3. It's a line of a body if it's within that body's Content-Length, and the length ends where a message does.
4. It begins an alert if it ends in a mailbox's date. That's a real date, written as asctime's with a weekday and seconds, or as IMAP's `05-Jan-2027 03:10:02 +0000`. It may have a numeric offset. A date with a zone's name, or without seconds, isn't one.
5. Otherwise it's a line of the body before it, as `From 10.0.0.1:8080 we got 1200 errors` is. It ends a header above it as a blank line would.

A duplicate is still an alert, and so is a message that's flagged as deleted.

An alert gets the warning that it may hide another if a line of its body has `From ` in it, doesn't begin with `>`, and has a Received field below it before any blank line. `From ` has to match in case and `Received` needn't, and a line of spaces isn't blank. For the folder's own data, the warning is "the folder's own data may hide an alert". Each is given once, in archive order, ahead of any about the clocks file, and with `--survey` too.

### Reading a header
- A Date or a stamp is readable only if it's a mail date (RFC 5322 or an older form such as asctime's, with no fraction of a second) in a known zone, and falls in the years 0 to 9999 in UTC. A missing or unknown zone, such as IST, isn't guessed at. CST and the other US names mean the US zones, and BST is British.
- A hop's stamp is what follows the last semicolon that isn't in a comment. A parenthesis that's never closed begins no comment.
- Only Received fields are hops. X-Received fields and the separator's date aren't used.
- If a message has two Date fields, the first counts.
- A quoted separator in a header, as in `>From root …`, is skipped.
- A field whose last line has no line ending isn't read, since half of a time can look like another time.
- A header's line that isn't a field continues the field above it if the header goes on to end properly. Otherwise, or if it's the first line, it begins the body, and any Date or hops below it aren't seen.

### Who the sender is
The bottom Received field decides, stamped or not, and ignoring case. The alert began on that field's own relay, which is then its sender, if any of these holds:
- Leaving out comments, the field doesn't begin with `from`, or begins with `from localhost`, or says `with local` or any `with local-…`.
- Before its `by` there are addresses, comments included, and all are loopback (`127.…`, `::1` or `IPv6:::1`). Anything in square brackets counts as an address, so `[unknown]` is one that isn't loopback.
- Before its `by` there's a comment, nested or not, whose first word is `uid`, as in dma's `from root (uid 0)`.
- The words before its `by` are IIS's `from mail pickup service`.

A field with no `by` has none of the last three signs. If no sign holds, the sender is the name after `from`. It has no name if there's no Received field, or if `from` is followed by nothing but the relay's own clause, as in `from (unknown) by mx`.

### Names
- A relay's name is the word after its `by`, but never `with`, `id`, `via` or `for`, in any case. Those begin other clauses, as in `by (unknown) with SMTP`.
- Bytes in a name that aren't UTF-8 are read as U+FFFD, unless the message's charset reads them. So names that differ only in those bytes are one host.
- A `dated` row has the sender's name, if there is one, even when the Date is unreadable.
- Control characters in a subject or any host's name are printed as U+FFFD, and a tab as a space.

### Corrections
- A line is `HOST fast|slow LENGTH`, then optionally `from DATE TIME`, then optionally `until DATE TIME`. Its keywords are in lower case, its times are exactly YYYY-MM-DD HH:MM:SS, and it has to be UTF-8. Its length is written like a tolerance and has the same range, so it may be 0s. That has to be one word, so `1m 30s` makes a line bad.
- A line is skipped if it's blank or its first word starts with `#`, but it still counts in line numbers. A comment can't follow a correction.
- Without `from` and `until`, a period runs from the start of the year 0 to the end of 9999.
- A line is bad if it's malformed, or its period is empty or overlaps an earlier line's for that host. Only the first is named, the archive isn't read, and no report is printed.
- Each line that matches no readable Date or stamp gets a warning, with `--survey` too. A line that moves a reading outside the years 0 to 9999 has still matched, and that reading is shown like any other that's unreadable.

### The survey
- A step joins two neighbors among an alert's readable Date and stamps, after corrections, so it passes over an unreadable one. Discarded hops and conflicting alerts count. A step is left out if either host has no name, or both are the same, ignoring ASCII case.
- Links are in order of their least gap's distance from zero, largest first, and then bytewise by their lower-case names, before control characters are replaced.

### Zones
- A zone's name has to match IANA's exactly, case included. Old names such as `US/Eastern` work, and the heading has the name as it was given.
- Only a time that's shown twice has an offset. That includes its seconds if it has any, as in `-04:56:02`.
- A zone's last rules go on forever, even in a window that ends after 9999. Before its first rule, it has the place's local mean time.

### Options
- A second `--clocks` is refused, even if it names the same file, and so is an unknown zone, even with `--survey`. Both are refused before any file is read.
- A repeated `--tolerance` or `--zone` takes its last value.
