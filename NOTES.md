# Notes

## Rules that must always hold
1. A hop is thrown out exactly when its stamp is earlier than the hop before it by more than the tolerance.
2. If the trusted clocks are within the tolerance once corrected, the time that an alert really fired is inside its window.
3. A window is no wider than it has to be, and never starts after it ends.
4. An alert is conflicting, and off the timeline, exactly when no time fits its Date and its trusted hops.
5. No alert is lost or shown twice. Every message that has a separator and a Date, Received or Subject field is shown, except for the folder's own data.
6. Alerts are in order of window start, and then of archive position, so the same archive always prints the same timeline.
7. Corrections give exactly the windows, discards, conflicts and order that the archive would give if those clocks had been right.
8. A correction moves a reading exactly when it's for that reading's host and period, and a Date's host is the alert's sender. No reading is moved twice, whatever the order of the lines.
9. A zone changes only how times are written, and each is right for its own moment, even where one archive spans winter and summer.

## Other rules
### Windows and hops
- The tolerance is how far any trusted clock may be from the true time, the sender's included, and a hop takes any time from zero up.
- "The hop before it" is the one just before, even if that was discarded. So of two equally slow relays in a row, only the first is discarded, and a relay that's far ahead gets the good hop after it discarded.
- No time fits if a trusted stamp is more than twice the tolerance earlier than the Date, or than any trusted stamp before it.
- An alert without a readable Date stays on the timeline, ahead of every window that has a start.
- A Received field without a readable time isn't a hop. The hops on either side of it are compared with each other.
- A stamp is taken as exact, so the tolerance has to cover its rounding to a second or a minute.
- The first hop is never discarded, since the Date field isn't a hop.
- Conflicting alerts are listed in archive order, each with the first contradiction along its route. If that hop clashes with several readings before it, the latest time is named.
- The tolerance has no default, and is from 0s to 10,000 years, which is more than any two stamps can differ by.

### Reading the archive
- A Date or a stamp is readable only if it's a mail date (RFC 5322 or an older form such as asctime's, with no fraction of a second) in a known zone, and falls in the years 0 to 9999 in UTC. A missing or unknown zone, such as IST, isn't guessed at. CST and the other US names mean the US zones, and BST is British.
- A hop's stamp is what follows the last semicolon that isn't in a comment. A parenthesis that's never closed begins no comment.
- Only Received fields are hops. X-Received fields and the date on the mbox's From line aren't used.
- If a message has two Date fields, the first counts.
- Every message is an alert, even a duplicate or one that's flagged as deleted. The exception is the folder's own data that Dovecot and Alpine put first, which has no position. A message is taken for that only if it has their X-IMAP field, their subject and no Received field.
- A separator is a line that starts with "From " and has what looks like a time and a year, just an address, a dash or nothing. Any other line, such as "From root" or one that's quoted with ">", is part of the message before it.
- A separator begins a message if it's the archive's first line, ends in a mailbox's date, or has a Date, Received or Subject field in the header under it. Otherwise it's a line of the body before it, and ends a header above it as a blank line would.
- A mailbox's date is a real date, written as asctime's with a weekday and seconds, or as IMAP's `05-Jan-2027 03:10:02 +0000`. It may have a numeric offset. A date with a zone's name, or without seconds, isn't one.
- A quoted separator in a header, as in ">From root …", is skipped.
- A field whose last line has no line ending isn't read, since half of a time can look like another time.
- A separator that would begin an alert still does inside a body's Content-Length, unless the length ends where a message does and no Date, Received or Subject field follows the line. So a whole message that's pasted unquoted into a body shows as an alert of its own.
- An archive that's cut short is read as far as it goes, with no warning. If the cut falls between two lines of a field, the first part passes for the whole.
- A message whose separator is malformed becomes part of the message before it. README.md says when that gets a warning. There, `From ` has to match in case and `Received` needn't, and a line of spaces isn't blank. The warnings are in archive order, ahead of any about the clocks file.
- The folder's own data has no position, so its warning is "the folder's own data may hide an alert".
- A header's line that isn't a field continues the field above it if the header goes on to end properly. Otherwise, or if it's the first line, it begins the body, and any Date or hops below it aren't seen.

### Names
- A Date comes from the sender's clock. The sender is the name after "from" in the bottom Received field, stamped or not. If that field doesn't begin with "from", or the name is `localhost`, or it says `with local` or any `with local-…`, the sender is the field's own relay. Comments and case are ignored in deciding.
- README.md gives three more signs of a relay's own mail, which come before the field's `by`. A field with no `by` has none of them. Anything in square brackets counts as an address, so `[unknown]` is one that isn't loopback. A nested comment counts as a comment.
- The sender has no name if there's no Received field, or if "from" is followed by nothing but the relay's own clause, as in `from (unknown) by mx`.
- Bytes in a name that aren't UTF-8 are read as U+FFFD, so names that differ only in those bytes are one host. But if a message declares a charset, such a name may be read by that instead. One host can then have two names, and a correction matches only one.
- A `dated` row ends with the sender, if it has a name, even when the Date is unreadable.
- Control characters in a subject or any host's name are printed as U+FFFD, and a tab as a space.

### Corrections
- A line is `HOST fast|slow LENGTH`, then optionally `from DATE TIME`, then optionally `until DATE TIME`. Its keywords are in lower case, its times are exactly YYYY-MM-DD HH:MM:SS in UTC, and it has to be UTF-8. Its length is one word, so `1m 30s` makes a line bad, and has a tolerance's range, so it may be 0s.
- A line is skipped if it's blank or its first word starts with `#`, but it still counts in line numbers. A comment can't follow a correction.
- `from` is included and `until` is excluded. Both are compared with what the clock read, before correction. Without them, a period runs from the start of the year 0 to the end of 9999.
- A host matches by its whole name, ignoring ASCII case. Its Dates and its stamps are both corrected.
- A reading that's moved outside the years 0 to 9999 is shown and treated like any other that's unreadable. Its line has still matched.
- A line is bad if it's malformed, or its period is empty or overlaps an earlier line's for that host. Only the first is named, the archive isn't read, and the exit code is 2.
- A second `--clocks` is refused before any file is read, even if it names the same file. A repeated `--tolerance` or `--zone` takes its last value.
- Each line that matches no readable Date or stamp gets a warning, with `--survey` too.

### The survey
- A step joins two neighbors among an alert's readable Date and stamps, after corrections, so it passes over an unreadable one. Discarded hops and conflicting alerts count. A step is left out if either host has no name, or both are the same, ignoring ASCII case.
- A link is suspect if its least gap is further from zero than the tolerance. Links are in order of that distance, largest first, and then bytewise by their lower-case names, before control characters are replaced.

### Zones
- A zone's name has to match IANA's exactly, case included. Old names such as `US/Eastern` work, and the heading has the name as it was given.
- An unknown name is refused before any file is read, with `--survey` too.
- A time that the zone's clocks show twice is followed by its offset from UTC, as `-04:00`, or `-04:56:02` if that has seconds. No other time is.
- A zone's last rules go on forever, even in a window that ends after 9999. Before its first rule, it has the place's local mean time.
