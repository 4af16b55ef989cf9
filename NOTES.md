# Notes

## Open questions about the spec
1. **How is a window worked out?** The spec gives no formula. Here, the tolerance is how far any trusted clock may be from the true time, the sender's included. An alert is sent at the time that its Date field was meant to record, and each hop takes any time from zero up. So a window runs from the Date minus the tolerance to the earliest of the Date and the trusted stamps plus the tolerance.
2. **Is "the hop before it" the one just before, even if that was discarded?** Here it is. So if two relays in a row are equally slow, only the first is discarded, and the second may leave the alert conflicting. One relay that's far ahead does the same if two hops follow it: it's trusted, the good hop after it is discarded, and the next one conflicts with it. Comparing with the last trusted hop would keep such alerts on the timeline, but would discard hops that aren't earlier than the one just before.
3. **Do trusted hops that contradict each other make an alert conflicting?** Here they do, even if each one agrees with the Date. No time fits if a trusted stamp is more than twice the tolerance earlier than the Date, or than any trusted stamp before it.
4. **Where does an alert without a readable Date go?** Hops only say how late it can have been sent, so its window has no start. It isn't conflicting, so it stays on the timeline, ahead of every window that has a start.
5. **Is a Received field without a readable time a hop?** Here it isn't. It's listed as unreadable, and the hops on either side of it are compared with each other.
6. **Is a separator line inside a body's Content-Length the start of an alert?** Mutt and Dovecot store bodies that way, but a sender can write that field too, and the bytes are the same. Here it is, unless the length ends where a message does and no Date, Received or Subject field follows the line. So no alert with one of those fields can be hidden, and one with none of them only by a length that guessed its size. But a whole message that's pasted unquoted into a body shows as an alert of its own.
7. **Should a damaged archive get a warning?** Here it gets none. One that's cut short is read as far as it goes, and if the cut falls between two lines of a field, the first part passes for the whole. A message whose separator is malformed, as "From root" is, or doesn't begin a line, becomes part of the message before it, so its alert is lost.
8. **How much of a malformed header is read?** A line that isn't a field continues the field above it if the header goes on to end properly. Otherwise, or if it's the first line, it begins the body, and any Date or hops below it aren't seen. Reading up to the blank line instead would find those, but would take a body with no blank line before it for more of the header.
9. **Should a stamp's precision count?** Here a stamp is taken as exact, so the tolerance has to cover its rounding to a second or a minute. One with a fraction of a second isn't a mail date, so its hop is listed as ignored, which can leave a window wider.

## Rules that must always hold
1. A hop is thrown out exactly when its stamp is earlier than the hop before it by more than the tolerance.
2. If the trusted clocks are within the tolerance, the time that an alert really fired is inside its window.
3. A window is no wider than it has to be, and never starts after it ends.
4. An alert is conflicting, and off the timeline, exactly when no time fits its Date and its trusted hops.
5. No alert is lost or shown twice.
6. Alerts are in order of window start, and then of archive position, so the same archive always prints the same timeline.

## Other rules
- The first hop is never discarded, since the Date field isn't a hop.
- A Date or a stamp is readable only if it's a mail date (RFC 5322 or an older form such as asctime's, with no fraction of a second) in a known zone, and falls in the years 0 to 9999 in UTC. A missing or unknown zone, such as IST, isn't guessed at. CST and the other US names mean the US zones, and BST is British.
- A hop's stamp is what follows the last semicolon that isn't in a comment. A parenthesis that's never closed begins no comment.
- Only Received fields are hops. X-Received fields and the date on the mbox's From line aren't used.
- If a message has two Date fields, the first counts.
- Every message is an alert, even a duplicate or one that's flagged as deleted. The exception is the folder's own data that Dovecot and Alpine put first, which has no position. A message is taken for that only if it has their X-IMAP field, their subject and no Received field.
- A message begins at a line that starts with "From " and has a time and a year, just an address, a dash or nothing. Any other line, such as "From root" or one that's quoted with ">", is part of the message before it.
- A quoted separator in a header, as in ">From root …", is skipped.
- A field whose last line has no line ending isn't read, since half of a time can look like another time.
- Conflicting alerts are listed in archive order, each with the first contradiction along its route. If that hop clashes with several readings before it, the latest time is named.
- Control characters in a subject or a host are printed as U+FFFD, and a tab as a space.
- The tolerance has no default, and is from 0s to 10,000 years, which is more than any two stamps can differ by.
