# Notes

## Open questions about the spec
1. **How is a window worked out?** The spec gives no formula. Here, the tolerance is how far any trusted clock may be from the true time, the sender's included. An alert is sent at the time that its Date field was meant to record, and each hop takes any time from zero up. So a window runs from the Date minus the tolerance to the earliest of the Date and the trusted stamps plus the tolerance.
2. **Is "the hop before it" the one just before, even if that was discarded?** Here it is. So if two relays in a row are equally slow, only the first is discarded, and the second may leave the alert conflicting.
3. **Do trusted hops that contradict each other make an alert conflicting?** Here they do, even if each one agrees with the Date. No time fits if a trusted stamp is more than twice the tolerance earlier than the Date, or than any trusted stamp before it.
4. **Where does an alert without a readable Date go?** Hops only say how late it can have been sent, so its window has no start. It isn't conflicting, so it stays on the timeline, ahead of every window that has a start.
5. **Is a Received field without a readable time a hop?** Here it isn't. It's listed as unreadable, and the hops on either side of it are compared with each other.

## Rules that must always hold
1. A hop is thrown out exactly when its stamp is earlier than the hop before it by more than the tolerance.
2. If the trusted clocks are within the tolerance, the time that an alert really fired is inside its window.
3. A window is no wider than it has to be, and never starts after it ends.
4. An alert is conflicting, and off the timeline, exactly when no time fits its Date and its trusted hops.
5. No alert is lost or shown twice.
6. Alerts are in order of window start, and then of archive position, so the same archive always prints the same timeline.
