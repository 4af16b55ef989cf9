Timeline: 2 alerts (times in America/New_York, tolerance 30s)

2027-01-04 22:09:30 to 2027-01-04 22:10:30  #3  Disk full on db1
    dated      2027-01-04 22:10:00  db1.example.com
    trusted    2027-01-04 22:10:02  relay.example.com
    discarded  2027-01-04 22:03:12  filter.example.com  (6m50s before the previous hop)
    trusted    2027-01-04 22:19:40  inbox.example.com

2027-01-04 22:12:30 to 2027-01-04 22:12:50  #1  Checkout is returning 500s
    dated      2027-01-04 22:13:00  web1.example.com
    trusted    2027-01-04 22:12:20  relay.example.com
    trusted    2027-01-04 22:12:21  inbox.example.com

Conflicting: 1 alert (not on the timeline)

#2  No healthy backends
    dated      2027-01-04 22:25:00  lb1.example.com
    trusted    2027-01-04 22:14:02  inbox.example.com
    conflict   the trail goes back from 2027-01-04 22:25:00 to 2027-01-04 22:14:02, by more than twice the tolerance
