Timeline: 3 alerts (times in UTC, tolerance 30s)

2027-01-05 03:09:30 to 2027-01-05 03:10:30  #3  Disk full on db1
    dated      2027-01-05 03:10:00  db1.example.com
    trusted    2027-01-05 03:10:02  relay.example.com
    trusted    2027-01-05 03:10:03  filter.example.com  (read 2027-01-05 03:03:12, 6m51s slow)
    trusted    2027-01-05 03:19:40  inbox.example.com

2027-01-05 03:11:50 to 2027-01-05 03:12:50  #1  Checkout is returning 500s
    dated      2027-01-05 03:12:20  web1.example.com  (read 2027-01-05 03:13:00, 40s fast)
    trusted    2027-01-05 03:12:20  relay.example.com
    trusted    2027-01-05 03:12:21  inbox.example.com

2027-01-05 03:13:30 to 2027-01-05 03:14:30  #2  No healthy backends
    dated      2027-01-05 03:14:00  lb1.example.com  (read 2027-01-05 03:25:00, 11m0s fast)
    trusted    2027-01-05 03:14:02  inbox.example.com
