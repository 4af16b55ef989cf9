#!/bin/sh
# Runs the built program, $PROGRAM, on large archives.
set -eu

# 200,000 alerts, with many ties. Every tenth is conflicting, and each has a false Content-Length.
awk 'BEGIN {
  for (n = 1; n <= 200000; n++) {
    clock = sprintf("%02d:%02d", (n * 7919) % 59, (n * 31) % 60)
    print "From a@example.com Tue Jan  5 12:00:00 2027"
    print "Received: from a by mx; 5 Jan 2027 " (n % 10 ? "12:" : "11:") clock " +0000"
    print "Content-Length: " (n % 2 ? n % 1000 : 999999999)
    print "Date: 5 Jan 2027 12:" clock " +0000\nSubject: alert\n\nbody\n"
  }
}' | "$PROGRAM" -t 30s > out
grep -q '^Timeline: 180,000 alerts' out
grep -q '^Conflicting: 20,000 alerts' out

# The windows are in order of start and then of position, and no position is missing or repeated.
grep '^2027' out | tr -d '#' | LC_ALL=C sort -c -u -k1,2 -k6,6n
grep -o '#[0-9]*' out | tr -d '#' | sort -n | awk '$1 != NR { bad = 1 } END { exit bad || NR != 200000 }'

# One alert with 200,000 hops, every second one of which runs backward, and a body of 300 MB.
awk 'BEGIN {
  print "From a@example.com Tue Jan  5 12:00:00 2027"
  for (n = 1; n <= 200000; n++) print "Received: by mx; 5 Jan 2027 12:0" (n % 2 ? 0 : 5) ":00 +0000"
  print "Date: 5 Jan 2027 12:00:00 +0000\n"
  line = sprintf("%999s", "x")
  for (n = 1; n <= 300000; n++) print line
}' | "$PROGRAM" -t 30s > out
grep -q '^2027-01-05 11:59:30 to 2027-01-05 12:00:30  #1' out
[ "$(grep -c '^    discarded' out)" = 100000 ]
[ "$(grep -c '^    trusted' out)" = 100000 ]

# 200,000 alerts that each hide another, below a From line that begins no alert.
awk 'BEGIN {
  for (n = 1; n <= 200000; n++) {
    print "From a@example.com Tue Jan  5 12:00:00 2027\nSubject: alert\n"
    print "From 10.0.0.1:8080 we got 1200 errors\n"
    print "From MAILER-DAEMON\nReceived: by mx; 5 Jan 2027 12:00:00 +0000\n"
  }
}' | "$PROGRAM" -t 30s > out 2> err
grep -q '^Timeline: 200,000 alerts' out
awk '$0 != "pager-timeline: warning: alert #" NR " may hide another" { bad = 1 }
  END { exit bad || NR != 200000 }' err

# A first hop with 200,000 nested comments and addresses, and a body of 200,000 From lines.
awk 'BEGIN {
  print "From a@example.com Tue Jan  5 12:00:00 2027\nReceived: from root"
  for (n = 1; n <= 200000; n++) print " ([192.0.2.1]"
  for (n = 1; n <= 200000; n++) print " )"
  print " (uid 0) by db1; 5 Jan 2027 12:00:00 +0000\nDate: 5 Jan 2027 12:00:00 +0000\n"
  for (n = 1; n <= 200000; n++) print "From root\nFrom 10.0.0.1:8080 we got 1200 errors\ntext"
}' | "$PROGRAM" -t 30s > out 2> err
[ ! -s err ]
grep -q '^Timeline: 1 alert ' out
grep -q '^    dated      2027-01-05 12:00:00  db1$' out
