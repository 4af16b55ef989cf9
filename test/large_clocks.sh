#!/bin/sh
# Runs the built program, $PROGRAM, on a million alerts with a thousand corrections.
set -eu

# Each of 500 senders is fast by its own amount. The relay is slow by another amount in each of 500
# minutes, whose lines are in reverse order.
awk 'BEGIN {
  for (n = 499; n >= 0; n--) {
    print "WEB" n " fast " n + 100 "s"
    printf "relay slow %dm from 2027-01-05 %02d:%02d:00 until 2027-01-05 %02d:%02d:00\n",
      n + 60, n / 60, n % 60, (n + 1) / 60, (n + 1) % 60
  }
}' > clocks

# Once corrected, every alert takes one second to reach the relay.
archive() {
  awk 'function stamp(s) { return sprintf("5 Jan 2027 %02d:%02d:%02d +0000", s / 3600, s / 60 % 60, s % 60) }
  BEGIN {
    for (n = 0; n < 1000000; n++) {
      read = (n * 7919) % 30000
      sent = read + (int(read / 60) + 60) * 60 - 1
      print "From a@example.com Tue Jan  5 12:00:00 2027"
      print "Received: from web" n % 500 " by relay; " stamp(read)
      print "Date: " stamp(sent + n % 500 + 100) "\n"
    }
  }'
}

archive | "$PROGRAM" -t 0s --clocks clocks > out 2> err
[ ! -s err ]
grep -q '^Timeline: 1,000,000 alerts' out
[ "$(grep -c '(read ' out)" = 2000000 ]
grep '^2027' out | tr -d '#' | LC_ALL=C sort -c -u -k1,2 -k6,6n

archive | "$PROGRAM" -t 1s --clocks clocks --survey > out 2> err
[ ! -s err ]
grep -q '^Survey: 500 links' out
[ "$(grep -c '^web[0-9]* -> relay  2,000 steps  1s to 1s$' out)" = 500 ]
sed 1d out | LC_ALL=C sort -c -u -k1,1
