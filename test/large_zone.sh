#!/bin/sh
# Runs the built program, $PROGRAM, on a million alerts from the night when New York's clocks go back.
set -eu

# There are 50 alerts in each second from 03:00:00 to 08:33:19 UTC. Clocks go back at 06:00:00.
awk 'BEGIN {
  for (n = 0; n < 1000000; n++) {
    s = 10800 + (n * 7919) % 20000
    print "From a@example.com Sun Nov  1 12:00:00 2026"
    printf "Date: 1 Nov 2026 %02d:%02d:%02d +0000\n\n", s / 3600, s / 60 % 60, s % 60
  }
}' | "$PROGRAM" -t 0s --zone America/New_York > out
grep -q '^Timeline: 1,000,000 alerts (times in America/New_York,' out

# Counts the alerts in each hour, in the order that they're printed.
awk '$1 == "dated" { print $2, substr($3, 1, 2) $4 }' out | uniq -c | sed 's/^ *//' > hours
diff - hours <<END
180000 2026-10-31 23
180000 2026-11-01 00
180000 2026-11-01 01-04:00
180000 2026-11-01 01-05:00
180000 2026-11-01 02
100000 2026-11-01 03
END
