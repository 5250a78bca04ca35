#!/bin/sh
# Runs the built program, $PROGRAM, on a flow that's far larger than any real round's.
set -eu

# Each speech has 50,000 notes. The 1NC groups all of the 1AC but its last point, and after that
# each note repeats its side's last one and answers the other side's.
awk 'BEGIN {
  n = 50000
  print "order: ld"
  for (i = 1; i <= n; i++) {
    print "1AC." i ": point"
    print "1NC." i (i == 1 ? " >1AC.1-" (n - 1) : "") ": point"
    print "1AR." i " ^1AC." i " >1NC." i ": extension"
    print "2NR." i " ^1NC." i ": extension"
    print "2AR." i " ^1AR." i " >2NR." i ": extension"
  }
}' > round

"$PROGRAM" round > out
grep '^[A-Z].*: [0-9]*$' out > totals
diff - totals <<END
Dropped by aff: 0
Dropped by neg: 2
Disallowed: 0
Covered: 199998
No speech left to answer: 50000
END
