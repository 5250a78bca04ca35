#!/bin/sh
# Runs the built program, $PROGRAM, on flows that are far larger than any real round's.
set -eu

# Each speech has 50,000 notes. The 1NC groups all of the 1AC but its last point, and after that
# each note repeats its side's last one and answers the other side's.
awk 'BEGIN {
  n = 50000
  print "order: ld"
  for (i = 1; i <= n; i++) {
    print "1AC." i ": point"
    print "1NC." i (i == 1 ? " >1AC.1-" (n - 1) : "") ": point"
    print "1AR." i " ^1AC." i " >1NC." i ": extension"
    print "2NR." i " ^1NC." i ": extension"
    print "2AR." i " ^1AR." i " >2NR." i ": extension"
  }
}' > round

"$PROGRAM" round > out
grep '^[A-Z].*: [0-9]*$' out > totals
diff - totals <<END
Dropped by aff: 0
Dropped by neg: 2
Disallowed: 0
Covered: 199998
No speech left to answer: 50000
END

"$PROGRAM" --ballot round > out
grep '^[A-Z].*: [0-9]*$' out > totals
diff - totals <<END
Stands for aff: 1
Stands for neg: 0
Let go by aff: 0
Let go by neg: 0
Too late to answer: 0
END

# In policy, each 2AC and 2NC note makes a point of its own. The last 2NC note only repeats its old
# answer, so neg drops the 2AC's point there, and again when the 1AR extends it.
awk 'BEGIN {
  n = 35000
  print "order: policy"
  for (i = 1; i <= n; i++) {
    print "1AC." i ": point"
    print "1NC." i " >1AC." i ": answer"
    print "2AC." i " ^1AC." i " >1NC." i ": extension"
    print "2NC." i " ^1NC." i (i < n ? " >2AC." i : "") ": extension"
    print "1AR." i " ^2AC." i " >2NC." i ": extension"
    print "2NR." i " ^2NC." i " >1AR." i ": extension"
    print "2AR." i " ^1AR." i " >2NR." i ": extension"
  }
}' > round

"$PROGRAM" round > out
grep '^[A-Z].*: [0-9]*$' out > totals
diff - totals <<END
Dropped by aff: 0
Dropped by neg: 2
Disallowed: 1
Covered: 209998
No speech left to answer: 35000
END

# Half way through the block, neg may still answer that point in the 1NR.
"$PROGRAM" --through 2NC round > out
grep '^[A-Z].*: [0-9]*$' out > totals
diff - totals <<END
Dropped by aff: 0
Dropped by neg: 0
Disallowed: 0
Covered: 104999
Still to answer: 35001
No speech left to answer: 0
END

"$PROGRAM" --through 2NR round > out
grep '^[A-Z].*: [0-9]*$' out > totals
diff - totals <<END
Dropped by aff: 0
Dropped by neg: 2
Disallowed: 1
Covered: 174998
Still to answer: 35000
No speech left to answer: 0
END

# Nothing is answered, so every point is on the ballot. Aff keeps its case, and neg lets go of
# every second point.
awk 'BEGIN {
  n = 35000
  print "order: policy"
  for (i = 1; i <= n; i++) {
    print "1AC." i ": point"
    print "1NC." i ": point"
    print "2AC." i " ^1AC." i ": extension"
    print "2NC." i " ^1NC." i ": extension"
    print "1AR." i " ^2AC." i ": extension"
    print "2NR." i (i % 2 ? " ^2NC." i : "") ": extension or new point"
    print "2AR." i " ^1AR." i ": extension"
  }
}' > round

"$PROGRAM" --ballot round > out
grep '^[A-Z].*: [0-9]*$' out > totals
diff - totals <<END
Stands for aff: 35000
Stands for neg: 17500
Let go by aff: 0
Let go by neg: 17500
Too late to answer: 17500
END
