#!/bin/sh
# Runs the built program, $PROGRAM, on small flows whose notes share a great many points.
set -eu

# Stops the program after 10 s of processor time, which a busy machine doesn't use up.
run() {
  (ulimit -t 10 && exec "$PROGRAM" "$@") > out || { echo "too slow, or failed: $*"; exit 1; }
}

expect_totals() {
  grep '^[A-Z].*: [0-9]*$' out > totals
  diff - totals
}

# Each of a speech's 70 notes answers all of the speech before, and repeats all of the one before
# that.
awk -v n=70 'BEGIN {
  print "order: policy"
  count = split("1AC 1NC 2AC 2NC 1AR 2NR 2AR", s)
  for (k = 1; k <= count; k++) for (i = 1; i <= n; i++)
    print s[k] "." i (k > 1 ? " >" s[k-1] ".1-" n : "") (k > 2 ? " ^" s[k-2] ".1-" n : "") ": x"
}' > round

run round
expect_totals <<END
Dropped by aff: 0
Dropped by neg: 0
Disallowed: 0
Covered: 420
No speech left to answer: 70
END

run --through 2NR round
expect_totals <<END
Dropped by aff: 0
Dropped by neg: 0
Disallowed: 0
Covered: 350
Still to answer: 70
No speech left to answer: 0
END

# No other mix of wide and narrow links may be slow at that size. For each speech and each sign,
# a seed chooses whether a note names nothing, the first note, the note with its own number, the
# notes up to that one, or all of them.
for seed in $(seq 1 40); do
  awk -v n=70 -v seed="$seed" '
    function below(limit) {
      seed = seed * 48271 % 2147483647
      return seed % limit
    }
    function link(sign, speech, width, i) {
      if (speech == "" || width == 0) return ""
      return " " sign speech "." (width == 1 ? 1 : width == 2 ? i : width == 3 ? "1-" i : "1-" n)
    }
    BEGIN {
      is_ld = below(4) == 0
      print "order: " (is_ld ? "ld" : "policy")
      count = split(is_ld ? "1AC 1NC 1AR 2NR 2AR" : "1AC 1NC 2AC 2NC 1AR 2NR 2AR", s)
      for (k = 1; k <= count; k++) {
        answers = below(7)
        repeats = below(7)
        for (i = 1; i <= n; i++)
          print s[k] "." i link(">", s[k-1], answers, i) link("^", s[k-2], repeats, i) ": x"
      }
    }' > "seed-$seed"

  run "seed-$seed"
  run --through 2NR "seed-$seed"
  run --ballot "seed-$seed"
done
