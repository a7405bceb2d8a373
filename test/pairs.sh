#!/bin/sh
# Ranks the pairs of 500 candidates with the built program, $PROGRAM, which has to take under a
# second. Every part raises all 100 active codes, so no pair is cheap. It runs in an empty folder.
set -eu

awk 'BEGIN {
  for (part = 0; part < 500; part++) {
    line = "part-" part " 40"
    for (code = 0; code < 100; code++) line = line " P" code "=" (part < 497 ? 10 : 12)
    print line
  }
}' > parts
"$PROGRAM" describe parts

# The limit is on processor time, so that a busy machine doesn't fail the test.
(ulimit -t 1 && "$PROGRAM" open --truck T $(seq -f 'P%g' 0 99) > report)
[ "$(grep -c '^ *[0-9]*\. ' report)" = 500 ]
tail -n 3 report | cut -d : -f 1 > listed
printf '  %s\n' 'part-497 and part-498' 'part-497 and part-499' 'part-498 and part-499' | diff - listed

"$PROGRAM" confirm 1 part-499 part-0
"$PROGRAM" explain 1 > explained
head -n "$(wc -l < report)" explained | diff report -
"$PROGRAM" audit > audit
grep -q '^cases: 1 confirmed, 0 withdrawn, 0 open$' audit
