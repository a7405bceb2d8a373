#!/bin/sh
# Tries the built program, $PROGRAM, on a real disk, with a large network, several technicians at
# once, and commands that are killed. It runs in an empty folder.
set -eu

# 500 parts share 200 codes, so the rankings are long enough to need archives and checkpoints.
awk 'BEGIN {
  for (part = 0; part < 500; part++) {
    line = "part-" part " " (10 + part % 40)
    for (i = 0; i < 10; i++) line = line " P" ((part * 7 + i * 13) % 200) "=" i
    print line
  }
}' > parts
"$PROGRAM" describe parts

technician() {
  for visit in $(seq 60); do
    report="report-$1-$visit"
    "$PROGRAM" open --truck "T$1-$visit" "P$visit" "P$((visit + 13))" "P$((visit + $1 + 90))" > "$report"
    "$PROGRAM" confirm "$(case_number "$report")" part-0 > /dev/null
  done
}

case_number() { sed -n '1s/^case \([0-9]*\):.*/\1/p' "$1"; }

jobs=
for name in 1 2 3 4; do
  technician "$name" &
  jobs="$jobs $!"
done
for job in $jobs; do wait "$job"; done

# Each of the 240 repairs was counted once, on top of the part's 10 starting failures.
"$PROGRAM" tables > tables
grep -q '^part-0  *250$' tables
"$PROGRAM" audit > audit
grep -q '^cases: 240 confirmed, 0 withdrawn, 0 open$' audit
[ -n "$(ls data/history)" ]

# A command that's killed at any moment can be run again, and still counts once.
for delay in $(seq 30); do
  timeout -s KILL "0.0$(printf %02d "$delay")" "$PROGRAM" open --truck K P1 P2 > /dev/null 2>&1 || true
  "$PROGRAM" open --truck K P1 P2 > killed
  timeout -s KILL "0.0$(printf %02d "$delay")" "$PROGRAM" confirm "$(case_number killed)" part-0 > /dev/null 2>&1 || true
  "$PROGRAM" confirm "$(case_number killed)" part-0 > /dev/null
done

"$PROGRAM" tables > tables
grep -q '^part-0  *280$' tables
"$PROGRAM" audit > audit
grep -q '^cases: 270 confirmed, 0 withdrawn, 0 open$' audit

# A replay prints just what the technician was shown.
for report in report-1-1 report-2-30 report-4-60; do
  "$PROGRAM" explain "$(case_number "$report")" > explained
  head -n "$(wc -l < "$report")" explained | diff "$report" -
done

# An older log is refused, even from before an archive and a checkpoint, until the loss is accepted.
mkdir copies
cp data/log.* copies
archives=$(ls data/history | wc -l)
"$PROGRAM" retire part-1
while [ "$(ls data/history | wc -l)" -lt $((archives + 2)) ]; do
  "$PROGRAM" open --truck L $(seq -f 'P%g' 0 199) > later
  [ "$(grep -c '^ *[0-9]*\. .*%' later)" = 499 ]
  [ "$(grep -c '^  part-.* and part-.*%$' later)" = 3 ]
  "$PROGRAM" withdraw "$(case_number later)" > /dev/null
done

cp copies/* data
cksum data/l* data/history/* > before
for arguments in 'describe parts' 'open --truck L P1' 'retire part-2' cases history audit; do
  code=0
  "$PROGRAM" $arguments 2> refusal || code=$?
  [ "$code" = 3 ]
  grep -q 'the log has lost events' refusal
done
cksum data/l* data/history/* | diff before -

"$PROGRAM" accept-loss
"$PROGRAM" open --truck L P1 > /dev/null
"$PROGRAM" audit > audit
grep -q '^cases: 270 confirmed, 0 withdrawn, 1 open$' audit
