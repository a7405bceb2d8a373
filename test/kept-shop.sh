#!/bin/sh
# Opens shops that earlier versions of the program wrote, and expects $PROGRAM to print just what
# they did. If this fails, a change has made a real shop's history unreadable or different, so mend
# the program, and never write the kept files again.
#
# first-format has three archives. Its log is a checkpoint that names two of them, a record that
# names the third, and then more events. kept/write-shop.sh shows what's in its history.
set -eu
kept=$(dirname "$0")/kept

# Runs a transcript's commands, which follow "$ ", and prints a new transcript.
rerun() {
  sed -n 's/^\$ //p' "$1" | while read -r arguments; do
    echo "\$ $arguments"
    "$PROGRAM" $arguments > printed 2>&1 || echo "exit code $?" >> printed
    cut -b 1-120 printed
  done
}

for shop in "$kept"/*.tar.gz; do
  transcript=${shop%.tar.gz}.txt
  rm -rf data
  tar --no-same-owner -xzf "$shop"
  printf '%s\n' 'fuel-pump 5 P0087=5 P0299=1' 'horn 2 B1' > more
  rerun "$transcript" > now
  diff "$transcript" now
done
