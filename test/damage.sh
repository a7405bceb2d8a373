#!/bin/sh
# Damages the log of a shop that the first version wrote, and has the built program, $PROGRAM,
# accept the loss on a real disk. It runs in an empty folder.
set -eu
shop=$(dirname "$0")/kept/first-format.tar.gz

tar --no-same-owner -xzf "$shop"
"$PROGRAM" history > whole

# Changes the byte at $1, and expects all but the last $2 events to be kept.
check() {
  rm -rf data
  tar --no-same-owner -xzf "$shop"
  chmod 660 data/log.*
  printf X | dd of=data/log.0 bs=1 seek="$1" conv=notrunc 2> /dev/null
  cp data/log.0 damaged

  "$PROGRAM" accept-loss 2> warnings
  [ ! -s warnings ]
  cmp damaged data/damaged-*/log.0
  [ "$(stat -c %a data/log.0 data/log.1 | uniq)" = 660 ]
  "$PROGRAM" history > left
  head -n "-$2" whole | diff - left
  "$PROGRAM" withdraw "$("$PROGRAM" open --truck next P0401 | sed -n '1s/^case \([0-9]*\):.*/\1/p')"
  "$PROGRAM" audit
}

check 50 0      # the header
check 403290 0  # the end of the checkpoint
check 403350 0  # the record that names the third archive
check 403420 9  # the first event after that
check 404140 1  # the last event
