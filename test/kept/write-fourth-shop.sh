# Shows how fourth-format.tar.gz was written, in the way that write-shop.sh describes. It was begun
# by $EARLIER, the last version that had no renames. It has renames in its archives, its checkpoint
# and the end of its log.
set -eu

cat > parts <<END
egr-vlave       18  P0401=14 P0404=9
turbo-actuator   8  P0299=7 P0401=4
hose-0          12  P0299=11 P0101
fuel-pump        5  P0087=5 P0299=1
END
"$EARLIER" describe parts
"$EARLIER" open --truck earlier P0299 P0401 P0404
"$EARLIER" open --truck repaired P0087 P0404
"$EARLIER" confirm 2 fuel-pump egr-vlave
"$EARLIER" retire fuel-pump
"$PROGRAM" rename egr-vlave egr-valve
"$PROGRAM" rename fuel-pump lift-pump

open() { "$PROGRAM" open --truck "$@" | sed -n '1s/^case \([0-9]*\):.*/\1/p'; }

for round in 1 2 3; do
  for _ in 1 2 3; do
    "$PROGRAM" withdraw "$(open "$(printf '%0100000d' 0)" P0101)"
  done

  "$PROGRAM" rename "hose-$((round - 1))" "hose-$round"
  "$PROGRAM" confirm "$(open "T$round" P0299 P0101)" "hose-$round"
done
"$PROGRAM" rename hose-3 hose-0
