# Shows how first-format.tar.gz was written. No test runs this. If the format ever changes, keep that
# folder as it is, and add another beside it by running this in an empty folder:
#
#     PROGRAM=/path/to/main sh write-shop.sh && tar -czf NAME.tar.gz data
set -eu

cat > parts <<'END'
egr-valve       18  P0401=14 P0404=9 P0217=1
turbo-actuator   8  P0299=7 P0401=4
boost-hose      12  P0299=11 P0101
right-sensor     0  C0035
left-sensor      0  C0035
kühler          1000000000000000  P0217=333333333333333
END
echo 'fuel-pump 5 P0087=5 P0299=1' > more
"$PROGRAM" describe parts

open() { "$PROGRAM" open --truck "$@" | sed -n '1s/^case \([0-9]*\):.*/\1/p'; }

# Puts each kind of event in the history, and leaves a case open.
work() {
  "$PROGRAM" confirm "$(open "T$1" P0299 P0401)" egr-valve
  "$PROGRAM" confirm "$(open "T$1" P0101 "U$1")" turbo-actuator
  "$PROGRAM" withdraw "$(open "T$1" C0035)"
  open "Bär $1" P0299 P0401 "U$1"
}

# A long name fills the log, and compresses to almost nothing.
fill() {
  for _ in 1 2 3; do
    "$PROGRAM" withdraw "$(open "$(printf '%0100000d' 0)" P0217)"
  done
}

work 1
open no-candidates Z1
open underflow P0299 P0401 $(seq -f 'X%g' 200)
fill
work 2
"$PROGRAM" describe more
fill
work 3
fill
work 4
"$PROGRAM" confirm 4 boost-hose
