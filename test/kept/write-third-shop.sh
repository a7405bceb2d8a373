# Shows how third-format.tar.gz was written, in the way that write-shop.sh describes. Its first case
# was opened by $EARLIER, the last version that had no pairs. It has pairs and two-part repairs in its
# archives, its checkpoint and the end of its log, and pairs whose weights are too small for a float.
set -eu

cat > parts <<END
egr-valve       18  P0401=14 P0404=9
turbo-actuator   8  P0299=7 P0401=4
boost-hose      12  P0299=11 P0101
fuel-pump        5  P0087=5 P0299=1
harness          3  $(seq -s ' ' -f 'W%g=2' 200)
gateway          4  $(seq -s ' ' -f 'G%g=3' 150) W1
END
"$EARLIER" describe parts
"$EARLIER" open --truck earlier P0401 P0404 P0087

open() { "$PROGRAM" open --truck "$@" | sed -n '1s/^case \([0-9]*\):.*/\1/p'; }

for round in 1 2 3; do
  for _ in 1 2 3; do
    "$PROGRAM" withdraw "$(open "$(printf '%0100000d' 0)" P0101)"
  done

  "$PROGRAM" confirm "$(open "T$round" W1 G1 U1)" gateway harness
  open "wide-$round" P0299 P0401 $(seq -f 'W%g' 200) $(seq -f 'G%g' $((round * 50)))
  open "T$round" P0299 P0404 P0087
done
