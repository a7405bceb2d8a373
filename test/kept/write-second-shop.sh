# Shows how second-format.tar.gz was written, in the way that write-shop.sh describes. It has retired
# parts in its archives, its checkpoint and the end of its log, and it has the file last-reported.
. "$(dirname "$0")/write-shop.sh"

"$PROGRAM" retire kühler
fill
fill
work 5
"$PROGRAM" retire boost-hose
open last P0299 P0401
