# Shows how fifth-format.tar.gz was written, by the last version that compared names byte for byte
# and took any word for a code. It has parts whose names differ only in spelling. Its transcript is
# the next version's, and the archive also holds the descriptions that the transcript uses.
set -eu
composed=$(printf 'k\303\274hler')
decomposed=$(printf 'ku\314\210hler')

printf '%s\n' "$composed 5 P1=4" 'pump 8 P1=6 ABS // old' 'öl 2 P2=1' 'fan 1 P2=1' > first
printf '%s\n' "$composed 5 P1=4" "$decomposed 7 P1=2" 'pump 8 P1=6 ABS // old' > second
"$PROGRAM" describe first
"$PROGRAM" describe second
"$PROGRAM" rename öl ÖL
"$PROGRAM" rename fan "$(printf 'o\314\210l')"
for truck in T1 T2 T3 T4; do "$PROGRAM" open --truck $truck P1; done
"$PROGRAM" confirm 1 "$decomposed"

sed 's|ABS // old|ABS=? //=? old=?|' second > rewritten
echo 'KÜHLER 5 P1=4' > shouted
