# Notes

## Open questions about the spec
- **Should a shop that has lost its whole log be rebuilt from its archives?** Now `accept-loss` begins
  it again with nothing, and leaves the archives unused. They hold all but the newest events, but
  after an earlier loss they can hold two histories, and only the log says which one was in use.

## Rules that must always hold
1. A learned count is a whole number, and never shrinks, unless the shop accepts a loss (rule 11).
2. A confirmed repair adds exactly one to each cell that it touches, and changes no other cell.
3. A ranking lists each candidate cause exactly once, and never a likelier cause below a less likely
   one.
4. Replaying the history after a restart gives the very same probabilities, bit for bit.
5. A case ends only by being confirmed or withdrawn, and only once, so no repair is counted twice.
6. Whatever was reported as recorded survives a crash, and a crash never records half of a change.
7. After a repair is confirmed, the next truck with the same codes never finds that part less
   likely, apart from rounding in the last digit, unless the part is retired meanwhile.
8. Each probability in a ranking belongs to the part that it's listed with, and together they add up
   to 1, apart from rounding.
9. A shop's folder that any earlier version wrote still opens, and passes its audit.
10. A retired part is in no later ranking. Retiring changes no count and no earlier ranking.
11. While the rest of the folder is intact, no command runs on a log that lacks a reported event, or
    changes anything, until the loss is accepted. No crash or failed write causes that refusal.

## Other rules that a user would notice
- A candidate cause is a part that isn't retired, and that the shop says can raise one of the active
  codes, or that a confirmed repair has shown with one. The probabilities assume that exactly one
  candidate failed, so a lone candidate gets 100%.
- An open case never expires. It stays on the list of open cases until it's confirmed or withdrawn.
- A confirmation can't be undone, because that would shrink a count.
- Codes are folded to upper case and parts to lower case (ASCII only). Each is one word, with no
  comma, `=` or `#`. A new one can't have an invisible character, such as a zero-width space or
  joiner. A truck's name is any printable text, and is compared exactly.
- A description's lines end in LF, CR LF or CR. A comment begins at a word that starts with `#`.
- The order of a case's codes doesn't matter, and a code that's entered twice counts once.
- A code that no part is known to raise is accepted with a note, even if that leaves no candidates. A
  retired part isn't known to raise any.
- Any described part that isn't retired can be confirmed, whether or not the ranking listed it. A
  confirmation that was recorded before its part was retired can still be repeated.
- Retiring is final. The other parts' probabilities are then just what they'd be had that part never
  been described. Describing its line again adds nothing, and it still counts in `describe`'s total.
- Causes whose probabilities are equal to the last digit are listed in the order in which their parts
  were described. Parts with the same counts can differ in that digit if their codes are in another
  order, and rule 9 keeps the arithmetic from changing.
- A later description can add parts. If it changes a line that was already described, all of it is
  refused. A part can't be removed, and gains a code only from a confirmed repair.
- A starting count is at most 10^15, so that counts stay exact in the arithmetic.
- A truck that has an open case gets another if its codes are different. With the same codes, it gets
  the recorded ranking, and a note if today's would differ by even one bit. The note on unknown codes
  comes after that, and goes by today's tables.
- Only `describe` creates a shop's folder, and it won't start a shop where there are archives until
  the loss of its log has been accepted.
- A damaged or missing archive stops `history`, `explain` and `audit`, but not the daily commands.
  They need the newest one only if a command stopped after writing it and before saving last-reported.
- A log that's damaged counts as having lost events. So does one that's missing or empty, if the shop
  has archives, and one with another history in it, however long. A damaged last-reported also stops
  every command until `accept-loss`.
- `accept-loss` takes nothing from a shop that has no loss, and isn't listed in `history`.
- An event has been reported once the command that records it, or a repeat of that, has succeeded.
  Commands that only read protect nothing, even if they show an event that a killed command left.
