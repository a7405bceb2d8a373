# Notes

## Open questions about the spec
None.

## Rules that must always hold
1. A learned count is a whole number, and never shrinks, unless the shop accepts a loss (rule 11).
2. A confirmed repair adds exactly one to each cell that it touches, and changes no other cell.
3. A ranking lists each candidate cause exactly once, and never a likelier cause below a less likely
   one.
4. Replaying the history after a restart gives the very same probabilities, bit for bit, for every
   ranking and every reported pair.
5. A case ends only by being confirmed or withdrawn, and only once, so no repair is counted twice.
6. Whatever was reported as recorded survives a crash, and a crash never records half of a change.
7. After a repair is confirmed, the next truck with the same codes never finds that part less
   likely, apart from rounding in the last digit, unless the part is retired meanwhile. After a
   two-part repair, that holds for the sum of the two parts' probabilities, though one may fall.
8. Each probability in a ranking belongs to the part that it's listed with, and together they add up
   to 1, apart from rounding.
9. A shop's folder that any earlier version wrote still opens, and passes its audit.
10. A retired part is in no later ranking or pair. Retiring changes no count and no earlier ranking.
11. While the rest of the folder is intact, no command runs on a log that lacks a reported event, or
    changes anything, until the loss is accepted. No crash or failed write causes that refusal.
12. A two-part repair is counted once, for both parts or for neither, and never teaches a part a new
    code.
13. A rename changes only a name. The next truck gets the same probabilities, to the last digit and in
    the same order, as it would have without it.
14. No two parts ever have the same name, byte for byte. No command gives a part, new or renamed, a
    name that another has or had, however it's spelled.
15. `accept-loss` never keeps an event that's damaged, or one that follows a lost one.

## Other rules that a user would notice
- A candidate cause is a part that isn't retired, and that the shop says can raise one of the active
  codes, or that a one-part repair has shown with one. The ranking assumes that exactly one candidate
  failed, so a lone candidate gets 100%.
- Two parts are always named in the order in which they were described. Equal pairs are listed in that
  order too, by first part and then second. So that rounding decides neither a tie nor whether the
  pairs reach 10%, numbers that differ by less than 1 part in 10^12 count as equal there.
- An open case never expires. It stays on the list of open cases until it's confirmed or withdrawn.
- A confirmation can't be undone, because that would shrink a count.
- Codes are folded to upper case and parts to lower case (ASCII only), and are then kept and printed
  so. Each is one word, with no comma, `=` or `#`. A new one can't have an invisible character, such as
  a zero-width space or joiner. A truck's name is any printable text, and is compared exactly.
- Parts' names are compared by Unicode's default rules for case, so ß is the same as ss, and Turkish ı
  isn't the same as I. Accents count.
- Renaming a part to another spelling of its present name is a bad command line, and two spellings of
  one name make a bad description, unless they're those of two parts in an older shop.
- In such a shop, a spelling that's neither part's own finds the one that still has the name, and is
  refused if both or neither do. A description's line under it is taken for one of them, and adds
  nothing. Once either is renamed, it can't take that name back, since the other has had it.
- A description's lines end in LF, CR LF or CR. A comment begins at a word that starts with `#`.
- The order of a case's codes doesn't matter, and a code that's entered twice counts once.
- A code that no part is known to raise is accepted with a note, even if that leaves no candidates. A
  retired part isn't known to raise any.
- Any described part that isn't retired can be confirmed, alone or with another, whether or not the
  ranking listed it. A confirmation can be repeated with just the same parts, in either order, even
  after one is retired. One that adds or drops a part is refused.
- Naming one part twice, in any spelling, or naming three, is a bad command line.
- A two-part repair goes by the codes that each part is known to raise when it's confirmed.
- Retiring is final. The other parts' probabilities are then just what they'd be had that part never
  been described. Describing its line again adds nothing, and it still counts in `describe`'s total.
- A retired part can be renamed, and stays retired.
- A case that was open before a rename shows the new name, in `cases` and when its truck is entered
  again. The rename doesn't put it out of date. `history` and `explain` show the names of the time.
- A confirmation or a retirement that's already recorded can be repeated under any name that the part
  has had, and prints its present one. A repair that names one part by both its old and its new name
  is refused for the old one, with exit 1.
- A part's line counts as already described under any name that the part has had, so a description
  that hasn't been corrected adds nothing. Any other line under one of those names is refused.
- Causes whose probabilities are equal to the last digit are listed in the order in which their parts
  were described. Parts with the same counts can differ in that digit if their codes are in another
  order, and rule 9 keeps the arithmetic from changing.
- A later description can add parts. If it changes a line that was already described, all of it is
  refused. A part can't be removed, and gains a code only from a one-part repair.
- A starting count is at most 10^15, so that counts stay exact in the arithmetic.
- A truck that has an open case gets another if its codes are different. With the same codes, it gets
  the recorded ranking and pairs, and a note if today's would differ by even one bit, or if the pairs
  would appear or vanish. The note on unknown codes comes after that, and goes by today's tables.
- A case that an earlier version opened has no pairs, and its audit asks for none. If it's entered
  again when today's tables would list pairs, it gets the out-of-date note.
- Only `describe` creates a shop's folder, and it won't start a shop where there are archives until
  the loss of its log has been accepted.
- A damaged or missing archive stops `history`, `explain` and `audit`, but not the daily commands.
  They need the newest one only if a command stopped after writing it and before saving last-reported.
- A log that's damaged counts as having lost events. So does one that's missing or empty, if the shop
  has archives, and one with another history in it, however long. A damaged last-reported also stops
  every command until `accept-loss`.
- A bad byte that's in no event costs none, as between two events or in the record that names an
  intact archive. If both log files have events, `accept-loss` goes by the one that gets further.
- If bytes were taken out of the middle of the log, it may not show where. `accept-loss` then keeps
  nothing, rather than an event that may follow a lost one.
- `accept-loss` takes nothing from a shop that has no loss, and isn't listed in `history`.
- An event has been reported once the command that records it, or a repeat of that, has succeeded.
  Commands that only read protect nothing, even if they show an event that a killed command left.
