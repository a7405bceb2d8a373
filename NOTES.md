# Notes

## Open questions about the spec
None.

## Rules that must always hold
1. A learned count is a whole number, and never shrinks, unless the shop accepts a loss.
2. A confirmed repair adds exactly one to each cell that it touches, and changes no other cell. A
   two-part repair counts for both parts or for neither, and never teaches a part a new code.
3. A ranking lists each candidate cause exactly once, and never a likelier cause below a less likely
   one. Each probability is its own part's, and together they add up to 1, apart from rounding.
4. Replaying the history after a restart gives the very same probabilities, bit for bit, for every
   ranking and every reported pair. A shop that any earlier version wrote still opens, and passes
   its audit.
5. A case ends only by being confirmed or withdrawn, and only once, so no repair is counted twice.
6. Whatever was reported as recorded survives a crash, and a crash never records half of a change.
7. After a repair is confirmed, the next truck with the same codes never finds that part less
   likely, apart from rounding in the last digit, unless the part is retired meanwhile. After a
   two-part repair, that holds for the sum of the two parts' probabilities, though one may fall.
8. A retired part is in no later ranking or pair. Retiring changes no count and no earlier ranking.
9. A rename changes only a name. The next truck gets the same probabilities, to the last digit and in
   the same order, as it would have without it.
10. No two parts ever have the same name, byte for byte. No command gives a part, new or renamed, a
    name that another has or had, however it's spelled.
11. While the rest of the folder is intact, no command runs on a log that lacks a reported event, or
    changes anything, until the loss is accepted. No crash or failed write causes that refusal.
12. `accept-loss` never keeps an event that's damaged, or one that follows a lost one.

## Other rules that a user would notice

### Descriptions
- Lines end in LF, CR LF or CR. A starting count is at most 10^15, so that the arithmetic is exact.
- A line that was already described adds nothing, under any name that its part has had, and even if
  the part is retired or an older shop's code now needs `=?`. Any other line under one of those names
  gets the whole description refused. `describe`'s total includes retired parts, and `history` lists
  only the parts that were added. A part can't be removed.

### Names
- Codes are kept in upper case and parts in lower case (ASCII only). Each is one word, with no comma,
  `=` or `#`, and a new one can't have an invisible character. A truck's name is any printable text,
  and is compared exactly.
- Parts' names are compared by Unicode's default rules for case, so ß is ss, Turkish ı isn't I, and
  accents count. One name twice, in any spelling, is bad input (exit 2) in a description, a two-part
  repair or a rename, unless the spellings are those of two parts in an older shop.
- In such a shop, a spelling that's neither part's own finds the one that still has the name, and is
  refused if both or neither do. A description's line under it is taken for one of them. Once either
  is renamed, it can't take that name back.
- A new repair, retirement or rename is refused under a former name, with exit 1 even if the part's
  present name is given too. A recorded confirmation or retirement can be repeated under any name that
  the part has had, and a confirmation with just the same parts, in either order, even after one is
  retired. Repeats and open cases print the present name. A retired part can be renamed.

### Cases
- The order of a case's codes doesn't matter, and a code that's entered twice counts once. A truck
  that has an open case gets another if its codes are different. An open case never expires.
- A code that no part is known to raise is accepted with a note, even if that leaves no candidates.
  That note comes last, and goes by today's tables. A retired part isn't known to raise any code.
- A part can be confirmed whether or not the ranking listed it, but not three parts at once (exit 2).
- A part is known to raise the codes that it was described with, and any that were lit in one of its
  one-part repairs. A two-part repair counts any other code as unlit, going by what's known when it's
  confirmed.
- A case that an earlier version opened has no pairs, so it's out of date if today's tables list any.

### Probabilities
- A part's prior is in proportion to its failures plus 1. It raises a code at the rate
  (lit + 1) / (lit + unlit + 2), without the 1 if the shop didn't list that code. Any code also has a
  1% chance of being lit for an unrelated reason. A lone candidate gets 100%.
- Every two candidates make a pair. Its weight is the product of the two priors, divided by 5 times the
  sum of the priors of all parts that aren't retired, and of a factor for each code: 1 − 0.99q if it's
  active, and q if it isn't. q is (1 − one part's rate) × (1 − the other's), with a rate of 0 for a
  code that a part isn't known to raise. A pair's probability is its share of the weights of all pairs
  and all single candidates.
- Two parts, equal causes and equal pairs (by first part, then second) are in the order of description.
  Causes are equal only to the last digit, which can depend on the order of a part's codes. For pairs,
  and for whether they reach 10%, numbers that differ by less than 1 part in 10^12 count as equal.

### Losses
- An event has been reported once the command that records it, or a repeat of that, has succeeded.
  Commands that only read protect nothing, even if they show an event that a killed command left.
- A log has lost events if it's damaged, if it holds another history, however long, or if it's missing
  or empty in a shop with archives. A damaged last-reported also stops every command until
  `accept-loss`. Only `describe` creates a shop's folder, and such a loss stops it too.
- A damaged or missing archive stops `history`, `explain` and `audit`, but not the daily commands.
  They need the newest one only if a command stopped after writing it and before saving last-reported.
- A bad byte that's in no event costs none, as between two events or in the record that names an
  intact archive. If both log files have events, `accept-loss` goes by the one that gets further. If
  bytes were taken out of the middle and it doesn't show where, it keeps nothing.
- `accept-loss` takes nothing from a shop that has no loss, and isn't listed in `history`.
