# Fleet Fault Diagnoser

Ranks the parts most likely to explain a truck's fault codes, and learns from each confirmed repair.
The whole history is kept in a folder, survives crashes, and can be replayed by an auditor.

## Running it

Build it with `stet build`, which writes tmp/main. Then:

    cp tmp/main tmp/diagnoser && PATH="$PWD/tmp:$PATH"
    diagnoser describe examples/parts.txt    # that file shows the format
    diagnoser open --truck T14 P0299 P0401

which prints each probability rounded, and in full:

    case 1: truck T14, codes P0299 P0401
    1.  turbo-actuator  96.6%  0.9662561867602314
    2.  egr-valve        1.9%  0.018950214988113334
    3.  boost-hose       1.5%  0.014793598251655332

Carry on with:

    diagnoser confirm 1 egr-valve            # the part that was really at fault
    diagnoser open --truck T22 P0299 P0401   # egr-valve is now at 11.0%
    diagnoser cases                          # the cases that are still open
    diagnoser withdraw 2
    diagnoser retire boost-hose              # leaves it out of all later rankings
    diagnoser rename egr-valve egr-valve-b   # changes only its name
    diagnoser tables                         # the counts
    diagnoser history                        # every event, with its time
    diagnoser explain 2                      # the counts behind that ranking, as they were then
    diagnoser audit                          # replays everything, and compares it bit for bit

If two parts may well have failed together, `open` says so after the ranking. On a new shop, the
codes P0299 P0401 P0404 U0100 give:

    two parts may have failed: 79.8%
      egr-valve and turbo-actuator: 47.8%
      egr-valve and boost-hose: 31.7%
      turbo-actuator and boost-hose: 0.2%

Whether or not it does, `diagnoser confirm CASE PART PART` records one repair of two parts.

If a part's name was mistyped or has changed, use `diagnoser rename OLD NEW`, and correct that name
in your description. The part keeps its counts, its codes and its place, and a new repair or
retirement has to use the new name. A part can take back a name that it had, but no other part can
ever have it. `history` and `explain` show the names of the time.

Part names that differ only in case, or in how an accent is encoded, are one name in every command. An
older shop that already has two such parts keeps both. Each is found by its own spelling, which you can
copy from `tables`, and can be renamed.

In a description, a code with no `=` has to have both an ASCII letter and a digit, so that a stray word
isn't taken for one. A slip like `P1:4` still passes. Any code can be written with an unknown count, as
in `ABS=?` or `559=?`, and an older shop's line that's rewritten so counts as already described.

The rest of a description can't be changed, since counts never shrink. If a count or a code was
mistyped, retire that part, and describe the right line under a new name. Retiring is final.

The data is in ./data, or in `--data FOLDER`. Back up the whole folder while no command is running.
Several people can run commands at once, though at first only the account that created the shop may
use its files log.0 and log.1. Whoever records also needs the right to write in the folder.

If you don't know whether a command got through, run it again. A repeat records nothing, except that
`open` starts a new case once the earlier one has ended. Until then it prints the case's recorded
ranking and pairs, with a note if today's tables would give others. A rename is a repeat only until
that part is renamed again.

The exit code is 1 if a request is refused, 2 for a bad command line or description, 3 if the data
can't be read or written, 4 if the work was done but its report couldn't be printed, and 5 if a
replay doesn't match.

### If the log has lost events

The file last-reported says how far the log had got. If the log lacks an event that was reported as
recorded, as after a partial copy or when an older log is put back, every command says so, changes
nothing and exits with 3. Put back the newest log.0 and log.1, if you have them.

If there's no better copy, run `diagnoser accept-loss`. Whether the log has a bad byte or was cut
short, the shop goes on with every event before the first damaged one, and none from there on. So the
lost repairs are uncounted, and the lost cases' numbers go to other trucks. Nothing is deleted: the
archives stay in history/, and a damaged log's files are kept in a folder named damaged-TIME.

The log begins with the first description, or once it has grown, with a checkpoint, which sums up all
earlier events. **If that is itself damaged or gone, the shop begins again with no parts or cases.** It
isn't rebuilt from its archives.

Putting back a whole folder can't be noticed, since its last-reported comes back too. Nor can a loss
while that file is missing. A shop from an earlier version gets it with its next event.

## How it ranks

One part is assumed to have failed, and its codes to be independent given that part. Each part has a
row of cells: its failures, and for each code, in how many of them it was lit and unlit. A confirmed
repair touches that part's failures, the lit cell of each active code, and the unlit cell of every
other code. `tables` leaves out the codes that a part has never been known to raise.

A part's prior is in proportion to its failures plus 1. It raises a code at the rate
(lit + 1) / (lit + unlit + 2), without the 1 if the shop didn't list that code. Any code also has a 1%
chance of being lit for an unrelated reason.

### Two failed parts

Every two candidates make a pair, whose weight is the product of:
- the two priors, divided by 5 times the sum of the priors of all parts that aren't retired
- for each code, 1 − 0.99q if it's active, and q if it isn't. q is (1 − one part's rate) × (1 − the
  other's), with a rate of 0 where a part isn't known to raise the code.

A pair's probability is its share of the weights of all pairs and all single candidates. If the pairs
add up to 10% or more, `open` prints their total and the three likeliest. They don't change the
ranking of single parts.

A two-part repair touches both parts' failures. For each part, it touches the lit cell of each active
code that the part is already known to raise, and the unlit cell of every other code.

Nobody can tell which part lit a code that both raise, so both count it. That can make one part enough
to explain the codes, so the pair's own probability can fall for the next truck, even below the 10% at
which pairs are shown. With `sensor 12 P0101=11 P0299=1` and `hose 20 P0299=17`, confirming both for
P0101 P0299 takes that pair from 38.5% to 32.1%.

## What's proved, and what's tested

Proved, of the tables and cases:
- Counts are whole numbers, and no event makes one smaller.
- A confirmed repair adds exactly one to each cell that it touches, and changes no other. No other
  event changes a count of a part that's already described.
- A two-part repair is counted for both parts or for neither, and teaches neither a new code.
- A description adds just its new parts, each with the counts that it was given. A well-formed one is
  refused only if it changes an earlier part's line, under any name that the part has had.
- A case changes only by being confirmed or withdrawn, and then never changes again. An open case can
  always be withdrawn, or confirmed with any one or two described parts that aren't retired, and with
  no other.
- A part is retired only by its own event, and stays retired. Retiring changes no count and no case.
- No two parts ever have the same name, byte for byte, and a name that one part has had never passes
  to another. Nor does any command give a part such a name in another spelling, going by the library's
  `unicode.name_key`. Finding a part by another spelling is only tested, so the rules in this list are
  for names as the shop spells them.
- Any part can be renamed, unless another part has or had the new name. A rename changes no other
  name, and no count or case. The next truck gets the very same probabilities and pairs, in the same
  order. That each report then prints the right name is only tested.
- A new repair or retirement is refused under a name that the part no longer has.

Proved, of a ranking:
- It lists each candidate exactly once and nothing else, in non-increasing order of probability. A
  candidate is a part that isn't retired, and is known to raise one of the codes. That a one-part
  repair teaches a part only that truck's codes is only tested.
- Each probability is its own part's weight, as a share of all the candidates' weights. That a weight
  is the one that "How it ranks" describes is only tested.
- If there are any candidates, their probabilities add up to 1, to within about 5e-15 for each.
- Both parts of each listed pair are candidates, so neither is retired. Which pairs are listed, their
  order and their probabilities are only tested.

Proved, of the history:
- Recording an event puts it in the log once, unless it only repeats what's been done. An event that's
  refused isn't logged.
- An undamaged log record, checkpoint or archive reads back just as it was written, to the last bit.
- Replaying what a command logged gives the very tables and cases that the command left. So nothing is
  logged that a restart couldn't apply.
- A case's recorded ranking and pairs are exactly what the tables of that time give, and `open`
  reports the ones that are on record.
- `open` finds a case out of date just when today's tables would give another ranking or other pairs,
  even by one bit. That it then prints the note is only tested.
- An audit's check accepts every event that was recorded, and reaches the same tables and cases. It
  rejects a ranking or pairs that differ by one bit, and pairs that are missing, unless an earlier
  version opened the case. That `audit` puts every event through this check is only tested.
- `audit` passes only if its replay ends with the tables and cases that are in use.
- When older events are moved out of the log, exactly those have first been saved in an archive.
- A command that records checks the log against last-reported first, if it finds that file. It updates
  the file once its event is in the log, and before it succeeds. Only that order is proved. Writing
  the file, reading it back and noticing a loss are only tested.

Those proofs stop at the log library and the disk. They don't show that a write succeeds, that a
restart gets back all that was logged, or that checkpoints and archives are put in place and found
again. If a write is reported as failed, its event may still be in the log. Nothing is proved about
what `accept-loss` keeps. The proofs are about one version of the program, and about commands that
don't panic or run out of memory. They assume that a Map behaves the same whenever it has the same
entries in the same order.

Checked at run time: each probability is from 0 to 1, each weight is in the range that the proof of
their sum needs, a pair's two parts differ, each archive matches its checksum, and a checkpoint has a
description for just the parts in its tables. `audit` works out every ranking and its pairs again and
compares their bits, and `explain` does so for its own case.

Only tested:
- The probabilities follow Bayes' rule, a repair makes its part likelier for the same codes, and
  equal probabilities are in the order of the description. With a part retired, the others get just
  the probabilities that they'd have without it.
- Pairs follow "Two failed parts", and so do the factors that `explain` shows. Equal pairs are in the
  order of the description.
- After a two-part repair, its parts' probabilities in the single ranking never add up to less for the
  same codes, apart from rounding. The pair's own probability can fall.
- Apart from the names, a shop with renamed parts prints what it would without the renames, and a shop
  does the same however its names are spelled.
- A restart on the saved files gives identical probabilities and counts, and the whole history in
  order. Damage to the log or an archive is reported.
- A shop is refused, and left unchanged, just when its log lacks a reported event, and never because
  of a crash or a failed write.
- Wherever the log has a bad byte or is cut short, `accept-loss` keeps just the events before the first
  damaged one, even if it's interrupted and run again, and `audit` then passes. It reads the log
  library's files itself for that, so these tests also check that their layout hasn't changed.
- A kill, a power cut or a failing disk leaves a change whole or absent, and loses none that was
  reported or shown. Commands that run at once act as if they took turns.
- A shop that the first version wrote, which is kept in test/kept, still opens, passes its audit and
  prints the same reports, and so do one with retired parts, one with pairs and one with renames.
  One whose parts' names differ only in spelling keeps them all.
  Generated shops' rankings have the bits that the first version gave.
- `history` shows a description as just the parts that it added, in order.
- Reading descriptions and command lines, turning them into events, and the wording of what's printed.

With 500 parts and 10,000 cases (22 MB), the daily commands took 0.02 s, `history` and `explain`
0.1 s, and `audit` 3.5 s. With 500 candidates that each raise 200 active codes, `open` took 0.2 s. Its
time grows with the square of the candidates, and was 5 s for 20,000.

## The code

| Where | What |
|-|-|
| src/network | The count tables, the ranking and the pairs |
| src/engine | Cases, the parts' names and their spellings, the events that change them, and the audit |
| src/storage | The write-ahead log, its checkpoints, the archives of older history, the mark in last-reported, and salvaging a damaged log |
| src/command, src/main.stet | Reading descriptions, wording reports, and the command line |
