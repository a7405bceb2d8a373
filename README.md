# Fleet Fault Diagnoser

This command helps a truck shop to find which failed part best explains the fault codes that are lit
together. It ranks the likely parts, and learns from each confirmed repair. The shop's whole history is
kept in a folder and survives crashes, and an auditor can replay it.

## Daily work

Build the program, and put it on your path:

    $ stet build
    $ cp tmp/main tmp/diagnoser && PATH="$PWD/tmp:$PATH"

### Describe your parts

A description is a text file with a line for each part, like these from examples/parts.txt:

    egr-valve       18  P0401=14 P0404=9
    turbo-actuator   8  P0299=7 P0401=4
    boost-hose      12  P0299=11 P0101
    fuel-pump        5  P0087=5

A line gives the part's name, how often it has failed, and the codes that it can raise. `P0401=14`
says that the code was lit in 14 of those failures. If nobody knows, write `ABS=?`, or just the code if
it has both an ASCII letter and a digit. A stray word is refused, though a slip like `P1:4` still
passes for a code. A word that starts with `#` begins a comment.

    $ diagnoser describe examples/parts.txt
    journal: log wasn't in data, so a new empty one was created there
    added 4 parts, for a total of 4

That starts a shop in the folder ./data. To use another, give every command `--data FOLDER`. A later
description can add parts.

### Diagnose a truck

When a truck arrives, open a case with its active codes. Each likely part is listed with its
probability, both rounded and in full. If two parts may well have failed together, the likeliest pairs
follow.

    $ diagnoser open --truck T14 P0299 P0401
    case 1: truck T14, codes P0299 P0401
    1.  turbo-actuator  96.6%  0.9662561867602314
    2.  egr-valve        1.9%  0.018950214988113334
    3.  boost-hose       1.5%  0.014793598251655332
    two parts may have failed: 12.7%
      egr-valve and turbo-actuator: 5.9%
      egr-valve and boost-hose: 3.9%
      turbo-actuator and boost-hose: 2.8%

After the repair, confirm the part that was really at fault. The next truck with these codes will get
11.0% for egr-valve.

    $ diagnoser confirm 1 egr-valve
    case 1 is confirmed as egr-valve

These are the other commands:

| Command | What it does |
|-|-|
| `confirm CASE PART PART` | It records one repair of two parts, whether or not that pair was listed. |
| `withdraw CASE` | It ends a case without learning from it. |
| `cases` | It lists the cases that are still open. |
| `tables` | It prints each part's counts, for the codes that it's known to raise. |
| `rename OLD NEW` | It changes only a part's name. |
| `retire PART` | It leaves a part out of all later rankings, for good. |
| `history` | It lists every event, with its time and the names of that time. |
| `explain CASE` | It shows the counts behind a ranking, and the names, as they were then. |
| `audit` | It replays the whole history, and compares the result bit for bit. |

If you don't know whether a command got through, run it again. A repeat records nothing, except that
`open` starts a new case once the earlier one has ended. Until then it prints the recorded ranking and
pairs, with a note if today's tables would give others.

The exit code is 1 if a request is refused, 2 for a bad command line or description, 3 if the data
can't be read or written, 4 if the work was done but its report couldn't be printed, and 5 if a
replay doesn't match.

### Correct a mistake

If a part's name is wrong, rename the part, and correct your description. A new repair or retirement
has to use the new name, and a rename can be repeated only until that part is renamed again. A part can
take back a name that it had, but no other part can ever have it. Names that differ only in case, or
in how an accent is encoded, are one name. An older shop that already has two such parts keeps both, so
copy their names from `tables`.

The rest of a line can't be changed, since counts never shrink. If a count or a code is wrong, retire
the part, and describe the right line under a new name.

## Looking after the data

- Back up the whole folder while no command is running.
- Several people can run commands at once, but readers that never pause can keep a write waiting.
- At first, only the account that created the shop may use its files log.0 and log.1. Whoever records
  also needs the right to write in the folder.
- Older events move to archives in history/. That has to be a real folder, and not a file or a link,
  or recording stops once an archive is due.
- history/, its archives and the file last-reported follow the umask. So others may be able to read
  them, and a second account may be unable to write in history/.
- Don't go back to an earlier version of the program, which may call a healthy log damaged.

### If the log has lost events: accept-loss

The file last-reported says how far the log had got. If the log lacks an event that was reported as
recorded, every command says so, changes nothing and exits with 3. Put back the newest log.0 and log.1,
if you have them.

If there's no better copy, run `diagnoser accept-loss`. The shop goes on with every event before the
first damaged one, and none from there on. So the lost repairs are uncounted, and the lost cases'
numbers go to other trucks. Nothing is deleted: the archives stay, and a damaged log's files are kept
in a folder named damaged-TIME.

The log begins with the first description or, once it has grown, with a checkpoint that sums up all
earlier events. **If that is itself damaged or gone, the shop begins again with no parts or cases.** It
isn't rebuilt from its archives.

Putting back a whole folder can't be noticed, since its last-reported comes back too. Nor can a loss
while that file is missing. A shop from an earlier version gets it with its next event.

## How it ranks

The ranking assumes that one part has failed, and that its codes are independent given that part. The
candidates are the parts that aren't retired, and are known to raise one of the codes. Each part has a
row of cells: its failures and, for each code, in how many of them it was lit and unlit. A confirmed
repair touches the failures and one cell of each code. NOTES.md has the formulas, and the finer rules.

The three likeliest pairs are shown if all pairs together reach 10%, and don't change the ranking of
single parts. In a two-part repair, both parts count a code that both raise, which can make one of them
enough to explain the codes. So that pair's own probability can fall for the next truck, even until no
pairs are shown.

## What's proved, and what's only tested

These rules are proved:
- **Counts** are whole numbers, and no event makes one smaller. A confirmed repair adds exactly one to
  each cell that it touches, and changes no other. No other event changes a described part's counts. A
  two-part repair counts for both parts or for neither, and teaches neither a new code. That a one-part
  repair teaches only that truck's codes is only tested.
- **A description** adds just its new parts, with the counts that it gives. A well-formed one is refused
  only if it changes an earlier part's line.
- **A case** changes only by being confirmed or withdrawn, and then never again. An open one can always
  be withdrawn, or confirmed under the present names of any one or two parts that aren't retired.
- **Retiring** is final, and changes no count and no case.
- **A name** never belongs to two parts or passes from one to another, and no command gives a part
  another's name in any spelling, going by `unicode.name_key`. A rename changes no count, case or
  probability. Finding a part by another spelling and printing the right name are only tested, so these
  rules are for names as the shop spells them.
- **A ranking** lists each candidate exactly once and nothing else, in non-increasing order of
  probability. Each probability is its own part's share of the candidates' weights, and if there are
  any, they add up to 1, to within about 5e-15 for each. Both parts of a listed pair are candidates. The
  weights themselves, and which pairs are listed, their order and their probabilities, are only tested.
- **`open`** records just the ranking and pairs that the tables give, and reports those on record. It
  finds them out of date just when today's would differ, even by one bit. Printing the note is only
  tested.
- **The log** gets each event once, unless it's a repeat or is refused, and replaying what a command
  logged gives the very tables and cases that it left. Undamaged records read back as they were written,
  and older events are moved out only once they've been saved in an archive.
- **An audit's check** accepts every event that was recorded. It rejects a ranking or pairs that differ
  by one bit, and missing pairs, unless an earlier version opened the case. `audit` passes only if its
  replay ends with the tables and cases in use. That it checks every event is only tested.
- **last-reported,** if it's there, is checked before an event is logged. It's updated afterwards,
  before the command succeeds. Only that order is proved. Writing it, reading it back and noticing a
  loss are only tested.

The proofs stop at the log library and the disk. They don't show that a write succeeds, that a restart
gets back all that was logged, or that checkpoints and archives are put in place and found again. If a
write is reported as failed, its event may still be in the log. Nothing is proved about what
`accept-loss` keeps. The proofs are about one version of the program, and commands that don't panic or
run out of memory. They assume that a Map's behavior depends only on its entries and their order.

As it runs, the program checks that each probability is from 0 to 1, each weight is in the range that
the proof of their sum needs, a pair's two parts differ, each archive matches its checksum, and a
checkpoint has a description for just the parts in its tables. `audit` works out every ranking and its
pairs again, and `explain` does so for its own case.

These are only tested:
- The probabilities, the pairs and the factors in `explain` follow the formulas, and ties are in the
  order of the description. With a part retired, the others get what they'd have without it.
- A repair makes its part likelier for the same codes. After a two-part repair, the two parts'
  probabilities in the single ranking never add up to less, apart from rounding.
- Apart from the names, a shop prints the same whatever its parts are renamed to, and however their
  names are spelled.
- A restart gives identical probabilities and counts, and the whole history in order. A kill, a power
  cut or a failing disk leaves a change whole or absent, and loses none that was reported or shown.
  Commands that run at once act as if they took turns.
- Damage to the log or an archive is reported. A shop is refused, and left unchanged, just when its log
  lacks a reported event, and never because of a crash or a failed write.
- Wherever the log has a bad byte or is cut short, `accept-loss` keeps just the events before the first
  damaged one, even if it's interrupted and run again, and `audit` then passes. It reads the log
  library's files itself, so these tests also check that their layout hasn't changed.
- The shops in test/kept, which earlier versions wrote, still open, pass their audits and print the
  reports that are kept with them. Generated shops' rankings have the bits that the first version gave.
- Descriptions and command lines become the right events, and reports are worded as they should be.

## Speed

With 500 parts and 10,000 cases (22 MB), the daily commands took 0.02 s, `history` and `explain`
0.1 s, and `audit` 3.5 s. With 500 candidates that each raise 200 active codes, `open` took 0.2 s. Its
time grows with the square of the candidates, and was 5 s for 20,000.

## The code

| Where | What |
|-|-|
| src/main.stet | The command line, and the steps of each command |
| src/name_check.stet | Whether two names that were typed together are one name |
| src/command | What people may type, reading descriptions, and wording reports |
| src/network | The count tables, the ranking and the pairs |
| src/engine | Cases, the events that change a shop, renames, spellings and the audit |
| src/storage | The log, its checkpoints and archives, last-reported, and accepting a loss |
| src/tests | Tests of whole commands, by subject. A module's own tests are beside it |
| test | Scripts that try the built program, and the shops that earlier versions wrote |

`stet prove --thorough` checks the proofs, and `stet test --thorough --scripts` runs every test.
