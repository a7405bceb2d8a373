# Reviews

## 2027-01-07, after the ticket on renaming

### Bugs, worst first

**1. One bad byte in the log's last event makes `accept-loss` give up the whole shop.**

    diagnoser describe examples/parts.txt
    diagnoser open --truck FIRST P0401
    diagnoser confirm 1 egr-valve
    diagnoser open --truck NEXT P0299
    diagnoser withdraw 2
    printf X | dd of=data/log.1 bs=1 seek=580 conv=notrunc    # inside the last event
    diagnoser accept-loss

- Right: the shop goes on with its first four events. README.md says that `accept-loss` "keeps all
  that can be read from the log", and they can be: after `truncate -s 580 data/log.1` in place of the
  `dd`, it prints "the shop goes on with 4 parts, and its next case is number 3".
- Seen: "nothing is left of the log, so begin with describe". No part, count or case is left in use.
  A shop of 121 events and two intact archives went the same way, for one bit in its last event.
  README.md warns of this for a log that's "too damaged to read", but here one event is. The files
  are kept in damaged-TIME, though no command or documented step gets the counts back from them.

**2. Two parts can have the same name, if it has an accent.** Unicode writes ü either as U+00FC, or as
u and U+0308, and text that's pasted from a file name or a PDF may have the second.

    printf 'k\303\274hler 5 P1=4\npump 5 P1=4\n' > parts
    diagnoser describe parts
    diagnoser rename pump "$(printf 'ku\314\210hler')"
    diagnoser open --truck T P1

- Right: the rename is refused. No two parts ever have the same name (rule 14), and these are the same
  text. An invisible character is already refused for that reason.
- Seen: "pump is now kühler", and the ranking lists `kühler 50.0%` twice. `confirm 1 kühler` counts
  for whichever part the keyboard happens to spell.
- `describe` does it too. Describe `kühler 5 P1=4` and `pump 8 P1=6`, and then the same lines with the
  other ü. That should add nothing. It adds a second kühler, and pump falls from 59.5% to 42.4%.

**3. `history` says that parts were described which weren't, even under a name that they've lost.**
Describe examples/parts.txt, `retire boost-hose` and `rename egr-valve egr-b`. Add the line
`horn 1 B1` to that file, and describe it again, which prints "added 1 part".

- Right: `described horn`, or at least egr-b for the renamed part. README.md and NOTES.md say that
  `history` shows the names of the time.
- Seen: `described egr-valve turbo-actuator boost-hose fuel-pump horn`. An auditor reads that a new
  egr-valve was added and boost-hose came back. The counts are right.

### Likely, but not seen with a second account
**A second technician can be locked out after the first archive.** README.md says that whoever records
needs the two log files and the right to write in the folder. With all of those open to everyone and a
umask of 022, the first archive still made history/ with mode 755. On the simulated disk, an account
that can't write in history/ can't record once an archive is due. Nobody could change accounts on the
machine used for this review.

### Gaps for the owner to decide
Each was tried, and the first four are in README.md or NOTES.md.
- **Only ASCII letters are folded.** `KÜHLER` becomes `kÜhler`, which is another part than `kühler`,
  and `rename kühler KÜHLER` succeeds where `rename pump PUMP` exits with 2.
- **One damaged archive stops the auditor for good,** unless there's a backup. `history`, `audit` and
  `explain` exit with 3, even `explain` of a case in an earlier, intact archive. `accept-loss` says
  that the shop goes on, and changes none of that.
- **A shop isn't rebuilt from its archives,** so a lost log costs all that it has learned.
- **While last-reported is missing, an older log is taken without a word.** A confirmed case was open
  again, and `audit` passed.
- **The previous version calls a healthy shop damaged,** once it has a rename, and points to
  `accept-loss`, which then sets the whole log aside. README.md doesn't warn against going back.
- **history/ can't be a link to another disk.** The daily commands work until an archive is due, and
  then recording fails with exit 3.

README.md's first example also leaves out the four lines on two failed parts (12.7%) that it prints.

### What was tried, and held
- 53 random shops of 300 to 600 commands, 8 of them with archives, against a separate model in exact
  fractions: rankings, pairs, ties, counts up to 10^15, renames, retirements, repeats, exit codes,
  `tables`, `explain` and `audit`.
- Each log file and last-reported removed, zeroed, cut short and changed by a bit, at over 1,000 places.
  None gave a wrong answer, and no refusal changed a file.
- Four technicians at once, with 1,440 commands killed at random and run again. Each counted once.
- One shop carried through three earlier versions and this one, with checkpoints. Every `explain`
  began with what `open` had printed.
- A linked folder, other people's files named log.0 and log.1, closed and full output, reports piped
  into `describe`, and odd names and case numbers.
- 200,000 parts took under 3 s a command. With 2,000 open cases of 500 candidates, the daily commands
  took 0.2 s, and `audit` 3 s.

## 2027-01-07, a second review of the same program

This looked where the review above didn't. That one's three bugs are still open. Neither of the two
below loses data or gives a wrong count.

### Bugs, worst first

**4. Confirming two parts can make that pair less likely for the next truck, or remove its warning.**

    printf 'sensor 12 P0101=11 P0299=1\nhose 20 P0299=17\n' > parts
    diagnoser describe parts
    diagnoser open --truck A P0101 P0299    # sensor and hose: 38.5%
    diagnoser confirm 1 sensor hose
    diagnoser open --truck B P0101 P0299

- Right: at least 38.5%. README.md says, of pairs, "A two-part repair never makes its parts less
  likely together", and SPEC.md that the next truck with the same symptoms is ranked better.
- Seen: `sensor and hose: 32.1%`. It fell with each of seven such repairs in a row, to 19.4%, while
  sensor alone rose from 90.8% to 97.0%. Every one of those trucks had both parts at fault.
- With `sensor 3 P0101=3 P0299=0` and `hose 3 P0299=3 P0101`, truck A gets "two parts may have failed:
  11.7%", and truck B gets no such line.
- The numbers do follow the formulas of the ticket on two failed parts. That ticket and rule 7 promise
  only that the two parts' probabilities in the single ranking don't add up to less, which holds. So
  the owner has to say whether the learning or README.md's sentence is wrong.

**5. Commands that only read can keep a repair from being recorded, for as long as they go on.**

    for i in $(seq 500); do echo "part-$i 9 P1=4"; done > parts
    diagnoser describe parts
    for i in $(seq 300); do diagnoser open --truck T$i P1; done > /dev/null
    for j in $(seq 8); do    # in bash, on 4 cores
      (end=$((SECONDS + 150)); while ((SECONDS < end)); do diagnoser cases; done > /dev/null) &
    done
    sleep 1; time diagnoser confirm 1 part-1

- Right: it waits for the reads that are under way, which take about 0.02 s each. README.md says that
  several people can run commands at once, and that they act as if they took turns.
- Seen: 149 s, until the readers stopped. Meanwhile it printed "waiting for the lock on data/: end the
  run that has it", though no one run had it for long.
- An auditor's script that runs `explain` on 16 cases at a time held up a `confirm` for 47 s. It takes
  a load like that: with 8 `explain`s at a time the wait was 0.2 s, and with 4 loops of `cases`, 2 s.

More on bug 1: a bad byte in the first 64 of the log file that's in use, which hold no event, also
makes `accept-loss` give up the whole shop.

### Gaps for the owner to decide
- **Any stray word on a description's line becomes a code, for good and without a note.** In
  `pump 5 P1=4 // old one`, `//`, `OLD` and `ONE` are codes, and each halves the pump's weight. It gets
  11.1% beside `valve 5 P1=4`, and the corrected line is refused. `P1 4`, `P1:4` and `SPN 3251` are
  taken as codes too, and a form feed in place of a line end joins two parts into one.
- **`explain` doesn't show whether a code was listed or learned,** though its factor depends on that.
  Two rows that both said "lit in 1, unlit in 5" had the factors 0.257500 and 0.133750.
- **`explain` can print a factor as 0.000000.** It did for the prior of a pair at 98.8%, of two new
  parts in a shop with 400,000 failures in all. The counts beside it are right.
- **A file named history in the shop's folder stops all recording once an archive is due,** and not
  before. `diagnoser --data . history > history` makes one. The message does name the file.
- **Only the log is private.** With a umask of 022, the archives and last-reported have mode 644, and
  they hold events too.

### What was tried, and held
- About 6,300 runs of the built program, with a kill, an I/O error or a full disk injected at each of
  its file system calls in turn. They covered the first `describe`, a rename, an archive, a checkpoint,
  a missing spare log file, and `accept-loss` on whole, cut and damaged logs. Each change was whole or
  absent, no failure was taken for a loss, and running the command again finished it.
- `accept-loss` on about 1,100 copies of a shop with one or both log files damaged. It deleted no
  event's bytes, and damage to the spare file alone cost nothing.
- Folder names with spaces, quotes, a line end or bytes that aren't UTF-8, a shop inside another, and
  closed standard input and error.
- Descriptions from a pipe or a link, in Latin-1 or UTF-16, and with names that begin with a dash.
- 3,000,000 parts, with a log of 690 MB, took under 10 s a command and passed the audit. Running out
  of memory on that shop wasn't taken for damage, even by `accept-loss`.

Not tried: a second account, a real power cut, and a network disk.
