// These tests run the real main on a simulated machine.
import server/scenarios { CommandResult, run_command, write_file }
import ./tests/helpers {
  Label, complaint, events_in_history, out_of_date, parts_file, printed, truck_parts, with_no_shop,
  with_open_case, with_shop, with_truck_parts,
}

test "describing parts fills the tables" with scenarios {
  with_shop(() => {
    expect run_command("describe parts") == printed("added 0 parts, for a total of 3")
    expect run_command("describe more") == printed("added 1 part, for a total of 4")
    expect run_command("tables") == printed("""
      part     failures  code  lit  unlit
      valve          18
                         A      14      4
      turbo           8
                         A       4      4
                         B       7      1
      battery        50
                         C       0      0
      pump            3
                         B       2      1
      """)
  })
}

test "a description with a mistake adds nothing" with scenarios {
  with_shop(() => {
    before = run_command("tables")
    write_file("bad", "horn 1 H=?\npump 3")
    expect run_command("describe bad") == complaint(2, "bad:2: a part needs at least one code")
    write_file("bad", "# nothing yet")
    expect run_command("describe bad") == complaint(2, "bad describes no parts")
    write_file("bad", "horn 1 H=?\nvalve 2 A=?")
    expect run_command("describe bad") == complaint(
      1,
      "valve is already described differently, and only repairs can change its counts",
    )
    expect run_command("describe gone") == complaint(2, "\"gone\": no such file or folder")
    expect run_command("tables") == before
  })
}

test "a stray word isn't taken for a code" with scenarios {
  with_no_shop(() => {
    (text, place, word) = each(
      ("valve 5 P1=4\npump 5 P1=4 // old one\n", "slip:2", "//"),
      ("egr-valve 18 P0404=9 P0401 17\n", "slip:1", "17"),
      ("pump 5 P1 4", "slip:1", "4"),
      ("pump 5 P1=4 old", "slip:1", "old"),
    )
    write_file("slip", text)
    expect run_command("describe slip") == complaint(
      2,
      "{place}: {word} needs both a letter and a digit to be a code. If it is one, write {word}=?",
    )
    expect run_command("tables").exit_code == 1
  })
}

test "a character that can't be seen doesn't hide a part" with scenarios {
  with_shop(() => {
    // Two files that each began with a byte order mark have been joined.
    write_file("joined", "\u{feff}horn 1 H=?\r\n\u{feff}lamp 1 H=?\r\n")
    expect run_command("describe joined").exit_code == 0
    expect run_command("open --truck T1 H").exit_code == 0
    expect run_command("confirm 1 lamp") == printed("case 1 is confirmed as lamp")

    // A code was pasted from a web page, along with a zero-width space.
    write_file("pasted", "pump 90 A\u{200b}=90")
    expect run_command("describe pasted").exit_code == 2
    expect run_command("open --truck T2 A\u{200b} B").exit_code == 2
  })
}

test "each folder is a shop of its own" with scenarios {
  with_shop(() => {
    expect run_command("--data north tables")
      == complaint(1, "there's no shop here yet. Run describe first, or check --data")
    expect run_command("--data north describe more").stdout == "added 1 part, for a total of 1\n"
  })
}

// These digits were worked out apart from this program. If one changes, old histories won't replay.
test "a confirmed repair moves its part up for the next truck" with scenarios {
  with_shop(() => {
    expect run_command("open --truck T1 b A a") == printed("""
      case 1: truck T1, codes A B
      1.  turbo  96.2%  0.962256455472649
      2.  valve   3.8%  0.037743544527351035
      """)
    expect run_command("confirm 1 Valve") == printed("case 1 is confirmed as valve")
    expect run_command("open --truck T2 A B") == printed("""
      case 2: truck T2, codes A B
      1.  turbo  80.7%  0.8066929495002041
      2.  valve  19.3%  0.1933070504997958
      """)
  })
}

test "a code that nobody described is learned from a repair" with scenarios {
  with_shop(() => {
    expect run_command("open --truck T1 Z") == printed(
      "case 1: truck T1, codes Z\nno candidate causes\nnote: no part is known to raise Z"
    )
    expect run_command("confirm 1 battery").exit_code == 0
    expect run_command("open --truck T2 Z")
      == printed("case 2: truck T2, codes Z\n1.  battery  100.0%  1")
    expect run_command("tables").stdout.contains("Z       1     50  learned")
  })
}

test "a truck that's entered again is told if its ranking is out of date" with scenarios {
  with_shop(() => {
    first = "case 1: truck T1, codes U0100\nno candidate causes\n"
    unknown = "note: no part is known to raise U0100\n"
    expect run_command("open --truck T1 U0100").stdout == first + unknown
    expect run_command("open --truck T2 U0100").exit_code == 0
    expect run_command("open --truck T1 U0100").stdout == first + unknown

    expect run_command("confirm 2 battery").exit_code == 0
    history = run_command("history")
    expect run_command("open --truck T1 U0100") == CommandResult { stdout: first + out_of_date(1) }
    expect run_command("history") == history
  })
}

type Code = a | b | c | z
type PartName = valve | turbo | battery | pump | giant
type Lesson = repair(PartName, Code) | describe_pump | retire(PartName)
type Lessons = List<Lesson> where it.size <= 4

fn teach(lesson: Lesson) {
  match lesson {
    :repair(part, code) => {
      title = run_command("open --truck other {code.name}").stdout
      _ = run_command("confirm {title.trim_prefix("case ").cut(':').0} {part.name}")
    }
    :describe_pump => expect run_command("describe more").exit_code == 0
    :retire(part) => _ = run_command("retire {part.name}")
  }
}

// Splits what `open` prints, less its title, into the ranking and the notes.
fn open_parts(truck: Str, codes: Str) -> (Text, Text) {
  lines = run_command("open --truck {truck} {codes}").stdout.lines()[1..].map(line => "{line}\n")
  (
    lines.filter(line => not line.starts_with("note:")).join(""),
    lines.filter(line => line.starts_with("note:")).join(""),
  )
}

fn check_entering_again(codes: Str, lessons: [Lesson]) {
  with_shop(() => {
    // One repair of this part changes only the last digits of a probability.
    write_file("giant", "giant 100000000000000 C=50000000000000")
    expect run_command("describe giant").exit_code == 0
    (recorded, _) = open_parts("T1", codes)
    for at, lesson in lessons {
      teach(lesson)
      (today, notes) = open_parts("new-{at}", codes)
      expect open_parts("T1", codes)
        == (recorded, if today == recorded { notes } else { out_of_date(1) + notes })
    }
  })
}

test "a ranking is flagged just when a new truck would get another" (
  first: Code,
  second: Code,
  lessons: Lessons,
) with scenarios {
  check_entering_again("{first.name} {second.name}", lessons)
}

test "a ranking is flagged even if only its last digits would change" with scenarios {
  check_entering_again("C", [:repair(:valve, :a), :repair(:giant, :c)])
}

test "a case is listed until it ends, and ends only once" with scenarios {
  with_shop(() => {
    expect run_command("open --truck 'Unit 7' A").exit_code == 0
    expect run_command("open --truck 'Unit 7' C Z").exit_code == 0
    expect run_command("confirm 1 horn") == complaint(1, "no part is named horn")
    expect run_command("withdraw 3") == complaint(1, "there's no case 3")
    expect run_command("cases") == printed("""
      case  truck   likeliest  codes
         1  Unit 7  valve      A
         2  Unit 7  battery    C Z
      """)

    expect run_command("confirm 1 valve").exit_code == 0
    expect run_command("withdraw 2") == printed("case 2 is withdrawn")
    expect run_command("confirm 1 turbo") == complaint(1, "case 1 is already confirmed as valve")
    expect run_command("confirm 2 turbo") == complaint(1, "case 2 is already withdrawn")
    expect run_command("cases") == printed("no open cases")
  })
}

test "an auditor sees a ranking as it was, whatever has been learned since" with scenarios {
  with_open_case(() => {
    expect run_command("confirm 1 valve").exit_code == 0
    reported = run_command("open --truck T2 A").stdout
    expect run_command("confirm 2 turbo").exit_code == 0
    scenarios.power_loss()

    expect run_command("explain 2") == printed("""
      {reported}
      valve is weighted by the product of:
        20.000000  prior       19 failures, plus 1
         0.764286  A active    lit in 15, unlit in 4
         0.952381  B inactive  lit in 1, unlit in 18

      turbo is weighted by the product of:
        9.000000  prior       8 failures, plus 1
        0.505000  A active    lit in 4, unlit in 4
        0.200000  B inactive  lit in 7, unlit in 1
      """)
    expect run_command("explain 1").stdout.contains("0.010000  B active  not a code of this part")
    expect run_command("explain 3") == complaint(1, "there's no case 3")
    expect run_command("audit") == printed("""
      every ranking and every count was reproduced bit for bit
      cases: 2 confirmed, 0 withdrawn, 0 open
      """)
  })
}

test "the history lists each event once, in order" with scenarios {
  with_open_case(() => {
    for arguments in [
      "open --truck T1 B A",
      "open --truck T2 C",
      "withdraw 2",
      "confirm 1 turbo",
      "withdraw 2",
      "retire valve",
      "retire valve",
    ] {
      expect run_command(arguments).exit_code == 0
    }

    expect events_in_history() == [
      "described valve turbo battery",
      "opened case 1: truck T1, codes A B",
      "opened case 2: truck T2, codes C",
      "withdrew case 2",
      "confirmed case 1 as turbo",
      "retired valve",
    ]
  })
}

test "the history lists only the parts that a description added" with scenarios {
  with_truck_parts(() => {
    expect run_command("retire boost-hose").exit_code == 0
    expect run_command("rename egr-valve egr-b").exit_code == 0
    write_file("truck-parts", "{truck_parts}\nhorn 1 B1")
    expect run_command("describe truck-parts") == printed("added 1 part, for a total of 5")
    expect events_in_history().last() == "described horn"
  })
}

type PartsChange = describe(List<Label>) | rename(Label, Label) | retire(Label)
type PartsChanges = List<PartsChange> where it.size <= 10

fn parts_in_tables() -> List<Text> {
  rows = run_command("tables").stdout.lines().filter(row => not row.starts_with(" "))
  rows[1..].map(row => "{row.cut(' ').0}")
}

test "the history shows each description as the rows that it added to the tables" (
  changes: PartsChanges,
) with scenarios {
  with_shop(() => {
    var expected: List<Text> = ["described valve turbo battery"]
    for change in [PartsChange.describe([:zed]), :rename(:zed, :owl)] + changes {
      match change {
        :describe(labels) => {
          had = parts_in_tables().size
          write_file("lines", Set.of(labels.map(label => "{label.name} 1 A1")).keys().join("\n"))
          _ = run_command("describe lines")
          added = parts_in_tables()[had..]
          if not added.is_empty() { expected.push("described {added.join(" ")}") }
        }
        :rename(from, to) => _ = run_command("rename {from.name} {to.name}")
        :retire(part) => _ = run_command("retire {part.name}")
      }
    }

    expect events_in_history().filter(event => event.starts_with("described")) == expected
  })
}

test "a bad command line is refused" with scenarios {
  with_shop(() => {
    arguments = each(
      "",
      "open A",
      "open --truck T1",
      "open --truck ' ' A",
      "open --truck T1 A,B",
      "confirm x valve",
    )
    expect run_command(arguments).exit_code == 2
  })
}

// Stands for someone who records a ranking that the tables didn't give. The real program is proved
// never to do that.
fn forge_a_case(_program: Str) -> u8 {
  var shop = store.open("data") catch _ { return 1 }
  var visit = shop.state.engine.diagnose("T9", Set.of(["A"]))
  visit.ranking.reverse()
  shop.record(:opened(visit)) catch _ { return 1 }
  0
}

test "an audit names the case whose ranking can't be reproduced" with scenarios {
  scenarios.run(
    main,
    autostart: false,
    files: [("parts", parts_file)],
    other_programs: forge_a_case,
    () => {
      expect run_command("describe parts").exit_code == 0
      expect run_command("", program: "forger").exit_code == 0
      expect run_command(each("audit", "explain 1"))
        == complaint(5, "the replay doesn't give the ranking that was recorded for case 1")
    },
  )
}
