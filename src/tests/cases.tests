// Opening a case, ending it, and entering its truck again.
import server/scenarios { CommandResult, run_command, write_file }
import ./helpers { complaint, out_of_date, printed, with_shop }

// These digits were worked out apart from this program. If one changes, old histories won't replay.
test "a confirmed repair moves its part up for the next truck" with scenarios {
  with_shop(() => {
    expect run_command("open --truck T1 b A a") == printed("""
      case 1: truck T1, codes A B
      1.  turbo  96.2%  0.962256455472649
      2.  valve   3.8%  0.037743544527351035
      """)
    expect run_command("confirm 1 Valve") == printed("case 1 is confirmed as valve")
    expect run_command("open --truck T2 A B") == printed("""
      case 2: truck T2, codes A B
      1.  turbo  80.7%  0.8066929495002041
      2.  valve  19.3%  0.1933070504997958
      """)
  })
}

test "a code that nobody described is learned from a repair" with scenarios {
  with_shop(() => {
    expect run_command("open --truck T1 Z") == printed(
      "case 1: truck T1, codes Z\nno candidate causes\nnote: no part is known to raise Z"
    )
    expect run_command("confirm 1 battery").exit_code == 0
    expect run_command("open --truck T2 Z")
      == printed("case 2: truck T2, codes Z\n1.  battery  100.0%  1")
    expect run_command("tables").stdout.contains("Z       1     50  learned")
  })
}

test "a case is listed until it ends, and ends only once" with scenarios {
  with_shop(() => {
    expect run_command("open --truck 'Unit 7' A").exit_code == 0
    expect run_command("open --truck 'Unit 7' C Z").exit_code == 0
    expect run_command("confirm 1 horn") == complaint(1, "no part is named horn")
    expect run_command("withdraw 3") == complaint(1, "there's no case 3")
    expect run_command("cases") == printed("""
      case  truck   likeliest  codes
         1  Unit 7  valve      A
         2  Unit 7  battery    C Z
      """)

    expect run_command("confirm 1 valve").exit_code == 0
    expect run_command("withdraw 2") == printed("case 2 is withdrawn")
    expect run_command("confirm 1 turbo") == complaint(1, "case 1 is already confirmed as valve")
    expect run_command("confirm 2 turbo") == complaint(1, "case 2 is already withdrawn")
    expect run_command("cases") == printed("no open cases")
  })
}

test "a truck that's entered again is told if its ranking is out of date" with scenarios {
  with_shop(() => {
    first = "case 1: truck T1, codes U0100\nno candidate causes\n"
    unknown = "note: no part is known to raise U0100\n"
    expect run_command("open --truck T1 U0100").stdout == first + unknown
    expect run_command("open --truck T2 U0100").exit_code == 0
    expect run_command("open --truck T1 U0100").stdout == first + unknown

    expect run_command("confirm 2 battery").exit_code == 0
    history = run_command("history")
    expect run_command("open --truck T1 U0100") == CommandResult { stdout: first + out_of_date(1) }
    expect run_command("history") == history
  })
}

type Code = a | b | c | z
type PartName = valve | turbo | battery | pump | giant
type Lesson = repair(PartName, Code) | describe_pump | retire(PartName)
type Lessons = List<Lesson> where it.size <= 4

fn teach(lesson: Lesson) {
  match lesson {
    :repair(part, code) => {
      title = run_command("open --truck other {code.name}").stdout
      _ = run_command("confirm {title.trim_prefix("case ").cut(':').0} {part.name}")
    }
    :describe_pump => expect run_command("describe more").exit_code == 0
    :retire(part) => _ = run_command("retire {part.name}")
  }
}

// Splits what `open` prints, less its title, into the ranking and the notes.
fn open_parts(truck: Str, codes: Str) -> (Text, Text) {
  lines = run_command("open --truck {truck} {codes}").stdout.lines()[1..].map(line => "{line}\n")
  (
    lines.filter(line => not line.starts_with("note:")).join(""),
    lines.filter(line => line.starts_with("note:")).join(""),
  )
}

fn check_entering_again(codes: Str, lessons: [Lesson]) {
  with_shop(() => {
    // One repair of this part changes only the last digits of a probability.
    write_file("giant", "giant 100000000000000 C=50000000000000")
    expect run_command("describe giant").exit_code == 0
    (recorded, _) = open_parts("T1", codes)
    for at, lesson in lessons {
      teach(lesson)
      (today, notes) = open_parts("new-{at}", codes)
      expect open_parts("T1", codes)
        == (recorded, if today == recorded { notes } else { out_of_date(1) + notes })
    }
  })
}

test "a ranking is flagged just when a new truck would get another" (
  first: Code,
  second: Code,
  lessons: Lessons,
) with scenarios {
  check_entering_again("{first.name} {second.name}", lessons)
}

test "a ranking is flagged even if only its last digits would change" with scenarios {
  check_entering_again("C", [:repair(:valve, :a), :repair(:giant, :c)])
}
