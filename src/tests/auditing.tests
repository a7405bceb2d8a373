// What an auditor sees: `explain`, `history` and `audit`.
import server/scenarios { run_command, write_file }
import storage/store
import ../main
import ./helpers {
  Label, complaint, events_in_history, parts_file, printed, truck_parts, with_open_case, with_shop,
  with_truck_parts,
}

test "an auditor sees a ranking as it was, whatever has been learned since" with scenarios {
  with_open_case(() => {
    expect run_command("confirm 1 valve").exit_code == 0
    reported = run_command("open --truck T2 A").stdout
    expect run_command("confirm 2 turbo").exit_code == 0
    scenarios.power_loss()

    expect run_command("explain 2") == printed("""
      {reported}
      valve is weighted by the product of:
        20.000000  prior       19 failures, plus 1
         0.764286  A active    lit in 15, unlit in 4
         0.952381  B inactive  lit in 1, unlit in 18

      turbo is weighted by the product of:
        9.000000  prior       8 failures, plus 1
        0.505000  A active    lit in 4, unlit in 4
        0.200000  B inactive  lit in 7, unlit in 1
      """)
    expect run_command("explain 1").stdout.contains("0.010000  B active  not a code of this part")
    expect run_command("explain 3") == complaint(1, "there's no case 3")
    expect run_command("audit") == printed("""
      every ranking and every count was reproduced bit for bit
      cases: 2 confirmed, 0 withdrawn, 0 open
      """)
  })
}

test "the history lists each event once, in order" with scenarios {
  with_open_case(() => {
    for arguments in [
      "open --truck T1 B A",
      "open --truck T2 C",
      "withdraw 2",
      "confirm 1 turbo",
      "withdraw 2",
      "retire valve",
      "retire valve",
    ] {
      expect run_command(arguments).exit_code == 0
    }

    expect events_in_history() == [
      "described valve turbo battery",
      "opened case 1: truck T1, codes A B",
      "opened case 2: truck T2, codes C",
      "withdrew case 2",
      "confirmed case 1 as turbo",
      "retired valve",
    ]
  })
}

test "the history lists only the parts that a description added" with scenarios {
  with_truck_parts(() => {
    expect run_command("retire boost-hose").exit_code == 0
    expect run_command("rename egr-valve egr-b").exit_code == 0
    write_file("truck-parts", "{truck_parts}\nhorn 1 B1")
    expect run_command("describe truck-parts") == printed("added 1 part, for a total of 5")
    expect events_in_history().last() == "described horn"
  })
}

type PartsChange = describe(List<Label>) | rename(Label, Label) | retire(Label)
type PartsChanges = List<PartsChange> where it.size <= 10

fn parts_in_tables() -> List<Text> {
  rows = run_command("tables").stdout.lines().filter(row => not row.starts_with(" "))
  rows[1..].map(row => "{row.cut(' ').0}")
}

test "the history shows each description as the rows that it added to the tables" (
  changes: PartsChanges,
) with scenarios {
  with_shop(() => {
    var expected: List<Text> = ["described valve turbo battery"]
    for change in [PartsChange.describe([:zed]), :rename(:zed, :owl)] + changes {
      match change {
        :describe(labels) => {
          had = parts_in_tables().size
          write_file("lines", Set.of(labels.map(label => "{label.name} 1 A1")).keys().join("\n"))
          _ = run_command("describe lines")
          added = parts_in_tables()[had..]
          if not added.is_empty() { expected.push("described {added.join(" ")}") }
        }
        :rename(from, to) => _ = run_command("rename {from.name} {to.name}")
        :retire(part) => _ = run_command("retire {part.name}")
      }
    }

    expect events_in_history().filter(event => event.starts_with("described")) == expected
  })
}

// Stands for someone who records a ranking that the tables didn't give. The real program is proved
// never to do that.
fn forge_a_case(_program: Str) -> u8 {
  var open_store = store.open("data") catch _ { return 1 }
  var visit = open_store.state.engine.diagnose("T9", Set.of(["A"]))
  visit.ranking.reverse()
  open_store.record(:opened(visit)) catch _ { return 1 }
  0
}

test "an audit names the case whose ranking can't be reproduced" with scenarios {
  scenarios.run(
    main.main,
    autostart: false,
    files: [("parts", parts_file)],
    other_programs: forge_a_case,
    () => {
      expect run_command("describe parts").exit_code == 0
      expect run_command("", program: "forger").exit_code == 0
      expect run_command(each("audit", "explain 1"))
        == complaint(5, "the replay doesn't give the ranking that was recorded for case 1")
    },
  )
}
