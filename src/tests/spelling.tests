// Names that differ only in case, or in how an accent is encoded. An older shop that has two such
// parts is tried by test/kept-shop.sh.
import server/scenarios { CommandResult, run_command, write_file }
import ./helpers {
  complaint, events_in_history, expect_lost_events, printed, with_no_shop, with_open_case,
}

test "a name is the same however its accents are encoded, and in any case" with scenarios {
  with_no_shop(() => {
    write_file("right", "k\u{fc}hler 5 P1=4 ABS=?\npump 8 P1=6 P2  # old one\n")
    expect run_command("describe right").stdout == "added 2 parts, for a total of 2\n"
    write_file("pasted", "ku\u{308}hler 5 P1=4 abs=?\npump 8 P1=6 P2=?\n")
    expect run_command("describe pasted") == printed("added 0 parts, for a total of 2")
    expect run_command("rename pump ku\u{308}hler")
      == complaint(1, "another part has or once had the name kühler")
    expect run_command("open --truck T1 P1 ABS") == printed("""
      case 1: truck T1, codes ABS P1
      1.  kühler  98.6%  0.9856503140056939
      2.  pump     1.4%  0.014349685994306003
      """)
    expect run_command("confirm 1 KÜHLER") == printed("case 1 is confirmed as kühler")
    expect run_command("tables") == printed("""
      part    failures  code  lit  unlit
      kühler         6
                        P1      5      1
                        ABS     1      0
      pump           8
                        P1      6      2
                        P2      0      0
      """)
  })
}

test "a name is printed as the shop has it, however it was looked up" with scenarios {
  with_open_case(() => {
    expect run_command("rename valve ÖL") == printed("valve is now Öl")
    expect run_command("rename o\u{308}l größe") == printed("Öl is now größe")
    expect run_command("rename öl GRÖSSE") == printed("Öl is now größe")
    expect run_command("retire öl") == complaint(1, "Öl has been renamed, and is now größe")
    expect run_command("rename turbo öl")
      == complaint(1, "another part has or once had the name Öl")
    expect run_command("rename größe GRÖSSE").exit_code == 2
    expect run_command("confirm 1 größe GRÖSSE").exit_code == 2
    expect run_command("confirm 1 GRÖSSE turbo")
      == printed("case 1 is confirmed as größe and turbo")
    expect run_command("retire GRÖSSE") == printed("größe is retired")
    expect events_in_history()[2..] == [
      "renamed valve to Öl",
      "renamed Öl to größe",
      "confirmed case 1 as größe and turbo",
      "retired größe",
    ]
  })
}

test "a description with two spellings of a name is refused, and starts no shop" with scenarios {
  with_no_shop(() => {
    write_file("twice", "kühler 5 P1=4\nKÜHLER 5 P1=4")
    expect run_command("describe twice")
      == complaint(2, "twice:2: this part is on an earlier line too, in another spelling")
    expect scenarios.read_file_bytes("data/log.0") is none
  })
}

test "a mistake is found without reading the shop, unless it's two spellings of a name"
    with scenarios {
  with_open_case(() => {
    write_file("data/log.0", "")
    write_file("data/log.1", "")
    write_file("earlier", "öl 5 P1=4\npump 5\nÖL 5 P1=4")
    expect run_command("describe earlier")
      == complaint(2, "earlier:2: a part needs at least one code")
    expect run_command("confirm 1 öl öl") == complaint(2, "öl is named twice")
    expect run_command("rename öl öl") == complaint(2, "the new name is the same as the old, öl")

    write_file("later", "öl 5 P1=4\nÖL 5 P1=4\npump 5")
    for arguments in ["describe later", "confirm 1 öl ÖL", "rename öl ÖL"] {
      expect_lost_events(arguments)
    }
  })
}

// Each row is one name. The program keeps each of these spellings as it's typed.
table Spelled | ways: [Str; 3] {
  cooler      | ["k\u{fc}hler", "ku\u{308}hler", "k\u{dc}hler"]
  oil         | ["\u{f6}l", "\u{d6}l", "o\u{308}l"]
  pump        | ["насос", "НАСОС", "Насос"]
  size        | ["größe", "grÖsse", "gro\u{308}\u{1e9e}e"]
  unaccented  | ["kuhler", "kuhler", "kuhler"]
}

data Typed { name: Spelled, way: u8 }

fn Typed.text(self) -> Text { @name.ways[Int(@way) % 3] }

type TypedCommand =
  | describe(Typed, Typed?)
  | rename(Typed, Typed)
  | confirm(Typed, Typed?)
  | retire(Typed)

type TypedCommands = List<TypedCommand> where it.size <= 10

fn run_typed(
  folder: Str,
  command: TypedCommand,
  case: Int,
  spell: fn(Typed) -> Text,
) -> CommandResult {
  arguments = match command {
    :describe(one, other) => {
      write_file(
        "lines",
        "{spell(one)} 3 A=1\n{other.map(typed => "{spell(typed)} 4 A=1") else ""}",
      )
      "describe lines"
    }
    :rename(from, to) => "rename {spell(from)} {spell(to)}"
    :confirm(one, other) => "confirm {case} {spell(one)} {other.map(typed => spell(typed)) else ""}"
    :retire(part) => "retire {spell(part)}"
  }

  run_command("--data {folder} {arguments}")
}

// Gives every name one spelling, and ignores how the columns line up.
fn in_ascii(result: CommandResult) -> (Int, List<Text>) {
  var text = copy result.stdout
  for name in Spelled.all {
    for way in name.ways { text = text.replace(way, name.name) }
  }

  (result.exit_code, text.words().map(word => "{word}"))
}

test "a shop does the same however its names are spelled" (commands: TypedCommands) with scenarios {
  with_no_shop(() => {
    (cooler, oil, pump) =
      (Typed { name: :cooler, way: 1 }, Typed { name: :oil, way: 1 }, Typed { name: :pump, way: 1 })
    start: List<TypedCommand> = [:describe(cooler, oil), :rename(oil, pump)]
    for at, command in start + commands {
      expect in_ascii(run_typed("typed", command, at, typed => typed.text()))
        == in_ascii(run_typed("ascii", command, at, typed => typed.name.name))
      for arguments in ["open --truck T{at} A", "tables"] {
        expect in_ascii(run_command("--data typed {arguments}"))
          == in_ascii(run_command("--data ascii {arguments}"))
      }
    }
  })
}
