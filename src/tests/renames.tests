// Renaming a part, and what its former names can still be used for.
import server/scenarios { run_command, write_file }
import ./helpers {
  Label, complaint, events_in_history, printed, truck_parts, with_no_shop, with_open_case,
  with_truck_parts,
}

test "a mistyped name is corrected, and the part keeps all that's known of it" with scenarios {
  with_no_shop(() => {
    write_file("mistyped", truck_parts.replace("egr-valve", "egr-vlave"))
    expect run_command("describe mistyped").stdout == "added 4 parts, for a total of 4\n"
    expect run_command("rename egr-vlave EGR-Valve") == printed("egr-vlave is now egr-valve")
    expect run_command("rename egr-vlave egr-valve") == printed("egr-vlave is now egr-valve")
    expect run_command("open --truck T1 P0299 P0401 P0404") == printed("""
      case 1: truck T1, codes P0299 P0401 P0404
      1.  egr-valve       66.1%  0.6611252160252711
      2.  turbo-actuator  33.4%  0.3337647707130902
      3.  boost-hose       0.5%  0.005110013261638794
      two parts may have failed: 79.8%
        egr-valve and turbo-actuator: 47.8%
        egr-valve and boost-hose: 31.7%
        turbo-actuator and boost-hose: 0.2%
      """)
    expect run_command("confirm 1 egr-vlave")
      == complaint(1, "egr-vlave has been renamed, and is now egr-valve")
    expect run_command("confirm 1 boost-hose egr-valve")
      == printed("case 1 is confirmed as egr-valve and boost-hose")

    write_file("corrected", truck_parts)
    expect run_command("describe corrected") == printed("added 0 parts, for a total of 4")
    expect run_command("tables") == printed("""
      part            failures  code   lit  unlit
      egr-valve             19
                                P0401   15      4
                                P0404   10      9
      turbo-actuator         8
                                P0299    7      1
                                P0401    4      4
      boost-hose            13
                                P0299   12      1
                                P0101    0      1
      fuel-pump              5
                                P0087    5      0
      """)
    expect events_in_history() == [
      "described egr-vlave turbo-actuator boost-hose fuel-pump",
      "renamed egr-vlave to egr-valve",
      "opened case 1: truck T1, codes P0299 P0401 P0404",
      "confirmed case 1 as egr-valve and boost-hose",
    ]
  })
}

test "a rename that's refused, or a use of the old name, changes nothing" with scenarios {
  with_open_case(() => {
    expect run_command("rename valve flap").exit_code == 0
    expect run_command("rename Flap gate") == printed("flap is now gate")
    reads = ["tables", "cases", "history"]
    before = reads.map(arguments => run_command(arguments))

    write_file("changed", "horn 1 H=?\nvalve 2 A=?")
    for arguments in [
      "rename valve flap",
      "rename valve gate",
      "confirm 1 valve",
      "confirm 1 turbo valve",
      "confirm 1 gate valve",
      "retire valve",
      "describe changed",
    ] {
      expect run_command(arguments) == complaint(1, "valve has been renamed, and is now gate")
    }

    write_file("changed", "horn 1 H=?\nvalve 18 A=14\ngate 2 A=?")
    expect run_command("describe changed") == complaint(
      1,
      "gate is already described differently, and only repairs can change its counts",
    )
    expect run_command("rename horn lamp") == complaint(1, "no part is named horn")
    for name in ["valve", "flap", "gate", "battery"] {
      expect run_command("rename turbo {name}")
        == complaint(1, "another part has or once had the name {name}")
    }

    expect run_command("rename gate GATE")
      == complaint(2, "the new name is the same as the old, gate")
    for name in ["", "''", "'a b'", "a,b", "a=b", "'#a'", "a\u{200b}", "a b"] {
      expect run_command("rename gate {name}").exit_code == 2
    }

    // The description hasn't been corrected, and mustn't bring back valve as a second part.
    expect run_command("describe parts") == printed("added 0 parts, for a total of 3")
    expect reads.map(arguments => run_command(arguments)) == before
  })
}

test "an open case shows today's names, and an auditor sees those of the time" with scenarios {
  with_truck_parts(() => {
    expect run_command("rename fuel-pump lift-pump").exit_code == 0
    reported = run_command("open --truck T1 P0087 P0404").stdout
    explained = run_command("explain 1").stdout
    expect reported.contains("egr-valve and lift-pump") and explained.starts_with(reported)
    expect not explained.contains("fuel-pump")

    expect run_command("rename lift-pump feed-pump").exit_code == 0
    expect run_command("open --truck T1 P0087 P0404").stdout == reported.replace("lift", "feed")
    expect run_command("cases").stdout.contains("T1     feed-pump  P0087")
    expect run_command("explain 1").stdout == explained
    expect run_command("audit").exit_code == 0
  })
}

test "what was done before a rename can be repeated under either name" with scenarios {
  with_open_case(() => {
    for arguments in [
      "confirm 1 valve",
      "open --truck T2 A",
      "confirm 2 valve turbo",
      "retire valve",
      "rename valve gate",
      "open --truck T3 A",
    ] {
      expect run_command(arguments).exit_code == 0
    }

    history = run_command("history")
    name = each("valve", "gate")
    expect run_command("confirm 1 {name}") == printed("case 1 is confirmed as gate")
    expect run_command("confirm 2 turbo {name}") == printed("case 2 is confirmed as gate and turbo")
    expect run_command("retire {name}") == printed("gate is retired")
    expect run_command("withdraw 2")
      == complaint(1, "case 2 is already confirmed as gate and turbo")
    expect run_command("confirm 3 gate")
      == complaint(1, "gate is retired, so no repair can be counted for it")
    expect run_command("history") == history
  })
}

// A name that's drawn freely is seldom that of a renamed part, so one can be picked by its place.
type Pick = named(Label) | part_at(u8)

type ShopStep =
  | rename(from: Pick, to: Label)
  | describe(Label)
  | repair(Pick, other: Pick?)
  | retire(Pick)

type ShopSteps = List<ShopStep> where it.size <= 10

// A slow model of the names: all that each part has had, the present one last. It keeps a twin of
// the shop, where no part is ever renamed, and each is named by its place.
type Twin { had: List<List<Label>> = [], last_case: Int = 2 }

fn Twin.place_of(self, name: Label) -> Int? { @had.find_where(names => names.last() == name) }

fn Twin.is_former(self, name: Label) -> Bool {
  @place_of(name) is none and @had.any(names => names.has(name))
}

fn Twin.name(self, pick: Pick) -> Label {
  match pick {
    :named(name) => name
    :part_at(place) => @had[Int(place) % @had.size].last() else panic("a part has a name")
  }
}

fn Twin.name_there(self, name: Label) -> Text {
  if @place_of(name) is some(place) { "@{place}@" } else { name.name }
}

fn Twin.expect_alike(self, here: Str, there: Str) {
  var expected = run_command("--data twin {there}")
  for place, names in @had {
    expected.stdout = expected.stdout.replace("@{place}@", names[names.size - 1].name)
  }

  found = run_command(here)
  expect (found.exit_code, found.stdout) == (expected.exit_code, expected.stdout)
}

fn Twin.rename(edit self, from: Label, to: Label) {
  exit_code = run_command("rename {from.name} {to.name}").exit_code
  if from == to {
    expect exit_code == 2
  } else if @place_of(from) is some(place)
      and (@had.find_where(names => names.has(to)) else place) == place {
    expect exit_code == 0
    @had[place].push(to)
  } else {
    expect exit_code == if @had.any(names => names.last_items(2) == [from, to]) { 0 } else { 1 }
  }
}

// Every part starts with the same line, so the rankings and the pairs are full of ties.
fn Twin.describe(edit self, name: Label) {
  if not @had.any(names => names.has(name)) { @had.push([name]) }
  listed = Label.all.filter(label => label == name or @place_of(label) is not none)
  write_file("here", listed.map(label => "{label.name} 9 A=3 B=3 C=3 D=3").join("\n"))
  write_file("there", List.filled_by(@had.size, at => "@{at}@ 9 A=3 B=3 C=3 D=3").join("\n"))
  @expect_alike("describe here", "describe there")
}

fn Twin.use_parts(self, command: Str, picks: [Pick]) {
  parts = picks.map(pick => @name(pick))
  here = "{command} {parts.map(part => part.name).join(" ")}"
  if parts.any(part => @is_former(part)) {
    // It's refused or a repeat, and either way the shops stay alike.
    _ = run_command(here)
  } else {
    @expect_alike(here, "{command} {parts.map(part => @name_there(part)).join(" ")}")
  }
}

fn Twin.take_step(edit self, step: ShopStep) {
  match step {
    :rename(from, to) => @rename(@name(from), to)
    :describe(name) => @describe(name)
    :repair(one, none) => @use_parts("confirm {@last_case}", [one])
    :repair(one, some(other)) => @use_parts("confirm {@last_case}", [one, other])
    :retire(part) => @use_parts("retire", [part])
  }
}

test "apart from its names, a shop prints just what it would without any rename" (steps: ShopSteps)
    with scenarios {
  with_no_shop(() => {
    var twin = Twin {}
    for name in Label.all[..3] { twin.describe(name) }
    first_truck = "open --truck first A B C D"
    for arguments in [first_truck, "open --truck second A B C D"] {
      twin.expect_alike(arguments, arguments)
    }

    for step in [ShopStep.rename(:named(:zed), :owl)] + steps {
      twin.take_step(step)
      twin.last_case += 1

      // The first truck is entered again, and then the next one arrives.
      for arguments in [first_truck, "open --truck T{twin.last_case} A B C D"] {
        twin.expect_alike(arguments, arguments)
      }
    }

    for arguments in ["tables", "cases", "audit"] { twin.expect_alike(arguments, arguments) }
  })
}
