import ./samples { part, tables_of }
import ./tables { Pair }

fn names(causes: [Cause]) -> List<Text> { causes.map(cause => cause.part) }

fn probability_of(causes: [Cause], name: Str) -> F64 {
  causes.first_where(cause => cause.part == name)?.probability else 0.0
}

fn garage() -> Tables {
  tables_of([
    ("valve", part(18, [("A", 14)])),
    ("turbo", part(8, [("A", 4), ("B", 7)])),
    ("battery", part(50, [("C", 50)])),
  ])
}

test "the part that explains the codes together beats one that fails more often" {
  expect names(rank(garage(), Set.of(["A"]))) == ["valve", "turbo"]

  // By hand, the turbo weighs 9 * 0.505 * 0.802, and the valve 19 * 0.7525 * 0.01.
  causes = rank(garage(), Set.of(["A", "B"]))
  expect names(causes) == ["turbo", "valve"]
  expect (causes[0].probability - 3.64509 / (3.64509 + 0.142975)).abs() < 1e-15
}

test "codes that no part can raise have no candidates" {
  expect rank(garage(), Set.of(["Z"])) == []
  expect rank(garage(), Set()) == []
  expect rank(Tables.new(), Set.of(["A"])) == []
}

test "parts that tie stay in the order in which they were described" {
  twins = tables_of([("right", part(0, [("A", 0)])), ("left", part(0, [("A", 0)]))])
  expect rank(twins, Set.of(["A"]))
    == [Cause { part: "right", probability: 0.5 }, Cause { part: "left", probability: 0.5 }]
}

test "thousands of stray codes don't underflow, or change the answer" {
  strays = List.filled_by(3000, i => "X{i}")
  crowded = rank(garage(), Set.of(strays + ["A", "B"]))
  expect (crowded[0].probability - rank(garage(), Set.of(["A", "B"]))[0].probability).abs() < 1e-12
}

// Generated networks have few parts and codes, so that they overlap. A code that a part
// doesn't list is only ever learned from a repair.
type PartName = valve | turbo | pump
type Code = a | b | c | d
data DescribedRow { name: PartName, failures: u16, links: List<(Code, u16, u16)> }

fn code_set(codes: [Code]) -> Set<Text> { Set.of(codes.map(code => "{code.name}")) }

fn tables_after_repairs(rows: [DescribedRow], repairs: [(PartName, List<Code>)]) -> Tables {
  var built = tables_of(rows.map(row => {
    links = Map.of(
      row.links,
      ((code, lit, unlit)) => ("{code.name}", Link { is_listed: true, lit, unlit }),
    )
    ("{row.name.name}", Part { failures: row.failures, links })
  }))

  for (name, codes) in repairs {
    if built.parts.has(name.name) { built.learn(name.name, code_set(codes)) }
  }

  built
}

// The textbook joint probability, over every node of the network, with nothing left out.
fn plain_joint(network: Tables, name: Str, active: [Code]) -> F64 {
  row = network.parts[name]
  if not active.any(code => row.link(code.name).is_listed or row.link(code.name).lit > 0) {
    return 0.0
  }

  var joint = F64(row.failures + 1) / F64(network.parts.values().sum(other => other.failures + 1))
  for code in Code.all {
    link = row.link(code.name)
    raised =
      (F64(link.lit) + if link.is_listed { 1.0 } else { 0.0 }) / F64(link.lit + link.unlit + 2)
    quiet = 0.99 * (1.0 - raised)
    joint *= if active.has(code) { 1.0 - quiet } else { quiet }
  }

  joint
}

test "matches Bayes' rule on the whole network" (
  rows: List<DescribedRow>,
  repairs: List<(PartName, List<Code>)>,
  active: List<Code>,
) {
  network = tables_after_repairs(rows, repairs)
  causes = rank(network, code_set(active))
  evidence = network.parts.keys().sum(name => plain_joint(network, name, active))
  for name, _ in network.parts {
    joint = plain_joint(network, name, active)
    expect names(causes).has(name) == (joint > 0.0)
    if joint > 0.0 {
      expect (probability_of(causes, name) - joint / evidence).abs() < 1e-9
    }
  }
}

test "once parts are retired, the others are ranked as if those had never been described" (
  rows: List<DescribedRow>,
  repairs: List<(PartName, List<Code>)>,
  retired: List<PartName>,
  active: List<Code>,
) {
  var network = tables_after_repairs(rows, repairs)
  for name in retired { network.retire(name.name) }
  without = tables_after_repairs(rows.filter(row => not retired.has(row.name)), repairs)
  expect rank(network, code_set(active)) == rank(without, code_set(active))
}

test "the order of the codes doesn't change a bit" (rows: List<DescribedRow>, active: List<Code>) {
  network = tables_after_repairs(rows, [])
  expect rank(network, code_set(active)) == rank(network, code_set(active.reversed()))
}

test "a repair makes its part likelier for the same codes" (
  rows: List<DescribedRow>,
  repairs: List<(PartName, List<Code>)>,
  first: Code,
  others: List<Code>,
) {
  var network = tables_after_repairs(rows, repairs)
  codes = code_set(others + [first])
  for name in network.parts.keys() {
    before = probability_of(rank(network, codes), name)
    network.learn(name, codes)
    after = probability_of(rank(network, codes), name)

    // Close to 1, the gain is smaller than a float's rounding.
    expect after > if before < 0.999999 { before } else { before - 1e-15 }
  }
}

test "a two-part repair never lowers the sum of its parts' probabilities, for the same codes" (
  rows: List<DescribedRow>,
  repairs: List<(PartName, List<Code>)>,
  active: List<Code>,
) {
  var network = tables_after_repairs(rows, repairs)
  codes = code_set(active)
  described = network.parts.keys()
  for at, first in described {
    for second in described[at + 1..] {
      before = rank(network, codes)
      network.learn_pair(Pair { first, second }, codes)
      after = rank(network, codes)

      expect Set.of(names(after)) == Set.of(names(before))
      expect probability_of(after, first) + probability_of(after, second)
        >= probability_of(before, first) + probability_of(before, second) - 1e-15
    }
  }
}
