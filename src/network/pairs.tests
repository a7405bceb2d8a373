import ./samples { even_part, numbered_tables }

fn listed(parts: [Part], codes: List<Text>) -> List<Text> {
  found = rank(numbered_tables(parts), Set.of(codes)) else return []
  found.likeliest.map(each => "{each.pair.first}+{each.pair.second}")
}

fn numbered(prefix: Str, count: Size) -> List<Text> { List.filled_by(count, at => "{prefix}{at}") }

test "it takes two candidates to make a pair" {
  parts = [even_part(9, 9, ["A"]), even_part(9, 9, ["B"])]
  expect listed(parts, ["A", "B"]) == ["0+1"]
  expect listed(parts, ["A", "Z"]) == []
  expect listed(parts, ["Z"]) == []
}

// In exact fractions, each of these shops gives just 10%. Its third part isn't a candidate.
test "pairs that add up to just 10% are listed, and no less" {
  (first, second, others) = each(
    (even_part(9, 0, ["A"]), even_part(9, 0, ["B"]), 69),
    (even_part(9, 1, ["A"]), even_part(9, 1, ["B"]), 150),
    (even_part(4, 0, ["A"]), even_part(9, 2, ["B"]), 104),
    (even_part(7, 3, ["A"]), even_part(7, 3, ["B"]), 307),
    (even_part(1, 0, ["A"]), even_part(16, 12, ["B"]), 96),
  )
  expect listed([first, second, even_part(others, 0, ["C"])], ["A", "B"]) == ["0+1"]
  expect listed([first, second, even_part(others + 1, 0, ["C"])], ["A", "B"]) == []
}

test "equal pairs go by their first part and then their second, whatever the rounding" {
  failures = each(0..40)
  lit = each(0..=failures)
  codes = numbered("C", 4)
  expect listed(codes.map(code => even_part(failures, lit, [code])), codes) == ["0+1", "0+2", "0+3"]
}

test "so do pairs whose parts have their codes in another order, or other priors" {
  var twin = even_part(20, 17, ["A"])
  for lit in 1..=each(1..9) {
    twin.links["X{lit}"] = Link { is_listed: true, lit, unlit: 20 - lit }
  }

  reversed = Part { ..twin, links: Map.of_pairs((copy twin.links).into_list().reversed()) }
  other = even_part(20, 20, ["B"])
  expect listed([twin, other, reversed], ["A", "B"]) == ["0+1", "1+2", "0+2"]
  expect listed([reversed, other, twin], ["A", "B"]) == ["0+1", "1+2", "0+2"]

  // The priors 2 and 6 have the same product as 3 and 4.
  unseen = Link { is_listed: true, lit: 0, unlit: 0 }
  parts = [(1, "A"), (5, "B"), (2, "A"), (3, "B")].map(((failures, code)) => Part {
    failures,
    links: Map.of_pairs([("{code}", unseen)]),
  })

  expect listed(parts, ["A", "B"]) == ["1+2", "0+1", "2+3"]
}

test "one failure in a billion isn't a tie" {
  billion = 1_000_000_000
  parts = [even_part(billion, billion, ["A"]), even_part(billion, billion, ["B"])]
  expect listed(parts + [even_part(billion + 1, billion + 1, ["B"])], ["A", "B"])[..2]
    == ["0+2", "0+1"]
}

test "pairs whose probabilities are too small for a float are still in order" {
  (a, b, c) = (numbered("A", 300), numbered("B", 400), numbered("C", 500))
  parts = [even_part(9, 9, a), even_part(9, 9, b), even_part(9, 9, c), even_part(9, 9, ["D"])]
  expect listed(parts, a + b + c + ["D"]) == ["1+2", "0+2", "0+1"]
}

test "the largest counts don't overflow" {
  most = 1_000_000_000_000_000
  parts = [even_part(most, most, numbered("A", 9)), even_part(most, most, numbered("B", 9))]
  others = List.filled(10_000, even_part(most, most, ["C"]))
  expect listed(parts + others, numbered("A", 9) + numbered("B", 9)) == ["0+1"]
}

// Generated networks have few codes, so that they overlap. Every cell is drawn directly, so some
// are ones that no description or repair would give.
type Code = a | b | c | d | e
data Cell { code: Code, is_listed: Bool, lit: u8, unlit: u8 }
data ArbitraryRow { failures: u16, cells: List<Cell>, is_retired: Bool }
type ArbitraryRows = List<ArbitraryRow> where it.size <= 8

fn arbitrary_tables(rows: [ArbitraryRow]) -> Tables {
  var built = numbered_tables(rows.map(row => {
    links = Map.of(row.cells, cell => {
      link = Link { is_listed: cell.is_listed, lit: cell.lit, unlit: cell.unlit }
      ("{cell.code.name}", link)
    })

    Part { failures: row.failures, links }
  }))

  for at, row in rows {
    if row.is_retired { built.retire("{at}") }
  }

  built
}

// The weight of one part or of two, with a factor for every code, as NOTES.md gives it.
fn plain_weight(network: Tables, names: [Text], active: [Code]) -> F64 {
  in_use = network.parts.filter((name, _) => not network.retired.has(name)).values()
  var weight = if names.size == 2 {
    1.0 / F64(5 * in_use.sum(row => row.failures + 1))
  } else {
    1.0
  }

  for name in names { weight *= F64(network.parts[name].failures + 1) }
  for code in Code.all {
    var q = 1.0
    for name in names {
      if network.parts[name].links.get(code.name) is some(link) {
        q *= 1.0
          - F64(link.lit + if link.is_listed { 1 } else { 0 }) / F64(link.lit + link.unlit + 2)
      }
    }

    weight *= if active.has(code) { 1.0 - 0.99 * q } else { q }
  }

  weight
}

test "matches the plain formula, over every pair" (rows: ArbitraryRows, active: List<Code>) {
  network = arbitrary_tables(rows)
  names = network.parts.keys().filter(
    name => not network.retired.has(name)
      and active.any(code => network.parts[name].links.has(code.name))
  )
  var weights = Map<Pair, F64>()
  for at, first in names {
    for second in names[at + 1..] {
      weights[Pair { first, second }] = plain_weight(network, [first, second], active)
    }
  }

  of_pairs = weights.values().sum()
  of_all = of_pairs + names.sum(name => plain_weight(network, [name], active))
  codes = Set.of(active.map(code => "{code.name}"))
  found = rank(network, codes) else {
    expect weights.is_empty() or of_pairs / of_all < 0.1
    return
  }

  expect of_pairs / of_all > 0.1 - 1e-11 and (found.total - of_pairs / of_all).abs() < 1e-11
  expect Set.of(found.likeliest.map(each => each.pair)).size == min(3, weights.size)
  heaviest_first = weights.values().sorted_by(weight => -weight)
  for at, each in found.likeliest {
    expect (each.probability * of_all / weights[each.pair] - 1.0).abs() < 1e-11
    expect (heaviest_first[at] / weights[each.pair] - 1.0).abs() < 1e-11

    var explained = 1.0
    for factor in factors(network, each.pair, codes) { explained *= factor.value }
    expect (explained / weights[each.pair] - 1.0).abs() < 1e-11
  }
}

test "the order of the codes doesn't change a bit" (rows: ArbitraryRows, active: List<Code>) {
  network = arbitrary_tables(rows)
  codes = active.map(code => "{code.name}")
  expect rank(network, Set.of(codes)) == rank(network, Set.of(codes.reversed()))
}
