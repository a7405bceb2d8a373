// Saved histories hold rankings bit for bit, so `rank` always has to give what its first version
// did. This is that version's arithmetic. Never change it, or share any of it with the real code.
import ./ranking
import ./tables { Link, Part, Tables }

const step = F64(0.5).powi(256)

fn first_weight(part: Part, codes: Set<Text>) -> (F64, Int) {
  var factors: List<F64> = [F64(part.failures + 1)]
  for code, link in part.links {
    listed = if link.is_listed { 1 } else { 0 }
    trials = F64(link.lit + link.unlit + 2)
    factors.push(
      if codes.has(code) {
        0.01 + (1.0 - 0.01) * (F64(link.lit + listed) / trials)
      } else {
        F64(link.unlit + 2 - listed) / trials
      }
    )
  }

  factors.grow_by(codes.count(code => not part.links.has(code)), 0.01)
  var value = 1.0, scale = 0
  for factor in factors {
    value *= factor
    if value < step { (value, scale) = (value / step, scale + 1) }
  }

  (value, scale)
}

fn first_ranking(network: Tables, codes: Set<Text>) -> List<(Text, u64)> {
  names =
    network.parts.keys().filter(name => codes.any(code => network.parts[name].links.has(code)))
  weights = names.map(name => first_weight(network.parts[name], codes))
  least = weights.map(weight => weight.1).min() else 0
  values = weights.map(((value, scale)) => value * step.powi(scale - least))
  total = values.sum()
  List
    .filled_by(names.size, at => (names[at], values[at] / total))
    .sorted_by(cause => -cause.1)
    .map(((name, probability)) => (name, probability.bits()))
}

type Cell = Int where 0 <= it <= 1_000_000_000_000_000

// A part whose first `width` codes all have the same counts. Wide parts and many active codes give
// weights that are far too small for a float.
data Row { lit: Cell, unlit: Cell, is_listed: Bool, width: u8 }
type Rows = List<Row> where it.size <= 6

fn expect_same_bits(rows: [Row], active: Int) {
  var network = Tables.new()
  for at, row in rows {
    link = Link { is_listed: row.is_listed, lit: row.lit, unlit: row.unlit }
    links = Map.of_pairs(List.filled_by(Int(row.width), code => ("C{code}", link)))
    network.add_parts(Map.of_pairs([("part-{at}", Part { failures: row.lit + row.unlit, links })]))
  }

  codes = Set.of(List.filled_by(active, code => "C{code}"))
  expect ranking.rank(network, codes).map(cause => (cause.part, cause.probability.bits()))
    == first_ranking(network, codes)
}

test "a ranking has the bits that the first version gave it" (rows: Rows, active: u8) {
  expect_same_bits(rows, Int(active))
}

// As more codes light up, the narrow part's probability falls through every size of float to 0.
test "so does one whose probabilities are barely above zero" {
  wide = Row { lit: 90, unlit: 1, is_listed: true, width: 200 }
  for active in 0..=255 {
    expect_same_bits([Row { ..wide, width: 1 }, wide, Row { ..wide, lit: 2 }], active)
  }
}
