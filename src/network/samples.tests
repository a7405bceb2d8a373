// Builds parts and tables, for the tests of the ranking and of the pairs.
import ./tables { Count, Link, Part, Tables }

// A part as a description gives it, with the number of its failures in which each code was lit.
pub fn part(failures: Count, lit_counts: [(Text, Count)]) -> Part {
  var links = Map<Text, Link>()
  for (code, lit) in lit_counts {
    links[code] = Link { is_listed: true, lit, unlit: failures - lit }
  }

  Part { failures, links }
}

// A part whose codes were all lit equally often.
pub fn even_part(failures: Count, lit: Count, codes: [Text]) -> Part {
  part(failures, codes.map(code => (code, lit)))
}

pub fn tables_of(parts: [(Text, Part)]) -> Tables {
  var built = Tables.new()
  built.add_parts(Map.of_pairs(parts))
  built
}

// The parts are named by their positions.
pub fn numbered_tables(parts: [Part]) -> Tables {
  tables_of(List.filled_by(parts.size, at => ("{at}", parts[at])))
}
