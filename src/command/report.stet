// Words everything that the command prints.
pub module

import unicode
import engine/engine { Case, Refusal, Visit }
import network/tables { Tables }

pub fn refusal(reason: Refusal) -> Text {
  match reason {
    :described_differently(part) =>
      "{part} is already described differently, and only repairs can change its counts"
    :unknown_part(part) => "no part is named {part}"
    :unknown_case(number) => "there's no case {number}"
    :already_confirmed(number, part) => "case {number} is already confirmed as {part}"
    :already_withdrawn(number) => "case {number} is already withdrawn"
  }
}

pub fn counts(learned: Tables) -> Text {
  var rows: List<List<Text>> = [["part", "failures", "code", "lit", "unlit"]]
  for name, part in learned.parts {
    rows.push([name, "{part.failures}"])
    for code, link in part.links {
      rows.push(
        ["", "", code, "{link.lit}", "{link.unlit}"] + if link.is_listed { [] } else { ["learned"] }
      )
    }
  }

  unicode.format_table(rows, [:left, :right, :left, :right, :right])
}

fn code_list(visit: Visit) -> Text { visit.codes.keys().join(" ") }

// Each probability is printed twice: rounded, and with the digits that identify it to the last bit.
pub fn diagnosis(number: Int, visit: Visit) -> Text {
  var rows = List<List<Text>>()
  for at, cause in visit.ranking {
    rows.push([
      "{at + 1}.",
      cause.part,
      "{(cause.probability * 100.0).to_fixed(1)}%",
      "{cause.probability}",
    ])
  }

  causes = if rows.is_empty() {
    "no candidate causes\n"
  } else {
    unicode.format_table(rows, [:right, :left, :right])
  }

  "case {number}: truck {visit.truck}, codes {code_list(visit)}\n{causes}"
}

// Such a code is accepted, since a repair may teach it, but it's often a typing mistake.
pub fn unknown_codes(learned: Tables, codes: Set<Text>) -> Text {
  unknown = codes.filter(code => not learned.parts.any((_, part) => part.links.has(code)))
  if unknown.is_empty() {
    ""
  } else {
    "note: no part is known to raise {unknown.keys().join(" ")}\n"
  }
}

pub fn open_cases(cases: [Case]) -> Text {
  var rows: List<List<Text>> = [["case", "truck", "likeliest", "codes"]]
  for at, case in cases {
    if case is :open(visit) {
      rows.push(["{at + 1}", visit.truck, visit.ranking.first()?.part else "-", code_list(visit)])
    }
  }

  if rows.size == 1 { "no open cases\n" } else { unicode.format_table(rows, [:right]) }
}
