// Words everything that the command prints.
pub module

import unicode
import engine/engine { Refusal }
import network/tables { Tables }

pub fn refusal(reason: Refusal) -> Text {
  match reason {
    :described_differently(part) =>
      "{part} is already described differently, and only repairs can change its counts"
    :unknown_part(part) => "no part is named {part}"
    :unknown_case(number) => "there's no case {number}"
    :already_confirmed(number, part) => "case {number} is already confirmed as {part}"
    :already_withdrawn(number) => "case {number} is already withdrawn"
  }
}

pub fn counts(learned: Tables) -> Text {
  var rows: List<List<Text>> = [["part", "failures", "code", "lit", "unlit"]]
  for name, part in learned.parts {
    rows.push([name, "{part.failures}"])
    for code, link in part.links {
      rows.push(
        ["", "", code, "{link.lit}", "{link.unlit}"] + if link.is_listed { [] } else { ["learned"] }
      )
    }
  }

  unicode.format_table(rows, [:left, :right, :left, :right, :right])
}
