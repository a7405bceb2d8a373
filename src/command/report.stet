// Words each command's answer, and why it's refused. Only two things are worded elsewhere: std/cli
// explains a bad command line, and a failure of the storage brings its own message.
pub module

import unicode
import engine/audit { Mismatch }
import engine/engine { Case, Engine, Event, Refusal, Visit }
import engine/renames { Names, Rename }
import network/pairs
import network/ranking { Factor }
import network/tables { Link, Pair, Tables }
import ./description { Problem }
import ./input { BadInput }

fn both(pair: Pair) -> Text { "{pair.first} and {pair.second}" }

pub fn described(added: Int, total: Int) -> Text {
  "added {added.with_noun("part", "parts")}, for a total of {total}\n"
}

pub fn confirmed(number: Int, part: Str) -> Text { "case {number} is confirmed as {part}\n" }

pub fn confirmed_pair(number: Int, pair: Pair) -> Text { confirmed(number, both(pair)) }

pub fn withdrawn(number: Int) -> Text { "case {number} is withdrawn\n" }

pub fn retired(part: Str) -> Text { "{part} is retired\n" }

pub fn renamed(rename: Rename) -> Text { "{rename.from} is now {rename.to}\n" }

pub fn counts(shop: Engine) -> Text {
  var rows: List<List<Text>> = [["part", "failures", "code", "lit", "unlit"]]
  for key, part in shop.tables.parts {
    var title: List<Text> = [shop.names.current(key), "{part.failures}"]
    if shop.tables.retired.has(key) { title.extend(["", "", "", "retired"]) }
    rows.push(title)
    for code, link in part.links {
      rows.push(
        ["", "", code, "{link.lit}", "{link.unlit}"] + if link.is_listed { [] } else { ["learned"] }
      )
    }
  }

  unicode.format_table(rows, [:left, :right, :left, :right, :right])
}

fn code_list(visit: Visit) -> Text { visit.codes.keys().join(" ") }

fn case_title(number: Int, visit: Visit) -> Text {
  "case {number}: truck {visit.truck}, codes {code_list(visit)}"
}

fn percent(probability: F64) -> Text { "{(probability * 100.0).to_fixed(1)}%" }

// Each cause's probability is printed twice: rounded, and with the digits that identify it to the
// last bit.
pub fn diagnosis(number: Int, visit: Visit, names: Names) -> Text {
  var rows = List<List<Text>>()
  for at, cause in visit.ranking {
    name = names.current(cause.part)
    rows.push(["{at + 1}.", name, percent(cause.probability), "{cause.probability}"])
  }

  causes = if rows.is_empty() {
    "no candidate causes\n"
  } else {
    unicode.format_table(rows, [:right, :left, :right])
  }

  "{case_title(number, visit)}\n{causes}{pair_lines(visit, names)}"
}

fn pair_lines(visit: Visit, names: Names) -> Text {
  :likely(found) = visit.two_parts else return ""
  var text = "two parts may have failed: {percent(found.total)}\n"
  for each in found.likeliest {
    text.add("  {both(names.current_pair(each.pair))}: {percent(each.probability)}\n")
  }

  text
}

pub fn out_of_date(number: Int) -> Text {
  "note: this ranking is out of date. For a new one, withdraw case {number} and open it again\n"
}

// Such a code is accepted, since a repair may teach it, but it's often a typing mistake.
pub fn unknown_codes(learned: Tables, codes: Set<Text>) -> Text {
  unknown = codes.filter(
    code => not learned.parts.any(
      (name, part) => part.links.has(code) and not learned.retired.has(name)
    )
  )
  if unknown.is_empty() {
    ""
  } else {
    "note: no part is known to raise {unknown.keys().join(" ")}\n"
  }
}

pub fn open_cases(shop: Engine) -> Text {
  var rows: List<List<Text>> = [["case", "truck", "likeliest", "codes"]]
  for at, case in shop.cases {
    if case is :open(visit) {
      likeliest = visit.ranking.first().map(cause => shop.names.current(cause.part)) else "-"
      rows.push(["{at + 1}", visit.truck, likeliest, code_list(visit)])
    }
  }

  if rows.size == 1 { "no open cases\n" } else { unicode.format_table(rows, [:right]) }
}

// `last_case` is the number of the newest case, once this event has happened. `had` is every name
// that a part had before it, since a description is logged with the lines that it only repeats.
pub fn history_line(at: Moment, event: Event, last_case: Int, had: Set<Text>) -> Text {
  what = match event {
    :described(parts) => "described {parts.keys().filter(name => not had.has(name)).join(" ")}"
    :opened(visit) => "opened {case_title(last_case, visit)}"
    :confirmed(number, part) => "confirmed case {number} as {part}"
    :confirmed_pair(number, pair) => "confirmed case {number} as {both(pair)}"
    :withdrawn(number) => "withdrew case {number}"
    :retired(part) => "retired {part}"
    :renamed(rename) => "renamed {rename.from} to {rename.to}"
  }

  "{at} {what}\n"
}

// Shows a case's ranking, and the factors that the tables of that time gave each of its causes and
// listed pairs. The names are those of that time too.
pub fn explanation(number: Int, visit: Visit, then: Tables, names: Names) -> Text {
  var text = diagnosis(number, visit, names)
  for cause in visit.ranking {
    rows = ranking.factors(then.parts[cause.part], visit.codes).map(factor => factor_row(factor))
    text.add("\n{names.current(cause.part)} is weighted by the product of:\n")
    text.add(unicode.format_table(rows, [:left, :right]))
  }

  :likely(found) = visit.two_parts else return text
  for each in found.likeliest {
    named = names.current_pair(each.pair)
    rows = pairs.factors(then, each.pair, visit.codes).map(factor => pair_factor_row(factor, named))
    text.add("\n{both(named)} are weighted by the product of:\n")
    text.add(unicode.format_table(rows, [:left, :right]))
  }

  text
}

fn factor_row(factor: Factor) -> List<Text> {
  (subject, evidence) = match factor.reason {
    :prior(failures) => ("prior", "{failures.with_noun("failure", "failures")}, plus 1")
    :active(code, link) => ("{code} active", evidence_of(link))
    :inactive(code, link) => ("{code} inactive", evidence_of(link))
    :stray(code) => ("{code} active", evidence_of(none))
  }

  ["", factor.value.to_fixed(6), subject, evidence]
}

fn evidence_of(link: Link?) -> Text {
  known = link else return "not a code of this part"
  "lit in {known.lit}, unlit in {known.unlit}"
}

fn pair_factor_row(factor: pairs.Factor, pair: Pair) -> List<Text> {
  (subject, evidence) = match factor.reason {
    :prior(first, second, priors) => (
      "prior",
      "{first} and {second} failures, each plus 1, over {pairs.rarity} times {priors}, the sum of the priors",
    )
    :code(code, is_active, first, second) => (
      "{code} {if is_active { "active" } else { "inactive" }}",
      "{pair.first}: {evidence_of(first)}; {pair.second}: {evidence_of(second)}",
    )
  }

  ["", factor.value.to_fixed(6), subject, evidence]
}

pub fn passed_audit(cases: [Case]) -> Text {
  repairs = cases.count(case => case is :confirmed(_) | :confirmed_pair(_))
  withdrawals = cases.count(case => case is :withdrawn)
  still_open = cases.size - repairs - withdrawals
  """
    every ranking and every count was reproduced bit for bit
    cases: {repairs} confirmed, {withdrawals} withdrawn, {still_open} open

    """
}

pub fn accepted_loss(left: Engine) -> Text {
  if left.tables.parts.is_empty() {
    return "nothing is left of the log, so begin with describe\n"
  }

  parts = left.tables.parts.size.with_noun("part", "parts")
  "the shop goes on with {parts}, and its next case is number {left.cases.size + 1}\n"
}

// The rest are complaints, for standard error. They have no line end.

pub fn no_shop() -> Text {
  "there's no shop here yet. Run describe first, or check --data"
}

pub fn refusal(reason: Refusal) -> Text {
  match reason {
    :described_differently(part) =>
      "{part} is already described differently, and only repairs can change its counts"
    :unknown_part(part) => "no part is named {part}"
    :retired_part(part) => "{part} is retired, so no repair can be counted for it"
    :former_name(name, current) => "{name} has been renamed, and is now {current}"
    :name_taken(name) => "another part has or once had the name {name}"
    :ambiguous_name(name) => "{name} could be more than one part, so copy its name from tables"
    :unknown_case(number) => "there's no case {number}"
    :already_confirmed(number, part) => "case {number} is already confirmed as {part}"
    :already_confirmed_pair(number, first, second) =>
      "case {number} is already confirmed as {first} and {second}"
    :already_withdrawn(number) => "case {number} is already withdrawn"
  }
}

pub fn bad_input(bad: BadInput) -> Text {
  match bad {
    :unreadable(reason) => reason
    :bad_line(file, line) => "{file}:{line.number}: {line_problem(line.problem)}"
    :no_parts(file) => "{file} describes no parts"
    :named_twice(name) => "{name} is named twice"
    :same_name(name) => "the new name is the same as the old, {name}"
  }
}

fn line_problem(problem: Problem) -> Text {
  match problem {
    :bad_name => "a part or a code has to be one word, with no comma, = or #"
    :invisible => "a part or a code has an invisible character, so type it again"
    :bad_failures => "expected the part's failure count, a whole number from 0 to 10^15"
    :bad_lit_count => "a code's count has to be a whole number from 0 to the part's failure count"
    :stray_word(word) =>
      "{word} needs both a letter and a digit to be a code. If it is one, write {word}=?"
    :no_codes => "a part needs at least one code"
    :repeated_code => "a code is listed twice"
    :repeated_part => "this part is on an earlier line too"
    :respelled_part => "this part is on an earlier line too, in another spelling"
  }
}

pub fn mismatch(found: Mismatch) -> Text {
  match found {
    :ranking(number) => "the replay doesn't give the ranking that was recorded for case {number}"
    :impossible_event(reason) =>
      "the history has an event that can't have happened: {refusal(reason)}"
    :state => "the replay doesn't give the tables and cases that are in use"
  }
}

pub fn lost_report(reason: Str) -> Text { "done, but the report was lost: {reason}" }
