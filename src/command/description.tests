import unicode

// Parses as for a new shop, in which any two spellings of a name are one name.
fn parse_new(text: Str) -> Map<Text, Part> { parse(text, (_, _) => true) }

test "reads parts, with or without a count for each code" {
  parts = parse_new("\u{feff}# Our parts\r\n\r\nEGR-valve\t18 p0401=14 P0404 # sticks\r\nhorn 0 B1")

  expect parts.keys() == ["egr-valve", "horn"]
  expect parts["egr-valve"].failures == 18
  expect parts["egr-valve"].links == Map.of_pairs([
    ("P0401", Link { is_listed: true, lit: 14, unlit: 4 }),
    ("P0404", Link { is_listed: true, lit: 0, unlit: 0 }),
  ])
}

test "a lone carriage return ends a line" {
  expect parse_new("pump 3 A=1\rvalve 5 B=2 # sticks\rhorn 7 C1\r").keys()
    == ["pump", "valve", "horn"]
}

test "a # inside a code isn't taken for a comment" {
  expect parse_new("valve 18 SPN#3251=14 P0401=9") fails BadLine { number: 1, problem: :bad_name }
}

test "says which line is wrong, and why" {
  (line, problem) = each(
    ("pump", Problem.bad_failures),
    ("pump A", Problem.bad_failures),
    ("pump -1 A", Problem.bad_failures),
    ("pump 1.5 A", Problem.bad_failures),
    ("pump 1000000000000001 A", Problem.bad_failures),
    ("pump 99999999999999999999 A", Problem.bad_failures),
    ("pump 3", Problem.no_codes),
    ("pump 3 A=4", Problem.bad_lit_count),
    ("pump 3 A=", Problem.bad_lit_count),
    ("pump 3 A=??", Problem.bad_lit_count),
    ("pump 3 A1 abs", Problem.stray_word("abs")),
    ("pump 3 =?", Problem.bad_name),
    ("pump 3 =1", Problem.bad_name),
    ("pump 3 A,B", Problem.bad_name),
    ("pump, 3 A", Problem.bad_name),
    ("pump 3 A\u{200b}", Problem.invisible),
    ("pump 3 A=? a=1", Problem.repeated_code),
    ("HORN 3 A1", Problem.repeated_part),
  )

  expect (parse_new("horn 1 B1\n{line}") catch e {
    expect e == BadLine { number: 2, problem }
    Map()
  }).is_empty()
}

test "two spellings of a name are two parts only if the caller says so" {
  text = "öl 1 B1\npump 3 A1\nÖL 2 B1"
  expect parse_new(text) fails BadLine { number: 3, problem: :respelled_part }
  expect parse(text, (one, other) => one != "öl" or other != "Öl").keys() == ["öl", "pump", "Öl"]
}

test "any line is read or refused, without a panic" (words: List<Text>, failures: u64) {
  _ = parse_new("pump {failures} {words.join(" ")}") catch _ { return }
}

test "a description that's accepted means what it looks like, whatever is hidden in it" {
  seen = "horn 1 B1\npump 3 AC=2 D1"
  meant = parse_new(seen)
  for point in 0..0x110000 {
    hidden = Char.of(u32(point)) else continue
    if not unicode.is_default_ignorable(hidden) { continue }

    for at in 0..=seen.size {
      found = parse_new("{seen[..at]}{hidden}{seen[at..]}") catch _ { continue }
      expect found == meant
    }
  }
}

table LineEnd | chars: Str {
  lf          | "\n"
  cr_lf       | "\r\n"
  cr          | "\r"
}

data Line { lit: u8, unlit: u8, has_comment: Bool, is_blank: Bool, end: LineEnd }

test "each line gives just its own part, however it's laid out" (lines: List<Line>) {
  var text = "", meant = Map<Text, Part>()
  for at, line in lines {
    if not line.is_blank {
      failures = Int(line.lit) + Int(line.unlit)
      text.add("part-{at} {failures} C{at}={line.lit}\t")
      link = Link { is_listed: true, lit: line.lit, unlit: line.unlit }
      meant["part-{at}"] = Part { failures, links: Map.of_pairs([("C{at}", link)]) }
    }

    if line.has_comment { text.add("#horn 1 B1") }
    text.add(line.end.chars)
  }

  expect parse_new(text) == meant
}

test "no character inside a word makes the rest of its line vanish" {
  line = "pump 12 AB=10 CD=3 LAST1"
  stray = Char(u8(each(0..128)))
  for at in 1..line.size - "LAST1".size {
    if line[at - 1] == ' ' { continue }

    found = parse_new("{line[..at]}{stray}{line[at..]}") catch _ { continue }
    expect found.any((_, part) => part.links.has("LAST1"))
  }
}

table Symbol   | chars: Str | is_ascii_letter: Bool | is_ascii_digit: Bool {
  capital      | "P"        | true                  | false
  small        | "z"        | true                  | false
  digit        | "0"        | false                 | true
  slash        | "/"        | false                 | false
  question     | "?"        | false                 | false
  other_letter | "é"        | false                 | false
  other_digit  | "٣"        | false                 | false
}

type Symbols = List<Symbol> where 1 <= it.size <= 4

test "a word is a code only if it looks like one, or has an =" (symbols: Symbols) {
  word = symbols.map(symbol => symbol.chars).join("")
  (before, after) = each(("", " Q1=2"), ("Q1=2 ", ""), ("Q1 ", " # why"))
  line = "horn 1 B1\npump 3 {before}{word}"
  looks_like_code =
    symbols.any(symbol => symbol.is_ascii_letter) and symbols.any(symbol => symbol.is_ascii_digit)

  if looks_like_code {
    expect parse_new("{line}{after}") == parse_new("{line}=?{after}")
  } else {
    expect parse_new("{line}{after}") fails BadLine { number: 2, .. }
  }

  code = word.upper_ascii()
  expect parse_new("{line}=?{after}")["pump"].links[code]
    == Link { is_listed: true, lit: 0, unlit: 0 }
  expect parse_new("{line}=1{after}")["pump"].links[code]
    == Link { is_listed: true, lit: 1, unlit: 2 }
}
