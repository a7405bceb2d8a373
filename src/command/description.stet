// Reads the shop's description of its parts, which has a line for each:
//
//     egr-valve 18 P0401=14 P0404 ABS=?    # It failed 18 times, with P0401 lit in 14 of them.
//
// A code with no count, or with ? for one, starts with nothing in its cells.
pub module

import unicode
import network/tables { Count, Link, Part }
import ./input { VisibleWord, Word }

// This leaves room to count repairs while every count is still exact as a float.
const max_starting_count = 1_000_000_000_000_000

pub type Problem =
  | bad_name
  | invisible
  | bad_failures
  | bad_lit_count
  | stray_word(Text)
  | no_codes
  | repeated_code
  | repeated_part
  | respelled_part

pub data BadLine { number: Int, problem: Problem }

// If two lines spell a name in two ways, `is_one_name` is asked about them, and the later line is
// bad unless it says no.
pub fn parse<E>(text: Str, is_one_name: fn(Str, Str) -> Bool fails E) -> Map<Text, Part>
    fails BadLine | E {
  var parts = Map<Text, Part>(), spellings = Map<Text, Text>()
  for at, line in text.replace("\r\n", "\n").replace("\r", "\n").lines() {
    // Files that have been joined may each begin with a byte order mark.
    unmarked = line.trim_prefix("\u{feff}")
    add_line(edit parts, edit spellings, unmarked, is_one_name) catch Problem(problem) {
      fail BadLine { number: at + 1, problem }
    }
  }

  parts
}

// `spellings` has the first spelling of each name so far, by its folded form.
fn add_line<E>(
  edit parts: Map<Text, Part>,
  edit spellings: Map<Text, Text>,
  line: Str,
  is_one_name: fn(Str, Str) -> Bool fails E,
) {
  var words = line.words().list()
  if words.find_where(word => word.starts_with("#")) is some(comment) { words.truncate(comment) }
  if words.is_empty() { return }

  name = input.part_name(parse_name(words[0]))
  if parts.has(name) { fail Problem.repeated_part }
  first = spellings.get_or_insert(unicode.name_key(name), name)
  if first != name and is_one_name(first, name) { fail Problem.respelled_part }

  failures = parse_count(words.get(1) else "", max_starting_count) else fail Problem.bad_failures

  var links = Map<Text, Link>()
  for word in words[2..] {
    (code, link) = parse_link(word, failures)
    if links.has(code) { fail Problem.repeated_code }
    links[code] = link
  }

  if links.is_empty() { fail Problem.no_codes }
  parts[name] = Part { failures, links }
}

fn parse_link(word: Str, failures: Count) -> (Text, Link) {
  (before, after) = word.cut('=')
  code = input.code(parse_name(before))
  if after is none and not looks_like_code(word) { fail Problem.stray_word(word) }
  digits = after else "?"
  if digits == "?" { return (code, Link { is_listed: true, lit: 0, unlit: 0 }) }

  lit = parse_count(digits, failures) else fail Problem.bad_lit_count
  (code, Link { is_listed: true, lit, unlit: failures - lit })
}

// A code can never be taken back, so a remark or a misplaced count mustn't pass for one.
fn looks_like_code(word: Str) -> Bool {
  word.bytes.any(byte => byte.is_letter()) and word.bytes.any(byte => byte.is_digit())
}

fn parse_name(text: Str) -> VisibleWord {
  word = Word.of(text) else fail Problem.bad_name
  VisibleWord.of(word) else fail Problem.invisible
}

fn parse_count(digits: Str, most: Count) -> Count? {
  count = try Count.of(try digits.parse_digits(10))
  if count <= most { count } else { none }
}
