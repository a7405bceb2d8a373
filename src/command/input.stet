// What people may type for a part, a code or a truck. ASCII case is evened out on the way in, so
// that p0401 and P0401 aren't learned as two codes.
pub module

import unicode
import ./description { BadLine }

pub type Word = Text where is_word(it), "has to be one word, with no comma, = or #"

// A word that may be saved as a part or a code. With an invisible character, it would look like one
// that it doesn't match. Older shops may have such a part, so any Word can be looked up.
pub type VisibleWord = Word where is_visible(it), "has an invisible character, so type it again"

pub type Truck = Text where not it.is_blank() and is_printable(it), "has to be a printable name"

// What can be wrong with a command's input, once the command line itself has been accepted.
pub type BadInput =
  | unreadable(reason: Text)
  | bad_line(file: Text, line: BadLine)
  | no_parts(file: Text)
  | named_twice(Text)
  | same_name(Text)

fn is_printable(text: Str) -> Bool { text.chars.all(c => not c.is_unsafe_to_print()) }

fn is_visible(text: Str) -> Bool { text.chars.all(c => not unicode.is_default_ignorable(c)) }

fn is_word(text: Str) -> Bool {
  not text.is_empty()
    and is_printable(text)
    and text.chars.all(c => not c.is_space() and c is not ',' | '=' | '#')
}

// This is how a new name is kept and printed. engine/spelling decides which names are the same.
pub fn part_name(word: Word) -> Text { word.lower_ascii() }

pub fn code(word: VisibleWord) -> Text { word.upper_ascii() }

expect is_word("SPN-3251/0") and is_word("kühler")
expect ["", "a b", "P1,P2", "a\u{1b}b", "a\u{a0}b"].all(text => not is_word(text))
