// Finds the intact lines in a file of the log, since server/wal reads a damaged file as nothing at
// all. The library doesn't promise this layout, so damage.tests checks it against what it writes.
//
// Each line has a line end before it and another after it, and begins with the CRC-32C of its rest:
//
//     CRC #GENERATION END    The header of a file that begins with a copy, which ends at END.
//     CRC 0 RECORD           A checkpoint, or a record that was copied from the other file.
//     CRC COUNT              The end of the copy, and the first line of a new log.
//     CRC START RECORD       A record that was appended at START.
//     CRC =END               The log was synced up to END.
import crc

// A header is padded to this size.
const header_size = 64

// The most that a line has besides its record: two line ends, two spaces and two numbers. The line
// of the shortest event is longer than this.
const max_framing = 24

internal data Line {
  record: List<u8>,  // This is empty if the line is the library's own.
  skipped: Int,      // How many damaged bytes came just before it.
}

// Returns true if the damage before this line has room for a record longer than this one.
internal fn Line.may_follow_more_than(self, record: [u8]) -> Bool {
  @skipped > record.size + max_framing
}

// An intact line without its CRC, and its place in the file, including its line ends.
data Intact { text: [u8], start: Int, end: Int }

fn checked(line: [u8], at: Int) -> Intact? {
  (digits, some(text)) = line.cut(' ') else return none
  if digits != "{crc.crc32c(0, text)}".bytes { return none }
  Intact { text, start: at - 1, end: at + line.size + 1 }
}

// A line end belongs to no record, so a line is still intact if a bad byte has replaced one.
fn find_intact(line: [u8], at: Int) -> Intact? {
  unpadded = without_padding(line)
  if unpadded.is_empty() { return none }
  checked(line, at)
    else checked(line[1..], at + 1)
    else checked(line[..line.size - 1], at)
    else checked(unpadded, at)
    else checked(unpadded[..unpadded.size - 1], at)
}

// The library fills the rest of a file with zeros.
fn without_padding(contents: [u8]) -> [u8] {
  last = contents.find_last_where(byte => byte != 0) else return []
  contents[..last + 1]
}

// Returns true unless the file ends in the middle of a line, or with one that's damaged.
internal fn ends_intact(contents: [u8]) -> Bool {
  written = without_padding(contents)
  lines = written.strip_suffix("\n") else return written.is_empty()
  lines.cut_last('\n').1 is some(last) and checked(last, 0) is not none
}

// Returns the intact lines in order. If bytes were removed or added, they stop before that place.
internal fn intact_lines(contents: [u8]) -> List<Line> {
  var lines = List<Line>(), next = 0, intact_end = 0, copy_end: Int? = none
  for piece in contents.split('\n') {
    found = find_intact(piece, next)
    next += piece.size + 1
    line = found else continue

    (number, rest) = line.text.cut(' ')
    var record = List<u8>(), skipped = line.start - intact_end
    if number.starts_with("#") {
      copy_end = rest?.to_int()
      skipped = 0
    } else if rest is some(escaped) and not escaped.is_empty() {
      if number != "0" and number.to_int() != line.start { break }
      record = unescape(escaped)
    } else if rest is not none and (copy_end else line.end) != line.end {
      // A copied record doesn't say where it was, so any of them may follow one that's gone.
      return []
    }

    if line.start == header_size and (number == "0" or record.is_empty()) { skipped = 0 }
    lines.push(Line { record, skipped })
    intact_end = line.end
  }

  lines
}

fn unescape(escaped: [u8]) -> List<u8> {
  escaped.replace([0xfb, 0x4a], "\n").replace([0xfb, 0xbb], [0xfb])
}
