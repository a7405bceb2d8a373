// Finds the intact lines in a file of the log, since server/wal reads a damaged file as nothing at
// all. The library doesn't promise this layout, so damage.tests checks it against what it writes.
//
// Each line has a line end before it and another after it. It has a CRC-32C, a space, and the text
// that the CRC is of, which `Kind` describes. A file is either a new log, or begins with a header
// and a copy of the history so far. Records are then appended, and zeros fill the rest.
import crc

type Kind =
  | header(copy_end: Int?)                // "#GENERATION END", where END is the end of the copy.
  | copied(escaped: [u8])                 // "0 RECORD": a checkpoint, or the other file's record.
  | end_of_copy                           // "COUNT ", which is also the first line of a new log.
  | appended(start: Int?, escaped: [u8])  // "START RECORD", where START is its place in the file.
  | synced                                // "=END": the log was synced up to END.

fn kind_of(text: [u8]) -> Kind {
  (number, after_space) = text.cut(' ')
  if number.starts_with("#") { return :header(after_space?.to_int()) }
  rest = after_space else return :synced
  if rest.is_empty() { return :end_of_copy }
  if number == "0" { :copied(rest) } else { :appended(number.to_int(), rest) }
}

// A header is padded to this size, by line ends in front of it.
const header_size = 64

// The most that a line has besides its record: two line ends, two spaces and two numbers. The line
// of the shortest event is longer than this.
const max_framing = 24

internal data Line {
  record: List<u8>?,   // This is none if the line is the library's own.
  room_for_lost: Int,  // The size of the longest record that the damage just before it could hide.
}

internal fn Line.may_follow_lost_record(self) -> Bool { @room_for_lost > 0 }

// Returns the intact lines in order. If bytes were removed or added, they stop before that place.
internal fn intact_lines(contents: [u8]) -> List<Line> {
  var lines = List<Line>(), next = 0, previous_end = 0, copy_end: Int? = none
  for piece in contents.split('\n') {
    found = find_intact(piece, next)
    next += piece.size + 1
    line = found else continue

    kind = kind_of(line.text)
    var record: List<u8>? = none
    match kind {
      :header(end) => copy_end = end
      :copied(escaped) => record = unescape(escaped)
      :end_of_copy => {
        // A copied record doesn't say where it was, so any of them may follow one that's gone.
        if copy_end is some(end) and end != line.end { return [] }
      }
      :appended(start, escaped) => {
        if start != line.start { break }
        record = unescape(escaped)
      }
      :synced => {}
    }

    skipped = if follows_only_header(kind, line.start) { 0 } else { line.start - previous_end }
    lines.push(Line { record, room_for_lost: max(skipped - max_framing, 0) })
    previous_end = line.end
  }

  lines
}

// Returns true if all that comes before this line is a header or its padding. That holds no record,
// so none is lost however it's damaged.
fn follows_only_header(kind: Kind, start: Int) -> Bool {
  match kind {
    :header(_) => true
    :copied(_) | :end_of_copy | :synced => start == header_size

    // After a header this would follow the end of the copy. So it's in a new log, which has none.
    :appended(_, _) => false
  }
}

// Returns true unless the file ends in the middle of a line, or with one that's damaged.
internal fn ends_intact(contents: [u8]) -> Bool {
  written = without_zeros(contents)
  lines = written.strip_suffix("\n") else return written.is_empty()
  lines.cut_last('\n').1 is some(last) and checked(last, 0) is not none
}

// An intact line without its CRC, and its place in the file, including its line ends.
data Intact { text: [u8], start: Int, end: Int }

// Looks for a line in the piece of the file that's between two line ends, and begins at `at`. A
// line end belongs to no record, so a line is still intact if a bad byte has replaced one of its
// own. The piece then takes in that byte, and after the file's last line, the zeros too.
fn find_intact(piece: [u8], at: Int) -> Intact? {
  trimmed = without_zeros(piece)
  if trimmed.is_empty() { return none }
  checked(piece, at)  // Both line ends are there.
    else checked(piece[1..], at + 1)               // The one before it is bad.
    else checked(piece[..piece.size - 1], at)      // The one after it is bad.
    else checked(trimmed, at)                      // The file's last line end has become a zero.
    else checked(trimmed[..trimmed.size - 1], at)  // It has become some other byte.
}

// Returns none unless these are just the bytes of one line, and match its CRC.
fn checked(line: [u8], at: Int) -> Intact? {
  (digits, some(text)) = line.cut(' ') else return none
  if digits != "{crc.crc32c(0, text)}".bytes { return none }
  Intact { text, start: at - 1, end: at + line.size + 1 }
}

// Leaves out the zeros at the end, which are room for later records.
fn without_zeros(contents: [u8]) -> [u8] {
  last = contents.find_last_where(byte => byte != 0) else return []
  contents[..last + 1]
}

// A record's own line ends mustn't end its line. So the library writes each as two bytes that begin
// with an escape byte, and does the same for the escape byte itself.
const escape: u8 = 0xfb
const escaped_line_end: [u8] = [escape, 0x4a]
const escaped_escape: [u8] = [escape, 0xbb]

// The line ends come first, since a restored escape byte could pass for the start of one.
fn unescape(escaped: [u8]) -> List<u8> {
  escaped.replace(escaped_line_end, "\n").replace(escaped_escape, [escape])
}
