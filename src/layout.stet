// The file's layout as README.md gives it, for claims to use. It shares no code with the reader in
// field_file.stet, so that a slip in one can't change the other.
import ./layers { Degrees, Layer }

const blank_space = ascii_set(" \t\n\r\u{c}")

spec fn without_byte_order_mark(text: [u8]) -> [u8] {
  if text.starts_with([0xef, 0xbb, 0xbf]) { text[3..] } else { text }
}

// What a line holds, apart from a byte-order mark at its start, its comment and the space around.
spec fn content_of(line: [u8]) -> [u8] { without_byte_order_mark(line.cut('#').0).trim() }

// What a spreadsheet writes in a cell whose formula failed.
spec fn error_values() -> List<List<u8>> {
  ["#N/A", "#VALUE!", "#REF!", "#DIV/0!", "#NAME?", "#NUM!", "#NULL!"].map(value => value.bytes)
}

// An error row starts with an error value, after any byte-order mark and blank space.
pub spec fn is_error_row(line: [u8]) -> Bool {
  opaque

  any value in error_values() {
    without_byte_order_mark(line).trim_start_chars(blank_space).starts_with(value)
  }
}

// Fields are split at commas, or else at slashes, or else at spaces.
pub spec fn fields_in(content: [u8]) -> List<List<u8>> {
  opaque

  if content.has(',') { return content.parts(',').map(field => field.trim()) }
  if content.has('/') { return content.parts('/').map(field => field.trim()) }
  content.word_list()
}

// A line may be skipped if it's blank or the whole heading, apart from any comment. An error row
// only looks like a comment.
pub spec fn may_be_skipped(line: [u8]) -> Bool {
  if is_error_row(line) { return false }

  fields = fields_in(content_of(line))
  content_of(line).size == 0
    or (fields.size == 2
      and fields[0].equals_no_case_ascii("strike")
      and fields[1].equals_no_case_ascii("dip"))
}

// A measurement is a strike and then a dip, each in its range, and nothing else.
pub spec fn layer_on(line: [u8]) -> Layer? {
  opaque

  fields = fields_in(content_of(line))
  if fields.size != 2 { return none }

  strike = try angle_in(fields[0])
  dip = try angle_in(fields[1])
  if 0 <= strike <= 360 and 0 <= dip <= 90 { Layer { strike, dip } } else { none }
}

pub spec fn is_bad(line: [u8]) -> Bool { not may_be_skipped(line) and layer_on(line) is none }

spec fn angle_in(field: [u8]) -> Degrees? {
  if field.size > Size.max_items() { return none }  // Only a proof's lists can be this long.
  Degrees.from_float(try field.to_float(), :half_even)
}

// A row whose strike is an error value stands for someone's measurement, so it always stops the
// run.
pub proof fn a_failed_strike_is_always_bad(mark: [u8], space: [u8], value: [u8], rest: [u8]) {
  require mark.size == 0 or mark == [0xef, 0xbb, 0xbf]
  require every byte in space { byte.is_space() }
  require error_values().has(value)

  claim is_bad(mark + space + value + rest)

  line = mark + space + value + rest
  prove value.size > 0 and value[0] == '#'
  prove is_error_row(line)

  // Nothing before the # could be read as a measurement.
  prove line.cut('#').0 == mark + space
  prove without_byte_order_mark(mark + space) == space
}

// A line with a digit outside its comment may be someone's measurement, so it's never skipped.
pub proof fn a_line_with_a_digit_is_never_skipped(line: [u8], digit: u8) {
  require '0' <= digit <= '9', line.cut('#').0.has(digit)

  claim not may_be_skipped(line)

  some_field_has(content_of(line), digit)
}

proof fn some_field_has(content: [u8], digit: u8) {
  require '0' <= digit <= '9', content.has(digit)

  claim any field in fields_in(content) { field.has(digit) }

  some_part_has(content, ',', digit)
  some_part_has(content, '/', digit)
  some_word_has(content, digit)
}

proof fn some_part_has(text: [u8], separator: u8, digit: u8) {
  require '0' <= digit <= '9', separator != digit, text.has(digit)
  decreases text.size

  claim any part in text.parts(separator) { part.trim().has(digit) }

  end = text.find_or_end(separator)
  if not text[..end].has(digit) { some_part_has(text[end + 1..], separator, digit) }
}

proof fn some_word_has(text: [u8], digit: u8) {
  require '0' <= digit <= '9', text.has(digit)

  claim any word in text.word_list() { word.has(digit) }
}
