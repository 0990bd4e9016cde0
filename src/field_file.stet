// Reads a file of measurements, which has a strike and a dip on each line.
import ./counting
import ./layers { Degrees, Dip, Layer, Measurement, Strike }
import ./layout
import ./tensor { PoleSum }

pub table Mistake | message: Str {
  not_a_pair      | "expected a strike and a dip, such as 120 35"
  bad_strike      | "the strike has to be a number from 0 to 360"
  bad_dip         | "the dip has to be a number from 0 to 90"
  error_value     | "the strike is a spreadsheet's error value"
}

// A spreadsheet writes one of these where a formula failed.
const error_values: List<Text> = [
  "#N/A", "#VALUE!", "#REF!", "#DIV/0!", "#NAME?", "#NUM!", "#NULL!",
]

pub data BadLine { number: Int, mistake: Mistake }

// What has been read so far. Unless it keeps the measurements, it doesn't grow with the file.
pub type FieldFile {
  pub readonly poles: PoleSum,
  pub readonly keeps_measurements: Bool,
  pub readonly measurements: List<Measurement>,
  lines_read: Int,
  pub readonly lines: ProofOnly<List<List<u8>>>,
}
  claim @lines_read == @lines.size
  claim @poles.is_sum_of(counting.poles_on(@lines))
  claim if @keeps_measurements {
    counting.are_measurements_on(@measurements, @lines)
  } else {
    @measurements.is_empty()
  }

pub fn FieldFile.new(keeps_measurements: Bool) -> FieldFile {
  claim result.lines.size == 0, result.keeps_measurements == keeps_measurements

  FieldFile {
    poles: PoleSum {},
    keeps_measurements,
    measurements: [],
    lines_read: 0,
    lines: proof_only([]),
  }
}

// `text` has no LF, but it's several lines if it has a CR.
pub fn FieldFile.add_lines(edit self, text: [u8]) {
  spec parts = text.parts('\r')
  claim fails == any part in parts { layout.is_bad(part) }
  claim if succeeds { @lines == old @lines + parts }
  claim @keeps_measurements == old @keeps_measurements

  // The number is that of the first bad line, counting from 1.
  claim if fails BadLine { number, .. } {
    at = number - 1 - old @lines.size
    0 <= at < parts.size
      and layout.is_bad(parts[at])
      and every part in parts[..at] { not layout.is_bad(part) }
  }

  // Some spreadsheets end lines with a lone CR, and a comment mustn't swallow what follows one.
  for part in text.split('\r') {
    spec done = parts.size - _rest.remaining().size

    invariant 0 <= done and _rest.remaining() == parts[done..]

    // Each line so far has been counted, so a bad one gets its own number.
    invariant @lines == old @lines + parts[..done] and @lines_read == @lines.size

    // Each line so far was good, and is in the sum.
    invariant every earlier in parts[..done] { not layout.is_bad(earlier) }
      and @poles.is_sum_of(counting.poles_on(@lines))

    proof counting.one_more_line(@poles, @lines, part)
    if @keeps_measurements {
      proof counting.one_more_measurement(@measurements, @lines, part)
    }

    @lines_read += 1
    @lines = proof_only(@lines + [part])
    layer = parse_line(part) catch mistake { fail BadLine { number: @lines_read, mistake } }
    if layer is some(measured) {
      pole = measured.pole()
      @poles = @poles.plus(pole)
      if @keeps_measurements {
        @measurements.push(Measurement { line_number: @lines_read, pole })
      }
    }
  }
}

// Returns none for a blank line, a comment or the heading.
fn parse_line(line: [u8]) -> Layer? {
  claim fails == layout.is_bad(line)
  claim if succeeds { (result is none) == layout.may_be_skipped(line) }
  claim if succeeds { result == layout.layer_on(line) }
  claim if fails mistake {
    (mistake == Mistake.error_value) == layout.is_error_row(line)
  }

  (before_comment, _) = line.cut('#')
  content = without_mark(before_comment).trim()
  if content.is_empty() {
    if starts_with_error_value(line) { fail Mistake.error_value }
    return none
  }

  [first, second] = fields(content) else fail Mistake.not_a_pair
  if first.equals_no_case_ascii("strike") and second.equals_no_case_ascii("dip") { return none }

  Layer {
    strike: parse_strike(first) else fail Mistake.bad_strike,
    dip: parse_dip(second) else fail Mistake.bad_dip,
  }
}

fn starts_with_error_value(line: [u8]) -> Bool {
  claim result == layout.is_error_row(line)

  text = without_mark(line).trim_start()
  error_values.any(value => text.starts_with(value))
}

// Joining spreadsheets' exports leaves a byte-order mark at the start of each.
fn without_mark(text: [u8]) -> [u8] { text.strip_prefix("\u{feff}") else text }

// A line has one kind of separator, so "120,5 30" with its decimal comma isn't read as 120 and 5.
fn fields(content: [u8]) -> List<[u8]> {
  claim result == layout.fields_in(content)

  if content.has(',') { return content.split(',').map(field => field.trim()) }
  if content.has('/') { return content.split('/').map(field => field.trim()) }
  content.words().list()
}

fn parse_strike(field: [u8]) -> Strike? { Strike.of(try parse_degrees(field)) }
fn parse_dip(field: [u8]) -> Dip? { Dip.of(try parse_degrees(field)) }

// Other programs export angles such as 29.999999999999996, so extra places are rounded.
fn parse_degrees(field: [u8]) -> Degrees? { Degrees.from_float(try field.to_float(), :half_even) }
