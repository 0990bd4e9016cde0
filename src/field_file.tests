pub fn file_of(lines: [Str], keeps_measurements: Bool = true) -> FieldFile {
  var file = FieldFile.new(keeps_measurements)
  for line in lines { file.add_lines(line) }
  file
}

fn poles_in(lines: [Str]) -> PoleSum { file_of(lines, keeps_measurements: false).poles }

test "a measurement may be written in several ways" {
  line =
    each("45 7.5", "045/07.5", "45,7.5", " 45 , 7.50 ", "45\t7.5", "45 7.5# a, b/c", "4.5e1 7.5")
  expect parse_line(line) == Layer { strike: 45, dip: 7.5 }
}

test "blank lines, comments and headings hold no measurement" {
  expect parse_line(each("", " \t", "# 10 20", "strike,dip", "Strike Dip")) is none
}

test "half a heading is refused, and so is one that's reversed, misspelled or too long" {
  expect parse_line(
    each("strike 35", "strike,", "strike strike", "dip dip", "dip strike", "strikes dips")
  ) fails :bad_strike
  expect parse_line(each("120 dip", "120,DIP", "120/dip # limb")) fails :bad_dip
  expect parse_line(each("strike", "dip", "strike dip 35", "120 strike dip")) fails :not_a_pair
}

test "an error value is refused whatever follows it" {
  value = each("#N/A", "#VALUE!", "#REF!", "#DIV/0!", "#NAME?", "#NUM!", "#NULL!")
  line = each("", " \t", "\u{feff}", "\u{feff} ") + value + each("", ",35", "x", " # note")
  expect parse_line(line) fails :error_value
}

test "an error value that isn't listed, or isn't first, is a comment" {
  expect parse_line(each("#WERT!,35", "#SPILL!,35", "#Value!,35", "#N/", "strike,dip #N/A")) is none
  expect parse_line("120 35 #N/A") == Layer { strike: 120, dip: 35 }
  expect parse_line("120,#N/A") fails :bad_dip
  expect parse_line(each("120 #N/A", "\"#N/A\",35", " \u{feff}#N/A,35")) fails :not_a_pair
}

test "a comment may be in any encoding" {
  expect parse_line(concat(["10 20 # 20", [0xb0]])) == Layer { strike: 10, dip: 20 }
}

test "a byte-order mark is ignored only at the start of a line" {
  expect parse_line("\u{feff}10 20") == Layer { strike: 10, dip: 20 }
  expect parse_line(each("\u{feff}", "\u{feff}# day 2", "\u{feff}strike,dip")) is none
  expect parse_line("1\u{feff}0 20") fails :bad_strike
  expect parse_line("10 \u{feff}20") fails :bad_dip
}

test "extra decimal places are rounded" {
  expect parse_line("29.999999999999996 90.00000000000001") == Layer { strike: 30, dip: 90 }
}

test "a line needs exactly two fields" {
  expect parse_line(
    each("10", "10 20 30", "10,20,", "10,,20", "10;20", "10/20/30")
  ) fails :not_a_pair
}

test "a bad strike is refused" {
  line = each("-1 20", "360.001 20", "N30E 20", ",20", "nan 20", "inf 20", "1e300 20", "dip,strike")
  expect parse_line(line) fails :bad_strike
}

test "a bad dip is refused" {
  expect parse_line(each("10 -1", "10 90.001", "10 20SE", "10,", "120,5 30")) fails :bad_dip
}

test "a mistake gives its line's number, counting those with no measurement" {
  expect poles_in(["# site 1", "", "10 20", "10 91"]) fails BadLine { number: 4, mistake: :bad_dip }
}

test "a lone CR ends a line, and its comment" {
  expect poles_in(["# site 1\r10 20\r30 40"]) == poles_in(["10 20", "30 40"])
}

test "a lone CR counts toward a line's number, even after a blank line" {
  expect poles_in(["10 20\r\r30 40", "\r10 91\r400 0"]) fails BadLine {
    number: 5,
    mistake: :bad_dip,
  }
}

test "every layer that's written counts once" (layers: List<Layer>) {
  var file = FieldFile.new(keeps_measurements: false), expected = PoleSum {}
  for layer in layers {
    file.add_lines("{layer.strike} {layer.dip}")
    expected = expected.plus(layer.pole())
  }

  expect file.poles == expected
}

test "a damaged line is counted or refused, unless it became a comment" (position: u8, byte: u8) {
  var line = copy "120.5, 35 # limb".bytes
  line[Int(position) % line.size] = byte
  var file = FieldFile.new(keeps_measurements: false)
  file.add_lines(line) catch _ { return }
  expect file.poles.count == if line[0] == '#' { 0 } else { 1 }
}

test "measurements are kept only on request, with the numbers that a refusal would give" {
  lines = ["strike dip", "10 20\r\r10 20", "# hinge", "30 40"]
  kept = file_of(lines, keeps_measurements: true)
  summed = file_of(lines, keeps_measurements: false)

  (limb, hinge) = (Layer { strike: 10, dip: 20 }.pole(), Layer { strike: 30, dip: 40 }.pole())
  expect kept.measurements == [
    Measurement { line_number: 2, pole: limb },
    Measurement { line_number: 4, pole: limb },
    Measurement { line_number: 6, pole: hinge },
  ]
  expect summed.measurements.is_empty() and summed.poles == kept.poles
}
