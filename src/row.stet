// Writes an analysis as one row of a spreadsheet, with commas between the fields.
import ./analysis { Analysis }
import ./margins { Verdict, is_withheld }
import ./report { four_places }

// The name is bytes, since a file's name needn't be UTF-8.
pub fn row(name: [u8], analysis: Analysis, on_plane: Verdict?, on_axis: Verdict?) -> List<u8> {
  claim result
    == name_field(name)
      + ",".bytes
      + number_fields(analysis, on_plane, on_axis).join(",").bytes
      + "\n".bytes

  // The first cell never starts like a formula, whether or not it's quoted.
  claim result[if result[0] == '"' { 1 } else { 0 }] is not '=' | '+' | '-' | '@'

  concat([name_field(name), ",{number_fields(analysis, on_plane, on_axis).join(",")}\n"])
}

fn name_field(name: [u8]) -> List<u8> { quoted_if_needed(unlike_a_formula(name)) }

// Such a name is always a relative path, so with ./ before it, it names the same file.
fn unlike_a_formula(name: [u8]) -> List<u8> {
  if name.first() is some('=' | '+' | '-' | '@') { concat(["./", name]) } else { name }
}

// The csv library would need UTF-8, and would also quote a name that starts with a byte-order mark.
fn quoted_if_needed(name: [u8]) -> List<u8> {
  if not name.any(byte => byte is ',' | '"' | '\r' | '\n') { return name }
  concat(["\"", name.replace("\"", "\"\""), "\""])
}

fn number_fields(analysis: Analysis, on_plane: Verdict?, on_axis: Verdict?) -> [Text; 10] {
  claim result[0] == "{analysis.count}"
  claim result[1] == four_places(analysis.largest)
  claim result[2] == four_places(analysis.middle)
  claim result[3] == four_places(analysis.smallest)

  // A direction that the report gives is in the row, with the same angles.
  claim if on_plane is not some(:rejected(_, _)) and analysis.mean_plane is :found(plane) {
    (result[4], result[5])
      == if plane is :dipping(strike, dip) { ("{strike}", "{dip}") } else { ("", "0.0") }
  }

  claim if on_axis is not some(:rejected(_, _)) and analysis.fold_axis is :found(line) {
    (result[6], result[7])
      == if line is :plunging(trend, plunge) { ("{trend}", "{plunge}") } else { ("", "90.0") }
  }

  // No part of a withheld direction reaches the spreadsheet.
  claim if is_withheld(:mean_plane, analysis, on_plane) { result[4] == "" and result[5] == "" }
  claim if is_withheld(:fold_axis, analysis, on_axis) { result[6] == "" and result[7] == "" }

  claim is_margin_in(result[8], on_plane), is_margin_in(result[9], on_axis)

  (strike, dip) = strike_and_dip(analysis, on_plane)
  (trend, plunge) = trend_and_plunge(analysis, on_axis)
  [
    "{analysis.count}",
    four_places(analysis.largest),
    four_places(analysis.middle),
    four_places(analysis.smallest),
    strike,
    dip,
    trend,
    plunge,
    margin_field(on_plane),
    margin_field(on_axis),
  ]
}

spec fn is_margin_in(field: Str, verdict: Verdict?) -> Bool {
  match verdict {
    none => field == ""
    some(:accepted(margin)) | some(:rejected(_, margin)) => if margin is :found(angle, _, _) {
      field == "{angle}"
    } else {
      field == ""
    }
  }
}

fn strike_and_dip(analysis: Analysis, verdict: Verdict?) -> (Text, Text) {
  if verdict is some(:rejected(_, _)) { return ("", "") }

  match analysis.mean_plane {
    :found(:dipping(strike, dip)) => ("{strike}", "{dip}")
    :found(:horizontal) => ("", "0.0")
    :withheld => ("", "")
  }
}

fn trend_and_plunge(analysis: Analysis, verdict: Verdict?) -> (Text, Text) {
  if verdict is some(:rejected(_, _)) { return ("", "") }

  match analysis.fold_axis {
    :found(:plunging(trend, plunge)) => ("{trend}", "{plunge}")
    :found(:vertical) => ("", "90.0")
    :withheld => ("", "")
  }
}

// A result that's withheld for its margin still has that margin, as in the report.
fn margin_field(verdict: Verdict?) -> Text {
  match verdict {
    some(:accepted(:found(angle, _, _))) | some(:rejected(_, :found(angle, _, _))) => "{angle}"
    else => ""
  }
}
