// Writes a summary as one row of a spreadsheet, with commas between the fields.
import ./attitude { Line, Plane }
import ./report { four_places }
import ./summary { Outcome, Summary }

// The name is bytes, since a file's name needn't be UTF-8.
pub fn row(name: [u8], summary: Summary) -> List<u8> {
  claim result == name_field(name) + ",".bytes + number_fields(summary).join(",").bytes + "\n".bytes

  // The first cell never starts like a formula, whether or not it's quoted.
  claim result[if result[0] == '"' { 1 } else { 0 }] is not '=' | '+' | '-' | '@'

  concat([name_field(name), ",{number_fields(summary).join(",")}\n"])
}

fn name_field(name: [u8]) -> List<u8> { quoted_if_needed(unlike_a_formula(name)) }

// Such a name is always a relative path, so with ./ before it, it names the same file.
fn unlike_a_formula(name: [u8]) -> List<u8> {
  if name.first() is some('=' | '+' | '-' | '@') { concat(["./", name]) } else { name }
}

// The csv library would need UTF-8, and would also quote a name that starts with a byte-order mark.
fn quoted_if_needed(name: [u8]) -> List<u8> {
  if not name.any(byte => byte is ',' | '"' | '\r' | '\n') { return name }
  concat(["\"", name.replace("\"", "\"\""), "\""])
}

fn number_fields(summary: Summary) -> [Text; 10] {
  claim result[0] == "{summary.count}"
  claim result[1] == four_places(summary.largest)
  claim result[2] == four_places(summary.middle)
  claim result[3] == four_places(summary.smallest)

  // A direction that the report gives is in the row, with the same angles.
  claim if summary.mean_plane is :given(plane, _) {
    (result[4], result[5])
      == if plane is :dipping(strike, dip) { ("{strike}", "{dip}") } else { ("", "0.0") }
  }

  claim if summary.fold_axis is :given(line, _) {
    (result[6], result[7])
      == if line is :plunging(trend, plunge) { ("{trend}", "{plunge}") } else { ("", "90.0") }
  }

  // No part of a withheld direction reaches the spreadsheet.
  claim if summary.mean_plane is :withheld(_) { result[4] == "" and result[5] == "" }
  claim if summary.fold_axis is :withheld(_) { result[6] == "" and result[7] == "" }

  claim is_margin_in(result[8], summary.mean_plane), is_margin_in(result[9], summary.fold_axis)

  (strike, dip) = plane_fields(summary.mean_plane)
  (trend, plunge) = axis_fields(summary.fold_axis)
  [
    "{summary.count}",
    four_places(summary.largest),
    four_places(summary.middle),
    four_places(summary.smallest),
    strike,
    dip,
    trend,
    plunge,
    margin_field(summary.mean_plane),
    margin_field(summary.fold_axis),
  ]
}

spec fn is_margin_in<T>(field: Str, outcome: Outcome<T>) -> Bool {
  match outcome {
    :given(_, none) | :withheld(:near_tie) => field == ""
    :given(_, some(margin)) | :withheld(:uncertain(_, margin)) => if margin is :found(angle, _, _) {
      field == "{angle}"
    } else {
      field == ""
    }
  }
}

fn plane_fields(mean_plane: Outcome<Plane>) -> (Text, Text) {
  match mean_plane {
    :given(:dipping(strike, dip), _) => ("{strike}", "{dip}")
    :given(:horizontal, _) => ("", "0.0")
    :withheld(_) => ("", "")
  }
}

fn axis_fields(fold_axis: Outcome<Line>) -> (Text, Text) {
  match fold_axis {
    :given(:plunging(trend, plunge), _) => ("{trend}", "{plunge}")
    :given(:vertical, _) => ("", "90.0")
    :withheld(_) => ("", "")
  }
}

// A result that's withheld for its margin still has that margin, as in the report.
fn margin_field<T>(outcome: Outcome<T>) -> Text {
  match outcome {
    :given(_, some(:found(angle, _, _))) | :withheld(:uncertain(_, :found(angle, _, _))) =>
      "{angle}"
    else => ""
  }
}
