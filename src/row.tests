import csv
import vectors { vec3 }

const fold = Analysis {
  count: 1200,
  largest: 0.74996,
  middle: 0.25,
  smallest: 0.00004,
  tolerance: 0.05,
  mean_plane: :found(:dipping(5, 20.5)),
  fold_axis: :found(:plunging(95, 8)),
  largest_vector: vec3(0.031, -0.349, 0.937),
  smallest_vector: vec3(-0.086, 0.986, 0.139),
}

fn row_text(name: Str, analysis: Analysis, on_plane: Verdict?, on_axis: Verdict?) -> Text {
  row(name, analysis, on_plane, on_axis).into_text() else panic("the name was UTF-8")
}

test "numbers have the report's places, with no degree sign or padding" {
  expect row_text("a.txt", fold, :accepted(:found(7, 1, [2])), :accepted(:found(0, 0, [1])))
    == "a.txt,1200,0.7500,0.2500,0.0000,5.0,20.5,95.0,8.0,7.0,0.0\n"
}

test "a horizontal plane has an empty strike, and a vertical axis an empty trend" {
  level = Analysis { ..fold, mean_plane: :found(:horizontal), fold_axis: :found(:vertical) }
  expect row_text("", level, none, none) == ",1200,0.7500,0.2500,0.0000,,0.0,,90.0,,\n"
}

test "a result with no margin has an empty one" {
  expect row_text("", fold, :accepted(:too_few), :accepted(:withheld_without([3])))
    == ",1200,0.7500,0.2500,0.0000,5.0,20.5,95.0,8.0,,\n"
}

test "a result that the tolerance withholds has empty fields" {
  expect row_text("", Analysis { ..fold, mean_plane: :withheld }, none, none)
    == ",1200,0.7500,0.2500,0.0000,,,95.0,8.0,,\n"
  expect row_text("", Analysis { ..fold, fold_axis: :withheld }, none, none)
    == ",1200,0.7500,0.2500,0.0000,5.0,20.5,,,,\n"
}

test "a result that --within withholds has no direction, but keeps any margin" {
  expect row_text("", fold, :rejected(5, :found(7, 1, [2])), :accepted(:found(3, 1, [2])))
    == ",1200,0.7500,0.2500,0.0000,,,95.0,8.0,7.0,3.0\n"
  expect row_text("", fold, :accepted(:found(3, 1, [2])), :rejected(5, :withheld_without([3])))
    == ",1200,0.7500,0.2500,0.0000,5.0,20.5,,,3.0,\n"
}

test "a name is quoted only for a comma, a double quote, a CR or an LF" {
  expect name_field("a,b") == `"a,b"`.bytes
  expect name_field(`"a""b`) == `"""a""""b"`.bytes
  expect name_field("a\rb") == "\"a\rb\"".bytes
  expect name_field("a\n") == "\"a\n\"".bytes

  for name in [" north ridge ", "it's;\ta\\b", "1+1=2", "\u{feff}a", "Rhône"] {
    expect name_field(name) == name.bytes
  }
}

test "a CSV reader finds one row of eleven fields, and a name for the file, whatever that is" (
  parts: List<Text>,
  on_plane: Verdict?,
  on_axis: Verdict?,
) {
  start = each("", "=", "+", "-", "@", "/", " =", "\"=")
  name = start + parts.join(each("", ",", "\"", "\r", "\n", "\",\r\n"))
  is_like_formula = ["=", "+", "-", "@"].any(sign => name.starts_with(sign))

  // A reader drops a byte-order mark from the start of a table, so the row goes under a heading.
  [_, cells] = csv.rows("heading\n{row_text(name, fold, on_plane, on_axis)}", ',')
    else panic("there's one row under the heading")
  expect cells.size == 11 and cells[0] == if is_like_formula { "./{name}" } else { name }
}
