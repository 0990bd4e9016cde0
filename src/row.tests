import csv
import ./summary { axis, fold, plane }

// The fold's row, with these results and no name.
fn row_with(mean_plane: Outcome<Plane>, fold_axis: Outcome<Line>) -> Text {
  row_text("", Summary { ..fold, mean_plane, fold_axis })
}

fn row_text(name: Str, summary: Summary) -> Text {
  row(name, summary).into_text() else panic("the name was UTF-8")
}

test "numbers have the report's places, with no degree sign or padding" {
  measured = Summary {
    ..fold,
    mean_plane: :given(plane, :found(7, 1, [2])),
    fold_axis: :given(axis, :found(0, 0, [1])),
  }

  expect row_text("a.txt", measured)
    == "a.txt,1200,0.7500,0.2500,0.0000,5.0,20.5,95.0,8.0,7.0,0.0\n"
}

test "a horizontal plane has an empty strike, and a vertical axis an empty trend" {
  expect row_with(:given(:horizontal, none), :given(:vertical, none))
    == ",1200,0.7500,0.2500,0.0000,,0.0,,90.0,,\n"
}

test "a result with no margin has an empty one" {
  expect row_with(:given(plane, :too_few), :given(axis, :withheld_without([3])))
    == ",1200,0.7500,0.2500,0.0000,5.0,20.5,95.0,8.0,,\n"
}

test "a result that the tolerance withholds has empty fields" {
  expect row_with(:withheld(:near_tie), fold.fold_axis)
    == ",1200,0.7500,0.2500,0.0000,,,95.0,8.0,,\n"
  expect row_with(fold.mean_plane, :withheld(:near_tie))
    == ",1200,0.7500,0.2500,0.0000,5.0,20.5,,,,\n"
}

test "a result that --within withholds has no direction, but keeps any margin" {
  expect row_with(:withheld(:uncertain(5, :found(7, 1, [2]))), :given(axis, :found(3, 1, [2])))
    == ",1200,0.7500,0.2500,0.0000,,,95.0,8.0,7.0,3.0\n"
  expect row_with(
    :given(plane, :found(3, 1, [2])),
    :withheld(:uncertain(5, :withheld_without([3]))),
  ) == ",1200,0.7500,0.2500,0.0000,5.0,20.5,,,3.0,\n"
}

test "a name is quoted only for a comma, a double quote, a CR or an LF" {
  expect name_field("a,b") == `"a,b"`.bytes
  expect name_field(`"a""b`) == `"""a""""b"`.bytes
  expect name_field("a\rb") == "\"a\rb\"".bytes
  expect name_field("a\n") == "\"a\n\"".bytes

  for name in [" north ridge ", "it's;\ta\\b", "1+1=2", "\u{feff}a", "Rhône"] {
    expect name_field(name) == name.bytes
  }
}

test "a CSV reader finds one row of eleven fields, and a name for the file, whatever that is" (
  parts: List<Text>,
  mean_plane: Outcome<Plane>,
  fold_axis: Outcome<Line>,
) {
  start = each("", "=", "+", "-", "@", "/", " =", "\"=")
  name = start + parts.join(each("", ",", "\"", "\r", "\n", "\",\r\n"))
  summary = Summary { ..fold, mean_plane, fold_axis }
  is_like_formula = ["=", "+", "-", "@"].any(sign => name.starts_with(sign))

  // A reader drops a byte-order mark from the start of a table, so the row goes under a heading.
  [_, cells] = csv.rows("heading\n{row_text(name, summary)}", ',')
    else panic("there's one row under the heading")
  expect cells.size == 11 and cells[0] == if is_like_formula { "./{name}" } else { name }
}
