// Words a summary for the person who ran the command.
import ./analysis { Eigenvalue, Fraction }
import ./attitude { Bearing, Line, Plane }
import ./margins { Margin, min_measurements }
import ./summary { Reason, Summary }

// The lines of an explanation start under the values.
const indent = "              "

const max_listed_lines = 5

pub fn report(summary: Summary) -> Text {
  values = [summary.largest, summary.middle, summary.smallest].map(value => four_places(value))
  """
    Measurements: {summary.count}
    Eigenvalues:  {values.join("  ")}
    {plane_entry(summary)}
    {axis_entry(summary)}

    """
}

// The report's entry for each result that's withheld, which says why.
pub fn withheld_entries(summary: Summary) -> List<Text> {
  claim result.has(plane_entry(summary)) == (summary.mean_plane is :withheld(_))
  claim result.has(axis_entry(summary)) == (summary.fold_axis is :withheld(_))

  var entries = List<Text>()
  if summary.mean_plane is :withheld(_) { entries.push(plane_entry(summary)) }
  if summary.fold_axis is :withheld(_) { entries.push(axis_entry(summary)) }
  entries
}

fn plane_entry(summary: Summary) -> Text {
  text = match summary.mean_plane {
    :given(plane, margin) => with_margin(describe_plane(plane), margin)
    :withheld(reason) =>
      explanation(reason, summary.tolerance, "largest", "No one orientation dominates the layers")
  }

  "Mean plane:   {text}"
}

fn axis_entry(summary: Summary) -> Text {
  text = match summary.fold_axis {
    :given(axis, margin) => with_margin(describe_axis(axis), margin)
    :withheld(reason) => explanation(
      reason,
      summary.tolerance,
      "smallest",
      "The layers don't clearly bend around one line",
    )
  }

  "Fold axis:    {text}"
}

fn describe_plane(plane: Plane) -> Text {
  match plane {
    :dipping(strike, dip) => "strike {compass(strike)}, dip {dip}°"
    :horizontal => "horizontal (dip 0.0°, so it has no strike)"
  }
}

fn describe_axis(axis: Line) -> Text {
  match axis {
    :plunging(trend, plunge) => "trend {compass(trend)}, plunge {plunge}°"
    :vertical => "vertical (plunge 90.0°, so it has no trend)"
  }
}

fn with_margin(description: Str, margin: Margin?) -> Text {
  claim if margin is none { result == description } else { result.starts_with("{description}\n") }

  if margin is some(shown) { "{description}\n{indent}{margin_lines(shown)}" } else { description }
}

// `rank` names the result's eigenvalue, and `meaning` is what a near tie says about the layers.
fn explanation(reason: Reason, tolerance: Fraction, rank: Str, meaning: Str) -> Text {
  claim result.starts_with("withheld\n")

  gap = tolerance.text().without_trailing_zeros()
  match reason {
    :near_tie => """
      withheld
      {indent}The {rank} eigenvalue is within {gap} (the tolerance) of the middle one.
      {indent}{meaning}, so this would be mostly noise.
      """
    :uncertain(margin_limit, margin) => """
      withheld
      {indent}The layers don't pin it down to within {margin_limit}°.
      {indent}{margin_lines(margin)}
      """
  }
}

fn margin_lines(margin: Margin) -> Text {
  match margin {
    :too_few => "No margin: it needs at least {min_measurements} measurements."
    :withheld_without(lines) => "No margin: it would be withheld without {any_one_of(lines)}."
    :found(angle, turn, _) if turn == 0 => "Margin: {angle}°"
    :found(angle, turn, lines) =>
      "Margin: {angle}°\n{indent}It turns most, by {turn}°, without {any_one_of(lines)}."
  }
}

fn any_one_of(lines: [Int]) -> Text {
  if lines is [line] { return "line {line}" }

  listed = lines.first_items(max_listed_lines).map(number => "{number}").join(", ")
  if lines.size <= max_listed_lines { return "any one of lines {listed}" }
  "any one of lines {listed} and {lines.size - max_listed_lines} more"
}

pub fn four_places(value: Eigenvalue) -> Text { F64(value).to_fixed(4) }

// Bearings have three digits before the point, as in a field notebook.
fn compass(bearing: Bearing) -> Text { "{bearing.text().pad_start(5, '0')}°" }
