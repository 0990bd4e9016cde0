// Words an analysis for the person who ran the command.
import ./analysis { Analysis, Eigenvalue }
import ./attitude { Bearing }
import ./margins { Margin, Verdict, is_withheld, min_measurements }

// The lines of an explanation start under the values.
const indent = "              "

const max_listed_lines = 5

pub fn report(analysis: Analysis, on_plane: Verdict? = none, on_axis: Verdict? = none) -> Text {
  values = [analysis.largest, analysis.middle, analysis.smallest].map(value => four_places(value))
  """
    Measurements: {analysis.count}
    Eigenvalues:  {values.join("  ")}
    {plane_entry(analysis, on_plane)}
    {axis_entry(analysis, on_axis)}

    """
}

// The report's entry for each result that's withheld, which says why.
pub fn withheld_entries(analysis: Analysis, on_plane: Verdict?, on_axis: Verdict?) -> List<Text> {
  claim result.has(plane_entry(analysis, on_plane)) == is_withheld(:mean_plane, analysis, on_plane)
  claim result.has(axis_entry(analysis, on_axis)) == is_withheld(:fold_axis, analysis, on_axis)

  var entries = List<Text>()
  if analysis.mean_plane is :withheld or on_plane is some(:rejected(_, _)) {
    entries.push(plane_entry(analysis, on_plane))
  }

  if analysis.fold_axis is :withheld or on_axis is some(:rejected(_, _)) {
    entries.push(axis_entry(analysis, on_axis))
  }

  entries
}

fn plane_entry(analysis: Analysis, verdict: Verdict?) -> Text {
  "Mean plane:   {with_verdict(mean_plane(analysis), verdict)}"
}

fn axis_entry(analysis: Analysis, verdict: Verdict?) -> Text {
  "Fold axis:    {with_verdict(fold_axis(analysis), verdict)}"
}

fn mean_plane(analysis: Analysis) -> Text {
  match analysis.mean_plane {
    :found(:dipping(strike, dip)) => "strike {compass(strike)}, dip {dip}°"
    :found(:horizontal) => "horizontal (dip 0.0°, so it has no strike)"
    :withheld => explanation(analysis, "largest", "No one orientation dominates the layers")
  }
}

fn fold_axis(analysis: Analysis) -> Text {
  match analysis.fold_axis {
    :found(:plunging(trend, plunge)) => "trend {compass(trend)}, plunge {plunge}°"
    :found(:vertical) => "vertical (plunge 90.0°, so it has no trend)"
    :withheld => explanation(analysis, "smallest", "The layers don't clearly bend around one line")
  }
}

fn explanation(analysis: Analysis, rank: Str, meaning: Str) -> Text {
  tolerance = analysis.tolerance.text().without_trailing_zeros()
  """
    withheld
    {indent}The {rank} eigenvalue is within {tolerance} (the tolerance) of the middle one.
    {indent}{meaning}, so this would be mostly noise.
    """
}

fn with_verdict(finding: Str, verdict: Verdict?) -> Text {
  claim if verdict is none { result == finding }
  claim if verdict is some(:accepted(_)) { result.starts_with("{finding}\n") }
  claim if verdict is some(:rejected(_, _)) { result.starts_with("withheld\n") }

  match verdict {
    none => finding
    some(:accepted(margin)) => "{finding}\n{indent}{margin_lines(margin)}"
    some(:rejected(limit, margin)) => """
      withheld
      {indent}The layers don't pin it down to within {limit}°.
      {indent}{margin_lines(margin)}
      """
  }
}

fn margin_lines(margin: Margin) -> Text {
  match margin {
    :too_few => "No margin: it needs at least {min_measurements} measurements."
    :withheld_without(lines) => "No margin: it would be withheld without {any_one_of(lines)}."
    :found(angle, turn, _) if turn == 0 => "Margin: {angle}°"
    :found(angle, turn, lines) =>
      "Margin: {angle}°\n{indent}It turns most, by {turn}°, without {any_one_of(lines)}."
  }
}

fn any_one_of(lines: [Int]) -> Text {
  if lines is [line] { return "line {line}" }

  listed = lines.first_items(max_listed_lines).map(number => "{number}").join(", ")
  if lines.size <= max_listed_lines { return "any one of lines {listed}" }
  "any one of lines {listed} and {lines.size - max_listed_lines} more"
}

pub fn four_places(value: Eigenvalue) -> Text { F64(value).to_fixed(4) }

// Bearings have three digits before the point, as in a field notebook.
fn compass(bearing: Bearing) -> Text { "{bearing.text().pad_start(5, '0')}°" }
