// Words an analysis for the person who ran the command.
import ./analysis { Analysis, Eigenvalue }
import ./attitude { Bearing }

// The lines of an explanation start under the values.
const indent = "              "

pub fn report(analysis: Analysis) -> Text {
  values = [analysis.largest, analysis.middle, analysis.smallest].map(value => four_places(value))
  """
    Measurements: {analysis.count}
    Eigenvalues:  {values.join("  ")}
    Mean plane:   {mean_plane(analysis)}
    Fold axis:    {fold_axis(analysis)}

    """
}

fn mean_plane(analysis: Analysis) -> Text {
  match analysis.mean_plane {
    :found(:dipping(strike, dip)) => "strike {compass(strike)}, dip {dip}°"
    :found(:horizontal) => "horizontal (dip 0.0°, so it has no strike)"
    :withheld => explanation(analysis, "largest", "No one orientation dominates the layers")
  }
}

fn fold_axis(analysis: Analysis) -> Text {
  match analysis.fold_axis {
    :found(:plunging(trend, plunge)) => "trend {compass(trend)}, plunge {plunge}°"
    :found(:vertical) => "vertical (plunge 90.0°, so it has no trend)"
    :withheld => explanation(analysis, "smallest", "The layers don't clearly bend around one line")
  }
}

fn explanation(analysis: Analysis, rank: Str, meaning: Str) -> Text {
  tolerance = analysis.tolerance.text().without_trailing_zeros()
  """
    withheld
    {indent}The {rank} eigenvalue is within {tolerance} (the tolerance) of the middle one.
    {indent}{meaning}, so this would be mostly noise.
    """
}

fn four_places(value: Eigenvalue) -> Text { F64(value).to_fixed(4) }

// Bearings have three digits before the point, as in a field notebook.
fn compass(bearing: Bearing) -> Text { "{bearing.text().pad_start(5, '0')}°" }
