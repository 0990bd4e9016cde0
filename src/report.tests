import vectors { vec3 }

const fold = Analysis {
  count: 12,
  largest: 0.74996,
  middle: 0.25,
  smallest: 0.00004,
  tolerance: 0.05,
  mean_plane: :found(:dipping(5, 20.5)),
  fold_axis: :found(:plunging(95, 8)),
  largest_vector: vec3(0.031, -0.349, 0.937),
  smallest_vector: vec3(-0.086, 0.986, 0.139),
}

test "both results are given" {
  expect report(fold) == """
    Measurements: 12
    Eigenvalues:  0.7500  0.2500  0.0000
    Mean plane:   strike 005.0°, dip 20.5°
    Fold axis:    trend 095.0°, plunge 8.0°

    """
}

test "a horizontal plane and a vertical axis get no compass direction" {
  expect mean_plane(Analysis { ..fold, mean_plane: :found(:horizontal) })
    == "horizontal (dip 0.0°, so it has no strike)"
  expect fold_axis(Analysis { ..fold, fold_axis: :found(:vertical) })
    == "vertical (plunge 90.0°, so it has no trend)"
}

test "each withheld result is explained" {
  expect report(Analysis { ..fold, tolerance: 1, mean_plane: :withheld, fold_axis: :withheld })
    == """
      Measurements: 12
      Eigenvalues:  0.7500  0.2500  0.0000
      Mean plane:   withheld
                    The largest eigenvalue is within 1 (the tolerance) of the middle one.
                    No one orientation dominates the layers, so this would be mostly noise.
      Fold axis:    withheld
                    The smallest eigenvalue is within 1 (the tolerance) of the middle one.
                    The layers don't clearly bend around one line, so this would be mostly noise.

      """
}

test "up to five lines are listed, and the rest are counted" {
  expect any_one_of([6]) == "line 6"
  expect any_one_of([2, 5]) == "any one of lines 2, 5"
  expect any_one_of([2, 5, 9, 10, 1200]) == "any one of lines 2, 5, 9, 10, 1200"
  expect any_one_of([2, 5, 9, 10, 11, 12]) == "any one of lines 2, 5, 9, 10, 11 and 1 more"
}

test "a turn of 0.0° isn't mentioned, though there may still be a margin" {
  expect margin_lines(:found(0.2, 0, [1, 2, 3, 4])) == "Margin: 0.2°"
}
