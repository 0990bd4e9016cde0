import ./summary { fold }

test "both results are given" {
  expect report(fold) == """
    Measurements: 1200
    Eigenvalues:  0.7500  0.2500  0.0000
    Mean plane:   strike 005.0°, dip 20.5°
    Fold axis:    trend 095.0°, plunge 8.0°

    """
}

test "a horizontal plane and a vertical axis get no compass direction" {
  expect describe_plane(:horizontal) == "horizontal (dip 0.0°, so it has no strike)"
  expect describe_axis(:vertical) == "vertical (plunge 90.0°, so it has no trend)"
}

test "each withheld result is explained" {
  tied = Summary {
    ..fold,
    tolerance: 1,
    mean_plane: :withheld(:near_tie),
    fold_axis: :withheld(:near_tie),
  }

  expect report(tied) == """
    Measurements: 1200
    Eigenvalues:  0.7500  0.2500  0.0000
    Mean plane:   withheld
                  The largest eigenvalue is within 1 (the tolerance) of the middle one.
                  No one orientation dominates the layers, so this would be mostly noise.
    Fold axis:    withheld
                  The smallest eigenvalue is within 1 (the tolerance) of the middle one.
                  The layers don't clearly bend around one line, so this would be mostly noise.

    """
}

test "up to five lines are listed, and the rest are counted" {
  expect any_one_of([6]) == "line 6"
  expect any_one_of([2, 5]) == "any one of lines 2, 5"
  expect any_one_of([2, 5, 9, 10, 1200]) == "any one of lines 2, 5, 9, 10, 1200"
  expect any_one_of([2, 5, 9, 10, 11, 12]) == "any one of lines 2, 5, 9, 10, 11 and 1 more"
}

test "a turn of 0.0° isn't mentioned, though there may still be a margin" {
  expect margin_lines(:found(0.2, 0, [1, 2, 3, 4])) == "Margin: 0.2°"
}
