// The mean plane, the fold axis and the tolerance.
import random
import server/scenarios { CommandResult, run_command }
import ../analysis { Tolerance }
import ../layers { Degrees, Layer }
import ../main { with_tool }
import ../plain_model { Direction }
import ./helpers { anticline, flipped_if_vertical, numbers_after, terminated, written_out }

test "the README's anticline" with scenarios {
  stdout = """
    Measurements: 8
    Eigenvalues:  0.6715  0.3283  0.0002
    Mean plane:   strike 303.3°, dip 18.1°
    Fold axis:    trend 041.4°, plunge 17.9°

    """

  with_tool(() => {
    expect run_command("", input: anticline) == CommandResult { stdout }
  })
}

test "the tolerance is 0.05 unless it's set" with scenarios {
  with_tool(() => {
    // The square of a sine passes 0.05 between 12.9° and 13°.
    expect run_command("", input: "0 12.9\n180 12.9").stdout.contains("Fold axis:    withheld")
    expect run_command("", input: "0 13\n180 13").stdout.contains("Fold axis:    trend")
    expect run_command("-t 0", input: "0 1\n180 1").stdout.contains("Fold axis:    trend")

    strict = run_command("fold --tolerance 0.25")
    expect strict.exit_code == 0
    expect strict.stdout.contains("The smallest eigenvalue is within 0.25")
  })
}

test "a tie is withheld even with a tolerance of 0" with scenarios {
  stdout = """
    Measurements: 3
    Eigenvalues:  0.3333  0.3333  0.3333
    Mean plane:   withheld
                  The largest eigenvalue is within 0.00000001 (the tolerance) of the middle one.
                  No one orientation dominates the layers, so this would be mostly noise.
    Fold axis:    withheld
                  The smallest eigenvalue is within 0.00000001 (the tolerance) of the middle one.
                  The layers don't clearly bend around one line, so this would be mostly noise.

    """

  with_tool(() => {
    input = "17 35\n197 55\n107 90\n"
    expect run_command("-t 0", input: input) == CommandResult { stdout }
  })
}

test "a fold axis that leads by exactly the tolerance is withheld" with scenarios {
  stdout = """
    Measurements: 2
    Eigenvalues:  0.7500  0.2500  0.0000
    Mean plane:   horizontal (dip 0.0°, so it has no strike)
    Fold axis:    withheld
                  The smallest eigenvalue is within 0.25 (the tolerance) of the middle one.
                  The layers don't clearly bend around one line, so this would be mostly noise.

    """

  with_tool(() => {
    input = "0 30\n180 30\n"
    expect run_command("-t 0.25", input: input) == CommandResult { stdout }
  })
}

test "a mean plane that leads by exactly the tolerance is withheld" with scenarios {
  // These layers are perpendicular, so the gap is (2687 - 2431) / 5120, which is 0.05.
  input = "17 50\n".repeat(2687) + "197 40\n".repeat(2431) + "107 90\n".repeat(2)
  with_tool(() => {
    expect run_command("", input: input).stdout.contains("Mean plane:   withheld")
  })
}

test "reordering the lines and flipping vertical layers changes nothing" (
  layers: List<(Layer, Bool)>,
  tolerance: Tolerance,
) with scenarios {
  var measured: List<Layer> = [Layer { strike: 10.1, dip: 90 }]
  var turned: List<Layer> = [Layer { strike: 190.1, dip: 90 }]
  for (layer, is_vertical) in layers {
    vertical = Layer { ..layer, dip: 90 }
    measured.push(if is_vertical { vertical } else { layer })
    turned.push(if is_vertical { flipped_if_vertical(vertical) } else { layer })
  }

  (lines, flipped) = (written_out(measured), written_out(turned))
  with_tool(() => {
    original = run_command("-t {tolerance}", input: lines.join("\n"))
    expect original.exit_code == 0
    expect run_command("-t {tolerance}", input: flipped.reversed().join("\n")) == original
  })
}

fn expect_same_as_model(layers: [Layer], tolerance: Tolerance) {
  input = terminated(written_out(layers))
  outcome = run_command("-t {tolerance}", input: input)
  expect outcome.exit_code == 0 and outcome.stderr == ""
  output = outcome.stdout

  poles = layers.map(layer => plain_model.upward_pole(F64(layer.strike), F64(layer.dip)))
  values = plain_model.eigenvalues(poles)
  expect numbers_after("Measurements:", output) == [F64(layers.size)]
  for rank, value in values {
    expect numbers_after("Eigenvalues:", output)[rank].is_near(value, 0.0000501)
  }

  for direction in Direction.all {
    (label, name) = match direction {
      :mean_plane => ("Mean plane:   ", "largest")
      :fold_axis => ("Fold axis:    ", "smallest")
    }

    // The model is too rough to settle a near tie. analysis.tests has exact ones.
    gap = (values[direction.rank] - values[1]).abs()
    if gap.is_near(F64(tolerance), 1e-6) { continue }

    is_withheld = gap < F64(tolerance)
    expect output.contains("{label}withheld") == is_withheld
    expect output.contains("The {name} eigenvalue is within") == is_withheld
    if is_withheld { continue }

    given = match numbers_after(label, output) {
      [strike, dip] if direction is :mean_plane => plain_model.upward_pole(strike, dip)
      [trend, plunge] => plain_model.line(trend, plunge)
      else => plain_model.line(0.0, 90.0)  // A horizontal plane's pole, or a vertical axis
    }

    // Rounding two angles to 0.1° moves a line by up to 0.0708°.
    expected = plain_model.eigenvector(poles, direction)
    expect plain_model.degrees_between(given, expected) <= 0.071
  }
}

test "the output for any layers agrees with a plain model" (
  first: Layer,
  others: List<Layer>,
  tolerance: Tolerance,
) with scenarios {
  with_tool(() => {
    expect_same_as_model([first] + others, tolerance)
    expect_same_as_model([first] + others, 0)
  })
}

// Generated angles lean toward the ends of their ranges, so these are drawn evenly.
test "the output for clustered and for scattered layers agrees with a plain model" with scenarios {
  var rng = random.new(1)
  with_tool(() => {
    for _ in 0..300 {
      (strike, strike_spread) = (rng.below(3600), 1 + rng.below(3600))
      dip = rng.below(901)
      dip_spread = 1 + rng.below(901 - dip)
      layers = List.filled_by(2 + rng.below(30), _ => Layer {
        strike: Degrees((strike + rng.below(strike_spread)) % 3600).div(10, :down),
        dip: Degrees(dip + rng.below(dip_spread)).div(10, :down),
      })

      expect_same_as_model(layers, [Tolerance(0), 0.01, 0.05, 0.3, 0.7][rng.below(5)])
    }
  })
}
