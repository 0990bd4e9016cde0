// What README.md says of gentle folds and of how often a margin holds, on simulated surveys.
import random
import server/scenarios { CommandResult, run_command }
import ../main { with_tool }
import ../plain_model { Direction }
import ./helpers { gentle_fold, numbers_after, results_of, terminated }

// A reading with normal errors, of a layer that may tilt to either side of this strike.
fn noisy_reading(edit rng: random.Rng, strike: F64, tilt: F64, error: F64) -> Text {
  measured = tilt + error * rng.normal()
  dip = if measured.abs() > 90.0 { 180.0 - measured.abs() } else { measured.abs() }
  is_reversed = (measured < 0.0) != (measured.abs() > 90.0)
  bearing = strike + error * rng.normal() + (if is_reversed { 180.0 } else { 0.0 })
  "{bearing.floor_mod(360.0).to_fixed(2)} {dip.to_fixed(2)}"
}

// One unfolded layer, with every strike from 128 to 132 and every dip from 13 to 17.
fn unfolded_grid() -> List<Text> { List.filled_by(25, at => "{128 + at / 5} {13 + at % 5}") }

test "only the tolerance keeps uneven scatter from getting an axis" with scenarios {
  start = """
    Measurements: 25
    Eigenvalues:  0.9994  0.0006  0.0000
    Mean plane:   strike 130.0°, dip 15.0°
                  Margin: 0.6°
                  It turns most, by 0.1°, without any one of lines 1, 5, 6, 10, 11 and 5 more.

    """
  given = """
    Fold axis:    trend 130.0°, plunge 0.0°
                  Margin: 7.5°
                  It turns most, by 1.6°, without any one of lines 5, 25.

    """
  withheld = """
    Fold axis:    withheld
                  The smallest eigenvalue is within 0.01 (the tolerance) of the middle one.
                  The layers don't clearly bend around one line, so this would be mostly noise.

    """

  with_tool(() => {
    input = unfolded_grid().join("\n")
    expect run_command("-t 0 --within 10", input: input) == CommandResult { stdout: start + given }
    expect run_command("-t 0.01 --within 10", input: input)
      == CommandResult { stdout: start + withheld }
  })
}

test "a tolerance of 0.01 keeps the axis of a gentle, well-measured fold" with scenarios {
  stdout = """
    Measurements: 8
    Eigenvalues:  0.9708  0.0290  0.0002
    Mean plane:   strike 309.1°, dip 15.2°
                  Margin: 9.8°
                  It turns most, by 1.6°, without any one of lines 4, 5.
    Fold axis:    trend 040.9°, plunge 15.2°
                  Margin: 5.2°
                  It turns most, by 1.2°, without any one of lines 4, 6.

    """

  with_tool(() => {
    input = terminated(gentle_fold[..8])
    expect run_command("-t 0.01 --within 10", input: input) == CommandResult { stdout }
  })
}

const readme: [u8] = embed "../../README.md"

// The options that README.md tells the reader to try, in its section on gentle folds.
fn advice_for_gentle_folds() -> Text {
  text = readme.utf8_lossy()
  (_, some(rest)) = text.cut_text("\n## Gentle folds\n") else panic("README.md has that section")
  section = rest.cut_text("\n## ").0
  expect section.count("try `") == 1

  (_, some(advice)) = section.cut_text("try `") else panic("it was counted")
  advice.cut('`').0
}

test "the README's advice gives no axis for 25 readings of one unfolded layer" with scenarios {
  with_tool(() => {
    expect results_of(advice_for_gentle_folds(), unfolded_grid()).fold_axis.starts_with("withheld")
  })
}

// How many of 50 surveys get an axis by the README's advice. Each reads these dips in turn.
fn surveys_with_axis(dips: [F64], error: F64, size: Int) -> Int {
  var rng = random.new(1), found = 0
  options = advice_for_gentle_folds()
  for _ in 0..50 {
    lines = List.filled_by(size, at => noisy_reading(edit rng, 130.0, dips[at % dips.size], error))
    if not results_of(options, lines).fold_axis.starts_with("withheld") { found += 1 }
  }

  found
}

test "the README's advice almost never makes a fold from errors of 2° or 5°" with scenarios {
  with_tool(() => {
    for size in [10, 30, 100] {
      expect surveys_with_axis([20.0], 2.0, size) == 0
      expect surveys_with_axis([20.0], 5.0, size) <= 2
    }
  })
}

test "the README's advice finds limbs 15° apart, and is misled by errors of 8°" with scenarios {
  with_tool(() => {
    for size in [12, 100] { expect surveys_with_axis([12.5, 27.5], 2.0, size) == 50 }
    expect surveys_with_axis([20.0], 8.0, 100) >= 45
  })
}

// Of 400 surveys, the percentage of the margins that hold the true mean plane or fold axis.
// Each has these tilts, read with 2° errors, of an upright fold whose axis is level and runs north.
fn percent_held(direction: Direction, tilts: fn(edit random.Rng) -> List<F64>) -> Int {
  var rng = random.new(1), given = 0, held = 0
  for _ in 0..400 {
    lines = tilts(edit rng).map(tilt => noisy_reading(edit rng, 0.0, tilt, 2.0))
    printed = results_of("-t 0.01 --margins", lines).printed(direction)
    if not printed.contains("Margin:") { continue }

    miss = match numbers_after(" ", printed) {
      [_, dip] if direction is :mean_plane => dip
      [trend, plunge] =>
        plain_model.degrees_between(plain_model.line(trend, plunge), plain_model.line(0.0, 0.0))
      else => 0.0  // The plane is horizontal, as the true one is.
    }

    given += 1
    if miss <= numbers_after("Margin:", printed)[0] { held += 1 }
  }

  expect given >= 300
  100 * held / given
}

fn tilts_around(edit rng: random.Rng, arc: F64) -> List<F64> {
  List.filled_by(30, _ => (rng.float() - 0.5) * arc)
}

fn limbs(east: Size, west: Size) -> List<F64> { List.filled(east, 30.0) + List.filled(west, -30.0) }

test "a mean plane's margin holds about 95% of the time, but not around 170°" with scenarios {
  with_tool(() => {
    expect percent_held(:mean_plane, (edit rng) => tilts_around(edit rng, 60.0)) >= 92
    expect 60 <= percent_held(:mean_plane, (edit rng) => tilts_around(edit rng, 170.0)) <= 73
  })
}

test "an axis's margin holds about 95% of the time, but not with 2 on one limb" with scenarios {
  with_tool(() => {
    expect percent_held(:fold_axis, (edit _) => limbs(21, 21)) >= 92
    expect 83 <= percent_held(:fold_axis, (edit _) => limbs(40, 2)) <= 91
  })
}
