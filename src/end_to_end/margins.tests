// The margins that --margins gives, and the lines that it names.
import random
import server/scenarios { CommandResult, run_command, write_file }
import ../analysis { Tolerance }
import ../layers { Layer }
import ../main { with_tool }
import ../plain_model { Direction }
import ./helpers {
  anticline, error_value_refusal, flipped_if_vertical, numbers_after, quarry, random_survey,
  refusal, results_of, written_out,
}

test "margins go under each direction, with the lines that turn it most" with scenarios {
  stdout = """
    Measurements: 8
    Eigenvalues:  0.6715  0.3283  0.0002
    Mean plane:   strike 303.3°, dip 18.1°
                  Margin: 57.3°
                  It turns most, by 10.4°, without line 15.
    Fold axis:    trend 041.4°, plunge 17.9°
                  Margin: 1.7°
                  It turns most, by 0.4°, without any one of lines 5, 10.

    """

  with_tool(() => {
    write_file("traverse.txt", anticline)
    expect run_command("--margins traverse.txt") == CommandResult { stdout }
  })
}

test "a fold that comes from one backward strike is traced to its line" with scenarios {
  stdout = """
    Measurements: 8
    Eigenvalues:  0.8884  0.1109  0.0008
    Mean plane:   strike 120.5°, dip 32.0°
                  Margin: 8.2°
                  It turns most, by 2.9°, without line 6.
    Fold axis:    trend 121.3°, plunge 0.5°
                  No margin: it would be withheld without line 6.

    """

  with_tool(() => {
    write_file("quarry.csv", quarry)
    expect run_command("quarry.csv --margins") == CommandResult { stdout }
  })
}

test "with margins, input that's bad or empty still gives no answer" with scenarios {
  with_tool(() => {
    for option in ["--margins", "--within 10"] {
      expect run_command(option, input: quarry + "#N/A,35") == error_value_refusal(11)
      expect run_command(option) == refusal(1, "there are no measurements")
    }
  })
}

// The numbers that end a result, which are its first five lines and then the count of any others.
fn named_lines(printed: Str) -> List<Int> {
  (_, some(rest)) = printed.cut_text("without") else return []
  rest.replace(",", " ").replace(".", " ").words().filter_map(word => word.to_int())
}

fn abbreviated(lines: [Int]) -> List<Int> {
  if lines.size > 5 { lines[..5] + [lines.size - 5] } else { lines }
}

fn expect_margin_as_in_model(printed: Str, layers: [Layer], direction: Direction) {
  poles = layers.map(layer => plain_model.upward_pole(F64(layer.strike), F64(layer.dip)))
  turns = plain_model.turns(poles, direction)
  expect numbers_after("Margin:", printed)[0].is_near(plain_model.margin(turns), 0.05001)

  // A halfway turn may round either way.
  if turns.any(turn => (turn * 10.0).floor_mod(1.0).is_near(0.5, 1e-6)) { return }

  tenths = turns.map(turn => (turn * 10.0).round())
  largest = tenths.sorted_by(turn => -turn)[0]
  expect printed.contains("It turns most") == (largest > 0.0)
  if largest == 0.0 { return }

  lines = List.filled_by(layers.size, at => at + 1).filter(line => tenths[line - 1] == largest)
  expect printed.contains("by {(largest / 10.0).to_fixed(1)}°,")
  expect named_lines(printed) == abbreviated(lines)
}

test "margins agree with deleting each line, and with a plain model" with scenarios {
  var rng = random.new(1), with_margin = 0, without_margin = 0
  with_tool(() => {
    for _ in 0..250 {
      layers = random_survey(edit rng, 4 + rng.below(9))
      lines = written_out(layers)
      options = "-t {[Tolerance(0), 0.01, 0.05, 0.3][rng.below(4)]}"
      plain = results_of(options, lines)
      shorter = List.filled_by(lines.size, at => results_of(options, lines[..at] + lines[at + 1..]))

      measured = results_of("{options} --margins", lines)
      for direction in Direction.all {
        printed = measured.printed(direction)
        needed = List
          .filled_by(lines.size, at => at + 1)
          .filter(line => shorter[line - 1].printed(direction).starts_with("withheld"))

        expect printed.starts_with(plain.printed(direction))
        if plain.printed(direction).starts_with("withheld") {
          expect printed == plain.printed(direction)
        } else if needed.is_empty() {
          expect_margin_as_in_model(printed, layers, direction)
          with_margin += 1
        } else {
          expect printed.contains("No margin: it would be withheld without")
          expect named_lines(printed) == abbreviated(needed)
          without_margin += 1
        }
      }
    }
  })

  expect with_margin >= 100 and without_margin >= 20  // The surveys did reach both cases.
}

test "flipping changes no margin, and reordering changes only the line numbers" with scenarios {
  var rng = random.new(1)
  with_tool(() => {
    for _ in 0..200 {
      layers = random_survey(edit rng, 1 + rng.below(20))
      flipped = written_out(layers.map(layer => flipped_if_vertical(layer)))
      original = results_of("--margins", written_out(layers))
      expect results_of("--margins", flipped) == original

      var order = List.filled_by(layers.size, at => at)
      rng.shuffle(edit order)
      reordered = results_of("--margins", order.map(at => flipped[at]))
      for direction in Direction.all {
        printed = reordered.printed(direction)
        expect printed.cut_text("without").0 == original.printed(direction).cut_text("without").0

        (named, before) = (named_lines(printed), named_lines(original.printed(direction)))
        if before.size > 5 {
          expect named[5] == before[5]
        } else {
          expect named.map(line => order[line - 1] + 1).sorted() == before
        }
      }
    }
  })
}
