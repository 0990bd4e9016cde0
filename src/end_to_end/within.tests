// What --within gives and withholds.
import server/scenarios { CommandResult, run_command }
import ../layers { Layer }
import ../main { with_tool }
import ../margins { Separation }
import ../plain_model { Direction }
import ./helpers { gentle_fold, numbers_after, quarry, results_of, terminated, written_out }

test "--within gives the axis of a gentle, well-measured fold" with scenarios {
  stdout = """
    Measurements: 12
    Eigenvalues:  0.9696  0.0302  0.0002
    Mean plane:   strike 309.7°, dip 15.2°
                  Margin: 7.3°
                  It turns most, by 1.1°, without any one of lines 5, 9.
    Fold axis:    trend 041.0°, plunge 15.2°
                  Margin: 3.7°
                  It turns most, by 0.8°, without line 9.

    """

  with_tool(() => {
    input = terminated(gentle_fold)
    expect run_command("-t 0 --within 10", input: input) == CommandResult { stdout }
  })
}

test "--within withholds a result whose margin is too wide" with scenarios {
  stdout = """
    Measurements: 4
    Eigenvalues:  0.6824  0.3176  0.0000
    Mean plane:   withheld
                  The layers don't pin it down to within 10.0°.
                  Margin: 90.0°
                  It turns most, by 21.5°, without any one of lines 2, 3.
    Fold axis:    trend 041.5°, plunge 17.3°
                  Margin: 2.0°
                  It turns most, by 0.4°, without line 1.

    """

  with_tool(() => {
    input = "238 47\n251 33\n008 29\n021 42\n"
    expect run_command("--within 10 --margins", input: input) == CommandResult { stdout }
  })
}

test "--within withholds results from fewer than four measurements" with scenarios {
  stdout = """
    Measurements: 3
    Eigenvalues:  0.5627  0.4370  0.0003
    Mean plane:   withheld
                  The layers don't pin it down to within 90.0°.
                  No margin: it needs at least 4 measurements.
    Fold axis:    withheld
                  The layers don't pin it down to within 90.0°.
                  No margin: it needs at least 4 measurements.

    """

  with_tool(() => {
    input = "232 58\n288 21\n029 55\n"
    expect run_command("--within 90", input: input) == CommandResult { stdout }
  })
}

test "the tolerance is applied before --within" with scenarios {
  stdout = """
    Measurements: 5
    Eigenvalues:  0.9976  0.0019  0.0005
    Mean plane:   strike 040.0°, dip 90.0°
                  Margin: 4.5°
                  It turns most, by 1.0°, without any one of lines 1, 2.
    Fold axis:    withheld
                  The smallest eigenvalue is within 0.05 (the tolerance) of the middle one.
                  The layers don't clearly bend around one line, so this would be mostly noise.

    """

  with_tool(() => {
    input = "40 86\r220 86\r\r42 90\r218 90\r220 90\r"
    expect run_command("--within 7.5", input: input) == CommandResult { stdout }
  })
}

test "a margin that equals the angle passes" with scenarios {
  stdout = """
    Measurements: 8
    Eigenvalues:  0.8214  0.1786  0.0000
    Mean plane:   horizontal (dip 0.0°, so it has no strike)
                  Margin: 32.3°
                  It turns most, by 4.8°, without any one of lines 1, 2, 3, 4, 5 and 3 more.
    Fold axis:    trend 000.0°, plunge 0.0°
                  Margin: 0.0°

    """

  with_tool(() => {
    input = "000 25\n180 25\n000 25\n180 25\n000 25\n180 25\n000 25\n180 25\n"
    expect run_command("--within 32.3", input: input) == CommandResult { stdout }
    expect run_command("--within 32.2", input: input).stdout.contains("Mean plane:   withheld")
    expect run_command("--within 0", input: input).stdout.contains("Fold axis:    trend")
  })
}

test "--within withholds a result that depends on one line" with scenarios {
  ending = """
    Fold axis:    withheld
                  The layers don't pin it down to within 90.0°.
                  No margin: it would be withheld without line 6.

    """

  with_tool(() => {
    expect run_command("--within 90", input: quarry).stdout.ends_with(ending)
  })
}

test "copied lines make a margin look tight" with scenarios {
  stdout = """
    Measurements: 4
    Eigenvalues:  0.9995  0.0005  0.0000
    Mean plane:   withheld
                  The layers don't pin it down to within 1.0°.
                  Margin: 2.9°
                  It turns most, by 0.4°, without any one of lines 1, 2, 3, 4.
    Fold axis:    trend 132.5°, plunge 30.0°
                  Margin: 0.0°

    """

  with_tool(() => {
    input = "40 30\n45 30\n40 30\n45 30\n"
    expect run_command("-t 0 --within 1", input: input) == CommandResult { stdout }
  })
}

test "--within gives a result unchanged if its printed margin passes, or else says why not" (
  first: Layer,
  others: List<Layer>,
  margin_limit: Separation,
) with scenarios {
  lines = written_out([first] + others)
  reason = "withheld\n              The layers don't pin it down to within {margin_limit}°."
  with_tool(() => {
    plain = run_command("-t 0", input: lines.join("\n")).stdout
    for options in ["-t 0 --margins", "-t 0 --within {margin_limit}"] {
      expect run_command(options, input: lines.join("\n")).stdout.lines()[..2] == plain.lines()[..2]
    }

    measured = results_of("-t 0 --margins", lines)
    limited = results_of("-t 0 --within {margin_limit}", lines)
    for direction in Direction.all {
      printed = measured.printed(direction)
      passes =
        printed.contains("Margin:") and numbers_after("Margin:", printed)[0] <= F64(margin_limit)
      if passes or printed.starts_with("withheld") {
        expect limited.printed(direction) == printed
      } else {
        expect limited.printed(direction) == "{reason}{printed[printed.find_or_end('\n')..]}"
      }
    }
  })
}
