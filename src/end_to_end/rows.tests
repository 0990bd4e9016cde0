// The numbers of --row, and its explanations on standard error.
import random
import system
import unix { Stderr }
import server/scenarios { CommandResult, run_command, start_command, write_file }
import ../analysis { Tolerance }
import ../layers { Layer }
import ../main { with_tool }
import ../margins { Separation }
import ./helpers {
  Results, anticline, gentle_fold, numbers_after, random_survey, refusal, results_of, terminated,
  written_out,
}

test "--row gives the answer as one line, under the name that was typed" with scenarios {
  with_tool(() => {
    write_file("anticline.txt", anticline)
    for name in ["anticline.txt", "./anticline.txt"] {
      expect run_command("--row {name}")
        == CommandResult { stdout: "{name},8,0.6715,0.3283,0.0002,303.3,18.1,41.4,17.9,,\n" }
    }

    write_file(
      "north ridge.csv",
      "strike,dip\r\n152,41\r\n160,38\r\n171,30\r\n# east limb\r\n318,44\r\n325,52\r\n309,35\r\n",
    )
    stdout = "north ridge.csv,6,0.6006,0.3969,0.0025,254.0,9.6,327.7,9.3,90.0,9.4\n"
    expect run_command("'north ridge.csv' --margins --row") == CommandResult { stdout }
  })
}

test "a row for standard input has no name, with or without -" with scenarios {
  with_tool(() => {
    expect run_command("--row -t 0 --within 10", input: terminated(gentle_fold))
      == CommandResult { stdout: ",12,0.9696,0.0302,0.0002,309.7,15.2,41.0,15.2,7.3,3.7\n" }
    expect run_command("--margins --row -", input: "000 25\n180 25\n".repeat(4))
      == CommandResult { stdout: ",8,0.8214,0.1786,0.0000,,0.0,0.0,0.0,32.3,0.0\n" }
  })
}

test "input that's bad, empty or missing gives no row" with scenarios {
  with_tool(() => {
    write_file("creek.csv", "strike,dip\n232,58\n021,42\n288,91\n029,55\n")
    expect run_command("--row creek.csv")
      == refusal(1, "line 4: the dip has to be a number from 0 to 90")
    expect run_command("--row", input: "strike dip\n# no outcrop\n")
      == refusal(1, "there are no measurements")
    expect run_command("--row x") == refusal(2, "\"x\": no such file or folder")
  })
}

test "a row that's lost is reported" with scenarios {
  with_tool(() => {
    process = start_command("--row fold")
    process.close_output()
    expect process.wait_for_exit(1m) == 3
  })
}

test "with --row, what the tolerance withholds is explained on standard error" with scenarios {
  stderr = """
    bedding: standard input
    Fold axis:    withheld
                  The smallest eigenvalue is within 0.05 (the tolerance) of the middle one.
                  The layers don't clearly bend around one line, so this would be mostly noise.

    """

  with_tool(() => {
    expect run_command("--row", input: "40 88\n220 88\n")
      == CommandResult { stdout: ",2,0.9988,0.0012,0.0000,40.0,90.0,,,,\n", stderr }
  })
}

test "with --row, what --within withholds is explained under the file's name" with scenarios {
  stdout = "anticline.txt,8,0.6715,0.3283,0.0002,,,41.4,17.9,57.3,1.7\n"
  stderr = """
    bedding: anticline.txt
    Mean plane:   withheld
                  The layers don't pin it down to within 10.0°.
                  Margin: 57.3°
                  It turns most, by 10.4°, without line 15.

    """

  with_tool(() => {
    write_file("anticline.txt", anticline)
    expect run_command("--row --within 10 anticline.txt") == CommandResult { stdout, stderr }
  })
}

test "with --row, a mean plane that the tolerance withholds has no margin" with scenarios {
  stdout = "chevron.txt,6,0.5001,0.4992,0.0008,,,30.1,0.2,,5.0\n"
  stderr = """
    bedding: chevron.txt
    Mean plane:   withheld
                  The largest eigenvalue is within 0.05 (the tolerance) of the middle one.
                  No one orientation dominates the layers, so this would be mostly noise.

    """

  with_tool(() => {
    write_file("chevron.txt", "030 45\n210 45\n033 44\n208 47\n027 46\n213 43\n")
    expect run_command("--row --margins chevron.txt") == CommandResult { stdout, stderr }
  })
}

test "with --row, an axis that depends on one line is traced to it" with scenarios {
  stdout = "quarry.txt,8,0.8884,0.1109,0.0008,120.5,32.0,,,8.2,\n"
  stderr = """
    bedding: quarry.txt
    Fold axis:    withheld
                  The layers don't pin it down to within 10.5°.
                  No margin: it would be withheld without line 4.

    """

  with_tool(() => {
    write_file("quarry.txt", "118 34\n123 37\n121 33\n302 36\n116 38\n125 35\n119 31\n122 36\n")
    expect run_command("--row --within 10.50 quarry.txt") == CommandResult { stdout, stderr }
  })
}

test "a row whose explanation is lost isn't written" with scenarios {
  with_tool(() => {
    Stderr.write.answer_next(:failed(each(system.FsError.full, :closed, :other)))
    outcome = run_command("--row", input: "120 35\n")
    expect outcome.exit_code == 3 and outcome.stdout == ""
  })
}

// Reads a direction's two fields off the report. `at_limit` is those of one with no bearing.
fn direction_fields(printed: Str, at_limit: Str) -> Text {
  if printed.starts_with("withheld") { return "," }
  if printed.starts_with("horizontal") or printed.starts_with("vertical") { return at_limit }
  numbers_after(" ", printed).map(angle => angle.to_fixed(1)).join(",")
}

fn margin_field(printed: Str) -> Text {
  if printed.contains("Margin:") { numbers_after("Margin:", printed)[0].to_fixed(1) } else { "" }
}

// Retypes the report as a row, and expects --row to give that, and the same explanations.
fn expect_row_as_in_report(options: Str, lines: [Text]) {
  input = lines.join("\n")
  values = numbers_after("Eigenvalues:", run_command(options, input: input).stdout)
  Results { mean_plane: plane, fold_axis: axis } = results_of(options, lines)
  fields = [
    "",
    "{lines.size}",
    values.map(value => value.to_fixed(4)).join(","),
    direction_fields(plane, ",0.0"),
    direction_fields(axis, ",90.0"),
    margin_field(plane),
    margin_field(axis),
  ]

  var reasons = ""
  if plane.starts_with("withheld") { reasons.add("Mean plane:   {plane}") }
  if axis.starts_with("withheld") { reasons.add("Fold axis:    {axis}") }

  outcome = run_command("--row {options}", input: input)
  expect outcome.stdout.count(",") == 10
  expect outcome == CommandResult {
    stdout: "{fields.join(",")}\n",
    stderr: if reasons.is_empty() { "" } else { "bedding: standard input\n{reasons}" },
  }
}

test "a row has the report's numbers, for any layers and options" (
  first: Layer,
  others: List<Layer>,
  tolerance: Tolerance,
  margin_limit: Separation,
) with scenarios {
  with_tool(() => {
    for options in [
      "",
      "-t {tolerance}",
      "-t {tolerance} --margins",
      "-t 0 --within {margin_limit}",
    ] {
      expect_row_as_in_report(options, written_out([first] + others))
    }
  })
}

test "a row has the report's numbers, for clustered and for scattered layers" with scenarios {
  var rng = random.new(1)
  with_tool(() => {
    for _ in 0..100 {
      lines = written_out(random_survey(edit rng, 1 + rng.below(20)))
      tolerance = [Tolerance(0), 0.01, 0.05, 0.3, 1][rng.below(5)]
      for option in ["", "--margins", "--within {rng.below(91)}"] {
        expect_row_as_in_report("-t {tolerance} {option}", lines)
      }
    }
  })
}
