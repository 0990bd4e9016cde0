// The command line and the exit codes. The tests of each other subject are in end_to_end/.
import server/scenarios { CommandResult, run_command, start_command }
import ./end_to_end/helpers { refusal }

const fold = "strike,dip\r\n0,30\r\n180,30"

// Runs a scene on a simulated machine that has the real main, and a file named "fold".
pub fn with_tool(scene: fn()) {
  scenarios.run(main, autostart: false, files: [("fold", fold)], scene)
}

test "it reads a file or standard input" with scenarios {
  stdout = """
    Measurements: 2
    Eigenvalues:  0.7500  0.2500  0.0000
    Mean plane:   horizontal (dip 0.0°, so it has no strike)
    Fold axis:    trend 000.0°, plunge 0.0°

    """

  with_tool(() => {
    expect run_command("fold") == CommandResult { stdout }
    expect run_command("", input: fold) == CommandResult { stdout }
    expect run_command("-", input: "\u{feff}{fold}") == CommandResult { stdout }
  })
}

test "input that's bad, empty or missing gives no answer" with scenarios {
  with_tool(() => {
    expect run_command("", input: "10 20\n35 120\n30 40\n")
      == refusal(1, "line 2: the dip has to be a number from 0 to 90")
    expect run_command("") == refusal(1, "there are no measurements")
    expect run_command("", input: "# to do\n") == refusal(1, "there are no measurements")
    expect run_command("x") == refusal(2, "\"x\": no such file or folder")
  })
}

test "standard input isn't read in place of a missing file" with scenarios {
  with_tool(() => {
    expect run_command("--margins missing.txt", input: "120 35\n")
      == refusal(2, "\"missing.txt\": no such file or folder")
  })
}

test "output that's lost is reported" with scenarios {
  with_tool(() => {
    process = start_command("fold")
    process.close_output()
    expect process.wait_for_exit(1m) == 3
  })
}

test "a bad tolerance is refused" with scenarios {
  with_tool(() => {
    for tolerance in ["-0.1", "1.1", "nan", "wide"] {
      outcome = run_command("fold --tolerance={tolerance}")
      expect outcome.exit_code == 2 and outcome.stdout == ""
      expect outcome.stderr.contains("--tolerance")
    }
  })
}

test "a bad angle is refused" with scenarios {
  with_tool(() => {
    for angle in ["90.1", "-0.1", "10.05", "nan", "wide", "10°", ""] {
      outcome = run_command("--within {angle}", input: "232 58\n238 47\n021 42\n029 55\n")
      expect outcome.exit_code == 2 and outcome.stdout == ""
      expect outcome.stderr.contains("--within")
    }
  })
}

test "--help names a row's fields" with scenarios {
  heading = "file,count,largest,middle,smallest,strike,dip,trend,plunge,plane_margin,axis_margin"
  with_tool(() => { expect run_command("--help").stdout.lines().has(heading) })
}

test "--help warns that a margin can be too small" with scenarios {
  with_tool(() => {
    expect run_command("--help").stdout.contains("can be too small")
  })
}
