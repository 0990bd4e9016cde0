// The file's name in a row, and in its explanation.
import shlex
import server/scenarios { CommandResult, run_command, write_file }
import ../main { with_tool }

test "a row quotes a name that has a comma or a double quote" with scenarios {
  with_tool(() => {
    pit = `pit 2, "upper".txt`
    write_file(pit, "005 90\n215 90\n155 90\n")
    stdout = `"pit 2, ""upper"".txt",3,0.8333,0.1667,0.0000,5.0,90.0,,90.0,,` + "\n"
    expect run_command(shlex.join(["--row", "--margins", pit])) == CommandResult { stdout }

    write_file("bench,3.txt", "350 70\n020 8\n010 45\n")
    expect run_command("--row bench,3.txt")
      == CommandResult { stdout: "\"bench,3.txt\",3,0.8081,0.1834,0.0085,0.7,41.3,172.2,7.4,,\n" }
  })
}

test "a name that starts like a formula gets ./ in its row" with scenarios {
  with_tool(() => {
    write_file("+200m.txt", "232 58\n288 21\n029 55\n")
    expect run_command("--row +200m.txt")
      == CommandResult { stdout: "./+200m.txt,3,0.5627,0.4370,0.0003,262.2,26.9,41.3,18.3,,\n" }

    write_file("-200m.txt", "152,41\n160,38\n171,30\n318,44\n325,52\n309,35\n")
    stdout = "./-200m.txt,6,0.6006,0.3969,0.0025,254.0,9.6,327.7,9.3,90.0,9.4\n"
    expect run_command("--row --margins -- -200m.txt") == CommandResult { stdout }

    write_file("=SUM(1,2)", "350 70\n020 8\n010 45\n")
    expect run_command("--row '=SUM(1,2)'")
      == CommandResult { stdout: "\"./=SUM(1,2)\",3,0.8081,0.1834,0.0085,0.7,41.3,172.2,7.4,,\n" }
  })
}

test "any other name, and a name on standard error, is as it was typed" with scenarios {
  with_tool(() => {
    write_file("=a+b-c@d.txt", "232 58\n029 55\n")
    expect run_command("--row ./=a+b-c@d.txt")
      == CommandResult { stdout: "./=a+b-c@d.txt,2,0.6678,0.3322,0.0000,40.7,88.5,41.2,16.7,,\n" }

    write_file("@pit/east.txt", "120 35\n")
    outcome = run_command("--row @pit/east.txt")
    expect outcome.exit_code == 0 and outcome.stderr.starts_with("bedding: @pit/east.txt\n")
    expect outcome.stdout == "./@pit/east.txt,1,1.0000,0.0000,0.0000,120.0,35.0,,,,\n"
  })
}

test "a name in an explanation can't add a line or steer the terminal" with scenarios {
  with_tool(() => {
    name = "a\n\u{1b}[31m\u{202e}b"
    write_file(name, "120 35\n")
    outcome = run_command(shlex.join(["--row", name]))
    expect outcome.stderr.lines()[0] == `bedding: a\x0a\x1b[31m\xe2\x80\xaeb`
  })
}
