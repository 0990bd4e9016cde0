// Which lines are counted, skipped or refused, however the file was saved.
import random
import server/scenarios { CommandResult, main_host, run_command, write_file }
import ../layers { Layer }
import ../main { with_tool }
import ./helpers { error_value_refusal, refusal, terminated, written_out }

test "two spreadsheet exports can be joined, though each has a byte-order mark" with scenarios {
  with_tool(() => {
    joined = "\u{feff}strike,dip\r\n0,30\r\n" + "\u{feff}strike,dip\r\n180,30\r\n"
    expect run_command("", input: joined) == run_command("fold")
  })
}

test "joined files may differ in their headings, separators and line endings" with scenarios {
  stdout = """
    Measurements: 4
    Eigenvalues:  0.8637  0.1363  0.0000
    Mean plane:   strike 035.1°, dip 90.0°
    Fold axis:    vertical (plunge 90.0°, so it has no trend)

    """

  with_tool(() => {
    write_file(
      "joined.csv",
      "\u{feff}Strike,Dip\r\n010,90\r\n205,90\r\n\u{feff}STRIKE\tDIP\n070/90\n40\t90 # hinge",
    )
    expect run_command("joined.csv") == CommandResult { stdout }
  })
}

test "a closing comment with no line ending swallows a joined file's first line" with scenarios {
  with_tool(() => {
    joined = "0 30 # east limb" + "90 60\n180 30\n"
    expect run_command("", input: joined) == run_command("fold")
  })
}

test "CR CR LF counts as two line endings" with scenarios {
  with_tool(() => {
    expect run_command("", input: "120,35\r\r\n300,40\r\r\n125,95\r\r\n")
      == refusal(1, "line 5: the dip has to be a number from 0 to 90")
  })
}

test "a very long line is read to its end" with scenarios {
  padding = " ".repeat(100_000)
  with_tool(() => {
    expect run_command("", input: "0{padding}30\n180 30 #{padding}1 2") == run_command("fold")
    expect run_command("", input: "0 30\n180 30{padding}5")
      == refusal(1, "line 2: expected a strike and a dip, such as 120 35")
  })
}

test "a disk that fails never passes for the end of the file" with scenarios {
  with_tool(() => {
    write_file("long", "120 35\n".repeat(30_000))  // This takes several reads.
    whole = run_command("long")
    expect whole.stdout.starts_with("Measurements: 30000\n")

    var refusals = 0
    for call in 0..20 {
      main_host().edit_disk(disk => { disk.failing_calls = [call] })
      outcome = run_command("long")
      if outcome != whole {
        expect outcome.exit_code == 2 and outcome.stdout == ""
        refusals += 1
      }
    }

    expect refusals >= 3  // The faults did reach the reads.
  })
}

test "every other # starts a comment" with scenarios {
  input = """
    #strike dip
    #NAME of outcrop: quarry
    #NUMBER 4
    # #N/A means not measured
    ##VALUE!,35
    #n/a
    #120 35
    #2 120 35
    232 58 #N/A
    29,55 #REF!

    """
  stdout = """
    Measurements: 2
    Eigenvalues:  0.6678  0.3322  0.0000
    Mean plane:   strike 040.7°, dip 88.5°
    Fold axis:    trend 041.2°, plunge 16.7°

    """

  with_tool(() => {
    expect run_command("", input: input) == CommandResult { stdout }
  })
}

test "a line that starts with a spreadsheet's error value stops the run" with scenarios {
  with_tool(() => {
    write_file("fold.csv", "strike,dip\n#VALUE!,58\n#VALUE!,47\n#VALUE!,33\n8,29\n21,42\n29,55\n")
    expect run_command("fold.csv") == error_value_refusal(2)

    write_file("day2.csv", "120,35\r\n300,40\r\n\u{feff}#N/A,#N/A\r\n125,30\r\n")
    expect run_command("day2.csv") == error_value_refusal(3)

    expect run_command("", input: "# north bank\r120 35\r\r \t#DIV/0! 35\r300 40\r")
      == error_value_refusal(4)
    expect run_command("", input: "#NUM!/35") == error_value_refusal(1)
    expect run_command(
      "-t 0.1",
      input: "120 35\n300 40\n#NULL! is what the sheet shows for a gap\n",
    ) == error_value_refusal(3)
  })
}

test "only the first bad line is reported, whether or not it's an error row" with scenarios {
  with_tool(() => {
    expect run_command("", input: "120,35\n#NAME?\n120,95\n") == error_value_refusal(2)
    expect run_command("", input: "120,95\n#REF!,35\n")
      == refusal(1, "line 1: the dip has to be a number from 0 to 90")
  })
}

// The proofs start once a line is handed to the reader, and end before a message is printed.
test "the command counts every line however it's written, and names the first bad one"
    with scenarios {
  var rng = random.new(1)
  paddings = ["", " ", "\t", "  "]
  separators = [" ", "\t", ",", " , ", "/"]
  comments = ["", "#", "# 10 20", "# limb, north/south "]
  with_tool(() => {
    var written = "", plain = ""
    for line_number in 1..=120 {
      expect run_command("", input: "{written}10 91\n400 0\n")
        == refusal(1, "line {line_number}: the dip has to be a number from 0 to 90")

      (before, after) = (paddings[rng.below(paddings.size)], paddings[rng.below(paddings.size)])
      written.add(before)
      if rng.below(4) > 0 {
        (strike, dip) = (rng.below(361), rng.below(91))
        written.add("{strike}{separators[rng.below(separators.size)]}{dip}")
        plain.add("{strike} {dip}\n")
      }

      written.add("{after}{comments[rng.below(comments.size)]}\n")
    }

    outcome = run_command("", input: written)
    expect outcome.stdout.starts_with("Measurements: {plain.count("\n")}\n")
    expect outcome == run_command("", input: plain)
  })
}

table LineEnding | characters: Str {
  lf             | "\n"
  cr_lf          | "\r\n"
  cr             | "\r"
}

// The ways in which an editor or a spreadsheet may save some layers.
data SavedFile {
  has_byte_order_mark: Bool,
  has_title: Bool,
  has_heading: Bool,
  ending: LineEnding,
  first: Layer,
  others: List<Layer>,
}

fn SavedFile.layers(self) -> List<Layer> { [@first] + @others }

fn SavedFile.contents(self) -> Text {
  ending = @ending.characters
  var text = ""
  if @has_byte_order_mark { text.add("\u{feff}") }
  if @has_title { text.add("# day 1{ending}") }
  if @has_heading { text.add("strike,dip{ending}") }
  for layer in @layers() { text.add("{layer.strike},{layer.dip}{ending}") }
  text
}

test "joined files give the answer for all their layers, however each was saved" (
  first: SavedFile,
  others: List<SavedFile>,
) with scenarios {
  files = [first] + others
  joined = files.map(file => file.contents()).join("")
  plain = terminated(written_out(files.flat_map(file => file.layers())))
  with_tool(() => {
    outcome = run_command("", input: joined)
    expect outcome.exit_code == 0
    expect outcome == run_command("", input: plain)
  })
}

table ErrorValue   | spelling: Str {
  not_available    | "#N/A"
  value            | "#VALUE!"
  reference        | "#REF!"
  division_by_zero | "#DIV/0!"
  unknown_name     | "#NAME?"
  number           | "#NUM!"
  null             | "#NULL!"
}

table Indent | characters: Str {
  flush      | ""
  spaces     | "  "
  mixed      | "\t \u{c}"
}

// Each kind but a bad dip has an error value in it, or something like one.
type LineKind = failed_strike | bad_dip | remark_on(Layer) | crossed_out | lowercase | cut_short

data InputLine {
  kind: LineKind,
  has_byte_order_mark: Bool,
  indent: Indent,
  error: ErrorValue,
  rest: List<u8>,
  ending: LineEnding,
}

fn InputLine.contents(self) -> List<u8> {
  error = @error.spelling
  start = match @kind {
    :failed_strike => "{error}"
    :bad_dip => "120,95 #"
    :remark_on(layer) => "{layer.strike},{layer.dip} {error}"
    :crossed_out => "#{error}"
    :lowercase => error.lower_ascii()
    :cut_short => "{error[..error.size - 1]} "
  }

  mark = if @has_byte_order_mark { "\u{feff}" } else { "" }
  rest = @rest.filter(byte => byte is not '\n' | '\r')
  concat([mark, @indent.characters, start, rest, @ending.characters])
}

test "a file is answered for its measurements, unless it has an error row or another bad line" (
  lines: List<InputLine>,
) with scenarios {
  with_tool(() => {
    var written = List<u8>(), layers = List<Layer>(), line_number = 1
    for line in lines {
      outcome = run_command("", input: written + line.contents() + concat(["400 0\n#N/A"]))
      match line.kind {
        :failed_strike => expect outcome == error_value_refusal(line_number)
        :bad_dip => expect outcome
          == refusal(1, "line {line_number}: the dip has to be a number from 0 to 90")
        else => {
          written.extend(line.contents())
          line_number += 1
          expect outcome
            == refusal(1, "line {line_number}: the strike has to be a number from 0 to 360")
        }
      }

      if line.kind is :remark_on(layer) { layers.push(layer) }
    }

    expect run_command("", input: written)
      == run_command("", input: terminated(written_out(layers)))
  })
}
