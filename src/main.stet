// bedding [FILE] [--tolerance GAP] [--margins] [--within ANGLE]
import cli
import io
import system
import ./analysis { Tolerance, analyze, default_tolerance }
import ./field_file { BadLine, FieldFile }
import ./layout
import ./margins { Separation, judge }
import ./report { report }

// Finds the mean plane and the fold axis of measured rock layers.
//
// Each line of FILE has a strike (0 to 360) and a dip (0 to 90) in degrees, as in "120 35", with
// the dip to the right of the strike. A # starts a comment, but a line that starts with a
// spreadsheet's error value, such as #N/A, is refused.
//
// A direction's margin of error comes from how far it turns when each measurement is left out.
// It's roughly a 95% bound for independent readings, and needs at least 4 of them.
data Options {
  file: cli.FileOrDash?,  // the measurements, or else standard input is read
  // withhold a result whose eigenvalue is within GAP of the middle one
  tolerance: Tolerance = default_tolerance,
  margins: Bool,  // give each direction's margin of error, and the line to recheck
  // give margins, and withhold a result that has none, or one over ANGLE degrees
  margin_limit: Separation?,
}

Options is cli.Cli {
  file as "FILE", tolerance as "-t --tolerance GAP", margin_limit as "--within ANGLE"
}

fn Options.wants_margins(self) -> Bool { @margins or @margin_limit is not none }

fn read_poles(file: cli.FileOrDash?, keeps_measurements: Bool) -> FieldFile {
  // A failure partway through the file is never taken for its end.
  claim if succeeds {
    io.Reader.each_line returned _ and FieldFile.add_line never failed
  }

  claim if succeeds { result.keeps_measurements == keeps_measurements }
  claim if fails BadLine(told) {
    any FieldFile.add_line failed found { found == told }
  }

  var measurements = FieldFile.new(keeps_measurements)
  spec var lines = List<List<u8>>()
  io.reader_or_stdin(file?.path()).each_line(line => {
    // Every line so far has been added.
    invariant measurements.lines == lines

    spec lines += line.parts('\r')
    measurements.add_line(line)
  })

  // No claim can name the lines that `each_line` passes on, so these two steps state the rules.
  // None of them is bad.
  prove every line in lines { not layout.is_bad(line) }

  // Each measurement among them counts once.
  prove measurements.poles.is_sum_of(layout.poles_on(lines))
  measurements
}

fn answer_for(file: FieldFile, options: Options) -> Text {
  require file.poles.count > 0, file.keeps_measurements == options.wants_margins()

  // Neither option changes the analysis, and without them nothing is added to it.
  claim result
    == if options.margins or options.margin_limit is not none {
      report(
        analyze(file.poles, options.tolerance),
        judge(:mean_plane, file, options.tolerance, options.margin_limit),
        judge(:fold_axis, file, options.tolerance, options.margin_limit),
      )
    } else {
      report(analyze(file.poles, options.tolerance))
    }

  analysis = analyze(file.poles, options.tolerance)
  if not options.wants_margins() { return report(analysis) }

  report(
    analysis,
    judge(:mean_plane, file, options.tolerance, options.margin_limit),
    judge(:fold_axis, file, options.tolerance, options.margin_limit),
  )
}

fn complain(exit_code: u8, message: Str) -> u8 {
  io.report(exit_code, "bedding: {system.unquoted_line(message)}")
}

fn main() -> u8 {
  // No answer is given from part of a file.
  claim before io.write_stdout(_) { read_poles returned _ }
  claim never uses Stdout except [io.write_stdout, cli.read, cli.report]

  // The answer is the report on those poles, with the options that were asked for.
  claim before io.write_stdout(answer) {
    any cli.read<Options> returned options {
      any read_poles(file, _) returned contents {
        identical(file, options.file) and answer == answer_for(contents, options).bytes
      }
    }
  }

  // A file with a measurement and no bad line gets one answer, and a bad line's number is told.
  claim io.write_stdout.calls.size <= 1
  claim after read_poles returned contents { contents.poles.count == 0 or io.write_stdout called }
  claim after read_poles failed BadLine(line) {
    any complain(_, message) returned _ { message == "line {line.number}: {line.mistake.message}" }
  }

  options = cli.read<Options>("bedding") catch e { return cli.report(e) }
  contents = read_poles(options.file, options.wants_margins()) catch e {
    return match e {
      BadLine(line) => complain(1, "line {line.number}: {line.mistake.message}")
      io.Error(reason) => complain(2, "{reason}")
    }
  }

  if contents.poles.count == 0 { return complain(1, "there are no measurements") }

  io.write_stdout(answer_for(contents, options)) catch e {
    return complain(3, "the output is incomplete: {e}")
  }

  0
}
