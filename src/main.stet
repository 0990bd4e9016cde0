// bedding [FILE] [--tolerance GAP]
import cli
import io
import system
import ./analysis { Tolerance, analyze, default_tolerance }
import ./field_file { BadLine, FieldFile }
import ./report { report }
import ./tensor { PoleSum }

// Finds the mean plane and the fold axis of measured rock layers.
//
// Each line of FILE has a strike (0 to 360) and a dip (0 to 90) in degrees, as in "120 35", with
// the dip to the right of the strike. A # starts a comment.
data Options {
  file: cli.FileOrDash?,  // the measurements, or else standard input is read
  // withhold a result whose eigenvalue is within GAP of the middle one
  tolerance: Tolerance = default_tolerance,
}

Options is cli.Cli { file as "FILE", tolerance as "-t --tolerance GAP" }

fn read_poles(file: cli.FileOrDash?) -> PoleSum {
  var measurements = FieldFile.new()
  io.reader_or_stdin(file?.path()).each_line(line => measurements.add_line(line))
  measurements.poles
}

fn complain(exit_code: u8, message: Str) -> u8 {
  io.report(exit_code, "bedding: {system.unquoted_line(message)}")
}

fn main() -> u8 {
  // No answer is given from part of a file.
  claim before io.write_stdout(_) { read_poles returned _ }

  options = cli.read<Options>("bedding") catch e { return cli.report(e) }
  poles = read_poles(options.file) catch e {
    return match e {
      BadLine(line) => complain(1, "line {line.number}: {line.mistake.message}")
      io.Error(reason) => complain(2, "{reason}")
    }
  }

  if poles.count == 0 { return complain(1, "there are no measurements") }

  io.write_stdout(report(analyze(poles, options.tolerance))) catch e {
    return complain(3, "the output is incomplete: {e}")
  }

  0
}
