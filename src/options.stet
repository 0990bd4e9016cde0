// The command line. The comments on Options and on its fields are the text of --help.
import cli
import ./analysis { Tolerance, default_tolerance }
import ./margins { Separation }

// Finds the mean plane and the fold axis of measured rock layers.
//
// Each line of FILE has a strike (0 to 360) and a dip (0 to 90) in degrees, as in "120 35", with
// the dip to the right of the strike. A # starts a comment, but a line that starts with a
// spreadsheet's error value, such as #N/A, is refused.
//
// A direction's margin of error comes from how far it turns when each measurement is left out.
// It needs at least 4 of them. It can be too small, as for the mean plane of a nearly semicircular
// fold, or for the axis when one limb has few readings.
//
// With --row, the answer is one line that has these fields, and any that has no value is empty:
// file,count,largest,middle,smallest,strike,dip,trend,plunge,plane_margin,axis_margin
// The eigenvalues are largest, middle and smallest. A withheld result is explained on standard
// error.
pub data Options {
  file: cli.FileOrDash?,  // the measurements, or else standard input is read
  // withhold a result whose eigenvalue is within GAP of the middle one
  tolerance: Tolerance = default_tolerance,
  margins: Bool,  // give each direction's margin of error, and the line to recheck
  // give margins, and withhold a result that has none, or one over ANGLE degrees
  margin_limit: Separation?,
  row: Bool,  // give one spreadsheet row in place of the report
}

pub Options is cli.Cli {
  file as "FILE", tolerance as "-t --tolerance GAP", margin_limit as "--within ANGLE"
}

pub fn Options.wants_margins(self) -> Bool { @margins or @margin_limit is not none }

// Returns none for standard input.
pub fn Options.file_name(self) -> Text? {
  operand = try @file
  named = try operand.file()
  named.text()
}
