// Finds how far a direction can be trusted, by leaving out each measurement in turn.
import vectors { Vec3 }
import ./analysis { Direction, Tolerance, analyze }
import ./attitude { Angle }
import ./counting
import ./field_file { FieldFile }
import ./layout

// The angle between two directions, each of which is the same as its opposite.
pub type Separation = Angle where 0 <= it <= 90

// A turn keeps as many places as a pole's precision can fill. Unlike floats, these add up without
// rounding, so the order of the lines can't tip a margin.
type FineAngle = Decimal(12)
type Turn = FineAngle where 0 <= it <= 90

pub const min_measurements = 4

// Line numbers are in rising order.
pub type Margin =
  | too_few
  | withheld_without(lines: List<Int>)
  | found(angle: Separation, largest_turn: Separation, lines: List<Int>)

spec fn Margin.needs_line(self, number: Int) -> Bool {
  self is :withheld_without(lines) and lines.has(number)
}

pub fn Margin.is_within(self, margin_limit: Separation) -> Bool {
  self is :found(angle, _, _) and angle <= margin_limit
}

// What leaving out one line does to a result. There's no turn if the result is then withheld.
data Omission { line_number: Int, turn: Turn? }

// Only a result that passes the tolerance has a direction to turn.
pub fn margin_of(direction: Direction, file: FieldFile, tolerance: Tolerance) -> Margin {
  require file.keeps_measurements, file.poles.count > 0
  proved require not analyze(file.poles, tolerance).withholds(direction)

  claim (result is :too_few) == (file.poles.count < 4)

  // A measurement's line is named exactly when the others' sum is withheld, and no other line is.
  claim if file.poles.count >= 4 {
    every one in file.measurements {
      if analyze(file.poles.minus(one.pole), tolerance) returns rest {
        result.needs_line(one.line_number) == rest.withholds(direction)
      }
    }
  }

  claim if result is :withheld_without(lines) {
    every line in lines {
      any one in file.measurements { one.line_number == line }
    }
  }

  if file.poles.count < min_measurements { return :too_few }

  whole = analyze(file.poles, tolerance).vector(direction) else panic("it passed the tolerance")
  margin_from(omit_each(direction, file, tolerance, whole))
}

// `whole` is the direction's vector with nothing left out.
fn omit_each(
  direction: Direction,
  file: FieldFile,
  tolerance: Tolerance,
  whole: Vec3<F64>,
) -> List<Omission> {
  claim result.size == file.measurements.size
  claim every at, one in file.measurements { result[at].line_number == one.line_number }
  claim every at, one in file.measurements {
    if analyze(file.poles.minus(one.pole), tolerance) returns rest {
      (result[at].turn is none) == rest.withholds(direction)
    }
  }

  file.measurements.map(left_out => {
    rest = analyze(file.poles.minus(left_out.pole), tolerance)
    Omission {
      line_number: left_out.line_number,
      turn: rest.vector(direction).map(vector => turn_between(whole, vector)),
    }
  })
}

fn margin_from(omissions: [Omission]) -> Margin {
  require omissions.size >= min_measurements

  claim result is not :too_few
  claim (result is :withheld_without(_)) == any omission in omissions { omission.turn is none }
  claim every line: Int {
    result.needs_line(line)
      == any omission in omissions { omission.line_number == line and omission.turn is none }
  }

  needed = lines_where(omissions, turn => turn is none)
  if not needed.is_empty() { return :withheld_without(needed) }

  turns = omissions.filter_map(omission => omission.turn)
  largest = turns.map(turn => rounded(turn)).max() else panic("every line has a turn")
  lines = lines_where(omissions, turn => turn is some(angle) and rounded(angle) == largest)
  :found(margin_angle(turns), largest, lines)
}

fn lines_where(omissions: [Omission], counts: fn(Turn?) -> Bool) -> List<Int> {
  omissions.filter(omission => counts(omission.turn)).map(omission => omission.line_number)
}

// The root of the sum of the turns' squares estimates the direction's standard error, by the
// jackknife. The 2 is there because two standard errors hold the truth about 95% of the time. With
// few measurements that estimate is itself rough, so it's widened by (n − 1) / (n − 3), which is
// the variance of Student's t with n − 1 degrees of freedom. That's why a margin needs four of
// them.
fn margin_angle(turns: [Turn]) -> Separation {
  require turns.size >= min_measurements

  square_degree = F64(FineAngle(1).units).powi(2)
  squares = F64(turns.sum(turn => i128(turn.units) * turn.units)) / square_degree
  degrees = 2.0 * (squares * F64(turns.size - 1) / F64(turns.size - 3)).sqrt()
  min(Angle.from_float(degrees, :half_up) else panic("a margin is finite"), 90)
}

// An arc cosine would lose the tiny turns of a large survey.
fn turn_between(one: Vec3<F64>, other: Vec3<F64>) -> Turn {
  radians = one.cross(other).length().atan2(one.dot(other).abs())
  FineAngle.from_float(radians.to_degrees(), :half_even) else panic("an eigenvector is finite")
}

fn rounded(turn: Turn) -> Separation {
  Angle.from_decimal(turn, :half_up) else panic("a turn is at most 90°")
}

// A line is named exactly when reading the file again without it would withhold the result.
pub proof fn a_line_is_named_if_deleting_it_withholds(
  direction: Direction,
  tolerance: Tolerance,
  file: FieldFile,
  number: Int,
  shorter: FieldFile,
) {
  require file.keeps_measurements, file.poles.count >= 4, 1 <= number <= file.lines.size
  require shorter.lines == file.lines[..number - 1] + file.lines[number..]
  require not analyze(file.poles, tolerance).withholds(direction)

  claim shorter.poles.count > 0
  claim if margin_of(direction, file, tolerance) returns margin {
    if analyze(shorter.poles, tolerance) returns rest {
      margin.needs_line(number) == rest.withholds(direction)
    }
  }

  counting.one_line_fewer(file.poles, file.lines, number - 1, shorter.poles)
  if layout.layer_on(file.lines[number - 1]) is none {
    // Deleting a line that has no measurement changes nothing, and such a line is never named.
    prove shorter.poles == file.poles
    prove every one in file.measurements { one.line_number != number }
  } else {
    prove any one in file.measurements { one.line_number == number }
    if file.measurements.first_where(one => one.line_number == number) is some(deleted) {
      prove file.poles.minus(deleted.pole) == shorter.poles
    }
  }
}
