// Finds the mean plane and the fold axis, and decides whether each can be trusted.
import vectors { Vec3 }
import ./attitude { Line, Plane, line_along, plane_with_pole }
import ./eigen { Eigenpair, eigenpairs }
import ./tensor { PoleSum }

// Eigenvalues are compared as exact decimals. They have one more place than a tolerance, and that
// place takes up their rounding error.
pub type Fraction = Decimal(10)
pub type Eigenvalue = Fraction where 0 <= it <= 1
pub type Tolerance = Decimal(9) where 0 <= it <= 1

// Readings of one flat layer that scatter by 5° almost never make a gap this wide.
pub const default_tolerance: Tolerance = 0.05

// Across a narrower gap, rounding error could turn the vectors enough to show in the answer.
const min_tolerance: Tolerance = 0.00000001

// Two eigenvalues may round apart by this much, which mustn't settle a tie with the tolerance.
const rounding_error: Fraction = 0.0000000001

pub type Finding<T> = found(T) | withheld

pub data Analysis {
  count: Int,
  largest: Eigenvalue,
  middle: Eigenvalue,
  smallest: Eigenvalue,
  tolerance: Fraction,  // This is the one that was applied.
  mean_plane: Finding<Plane>,
  fold_axis: Finding<Line>,
  largest_vector: Vec3<F64>,
  smallest_vector: Vec3<F64>,
}

pub type Direction = mean_plane | fold_axis

pub spec fn Analysis.withholds(self, direction: Direction) -> Bool {
  if direction is :mean_plane { @mean_plane is :withheld } else { @fold_axis is :withheld }
}

// The mean plane's pole or the fold axis, before it's rounded. Returns none if it's withheld.
pub fn Analysis.vector(self, direction: Direction) -> Vec3<F64>? {
  claim (result is none) == @withholds(direction)

  match direction {
    :mean_plane => if @mean_plane is :withheld { none } else { @largest_vector }
    :fold_axis => if @fold_axis is :withheld { none } else { @smallest_vector }
  }
}

data PrincipalAxis { value: Eigenvalue, vector: Vec3<F64> }

// Whether this is the pair's eigenvalue, to the ten places at which they're compared.
spec fn has_value(pair: Eigenpair, value: Eigenvalue) -> Bool {
  Fraction.from_float(pair.value, :half_even) == value
}

pub fn analyze(poles: PoleSum, requested: Tolerance) -> Analysis {
  require poles.count > 0

  claim result.count == poles.count
  claim result.largest >= result.middle >= result.smallest
  claim result.tolerance.units == 10 * max(requested, 0.00000001).units  // It has one more place.

  claim (result.mean_plane is :withheld)
    == (result.largest - result.middle <= result.tolerance + 0.0000000001)
  claim (result.fold_axis is :withheld)
    == (result.middle - result.smallest <= result.tolerance + 0.0000000001)

  // Whatever the tolerance, a tie never yields a direction, since any other would do as well.
  claim if result.largest == result.middle { result.mean_plane is :withheld }
  claim if result.smallest == result.middle { result.fold_axis is :withheld }

  // The eigenvalues are the poles', and each direction is that of its own eigenvalue's vector.
  spec pairs = eigenpairs(poles.mean())
  claim is_permutation(
    [some(result.smallest), some(result.middle), some(result.largest)],
    pairs.map(pair => Fraction.from_float(pair.value, :half_even)),
  )
  claim if result.mean_plane is :found(plane) {
    any pair in pairs {
      has_value(pair, result.largest) and plane == plane_with_pole(pair.vector)
    }
  }

  claim if result.fold_axis is :found(line) {
    any pair in pairs {
      has_value(pair, result.smallest) and line == line_along(pair.vector)
    }
  }

  // Turns are measured on the vectors that those directions were rounded from.
  claim if result.vector(:mean_plane) is some(pole) {
    result.mean_plane == :found(plane_with_pole(pole))
  }

  claim if result.vector(:fold_axis) is some(axis) { result.fold_axis == :found(line_along(axis)) }

  var axes = eigenpairs(poles.mean()).map(pair => principal_axis(pair))
  axes.sort_by(axis => axis.value)
  (smallest, middle, largest) = (axes[0], axes[1], axes[2])
  tolerance = Fraction.units(10 * max(requested, min_tolerance).units)

  Analysis {
    count: poles.count,
    largest: largest.value,
    middle: middle.value,
    smallest: smallest.value,
    tolerance,
    mean_plane: if nearly_equal(largest.value, middle.value, tolerance) {
      :withheld
    } else {
      :found(plane_with_pole(largest.vector))
    },
    fold_axis: if nearly_equal(smallest.value, middle.value, tolerance) {
      :withheld
    } else {
      :found(line_along(smallest.vector))
    },
    largest_vector: largest.vector,
    smallest_vector: smallest.vector,
  }
}

fn nearly_equal(one: Eigenvalue, other: Eigenvalue, tolerance: Fraction) -> Bool {
  (one - other).abs() <= tolerance + rounding_error
}

fn principal_axis(pair: Eigenpair) -> PrincipalAxis {
  value = Fraction.from_float(pair.value, :half_even) else panic("an eigenvalue is finite")
  PrincipalAxis { value, vector: pair.vector }
}
