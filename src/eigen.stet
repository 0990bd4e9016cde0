// Eigenvalues and eigenvectors of a symmetric matrix, by Jacobi's method. Unlike the formula for a
// cubic's roots, it stays accurate when two eigenvalues are close, which is the case to be judged.
import vectors { Vec3, vec3 }
import ./tensor { Matrix }

pub data Eigenpair { value: F64, vector: Vec3<F64> }

type Axis = Int where 0 <= it < 3

// Each sweep roughly squares what's left off the diagonal, so a handful is enough.
const max_sweeps = 50

// This is well below the rounding error of a matrix whose eigenvalues add up to 1.
const negligible = 1e-20

// Returns the three eigenvalues, in no particular order, each with a unit vector of either sign.
pub fn eigenpairs(symmetric: Matrix) -> [Eigenpair; 3] {
  var matrix = symmetric
  var axes = [vec3(1.0, 0.0, 0.0), vec3(0.0, 1.0, 0.0), vec3(0.0, 0.0, 1.0)]
  for _ in 0..max_sweeps {
    if matrix[0][1].abs() + matrix[0][2].abs() + matrix[1][2].abs() <= negligible {
      return [
        Eigenpair { value: matrix[0][0], vector: axes[0] },
        Eigenpair { value: matrix[1][1], vector: axes[1] },
        Eigenpair { value: matrix[2][2], vector: axes[2] },
      ]
    }

    rotate(edit matrix, edit axes, 0, 1)
    rotate(edit matrix, edit axes, 0, 2)
    rotate(edit matrix, edit axes, 1, 2)
  }

  panic("Jacobi's method converges for every symmetric matrix")
}

// Turns axes p and q about the third, by the smallest angle that makes matrix[p][q] zero.
fn rotate(edit matrix: Matrix, edit axes: [Vec3<F64>; 3], p: Axis, q: Axis) {
  require p < q

  entry = matrix[p][q]
  if entry == 0.0 { return }

  half_gap = (matrix[q][q] - matrix[p][p]) / 2.0
  tangent = entry / (half_gap + half_gap.hypot(entry).copysign(half_gap))
  cosine = 1.0 / tangent.hypot(1.0)
  sine = tangent * cosine

  matrix[p][p] -= tangent * entry
  matrix[q][q] += tangent * entry
  set_both(edit matrix, p, q, 0.0)

  third = 3 - p - q
  (with_p, with_q) = (matrix[third][p], matrix[third][q])
  set_both(edit matrix, third, p, cosine * with_p - sine * with_q)
  set_both(edit matrix, third, q, sine * with_p + cosine * with_q)

  (axis_p, axis_q) = (axes[p], axes[q])
  axes[p] = axis_p.scale(cosine) - axis_q.scale(sine)
  axes[q] = axis_p.scale(sine) + axis_q.scale(cosine)
}

fn set_both(edit matrix: Matrix, row: Axis, column: Axis, value: F64) {
  matrix[row][column] = value
  matrix[column][row] = value
}
