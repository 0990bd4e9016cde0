// The spec worked out another way, for tests to compare with. It shares no code with the program,
// and solves the characteristic cubic where the program uses Jacobi's method.
import math { tau }
import vectors { Vec3, vec3 }

// The two results. Each comes from the eigenvalue at this place, with the largest first.
pub table Direction | rank: Int {
  mean_plane        | 0
  fold_axis         | 2
}

// Vectors here have x to the east, y to the north and z up.
pub fn upward_pole(strike: F64, dip: F64) -> Vec3<F64> { line(strike + 90.0, dip - 90.0) }

pub fn line(trend: F64, plunge: F64) -> Vec3<F64> {
  (around, down) = (trend.to_radians(), plunge.to_radians())
  vec3(down.cos() * around.sin(), down.cos() * around.cos(), -down.sin())
}

// The angle between two lines, whichever way each points.
pub fn degrees_between(one: Vec3<F64>, other: Vec3<F64>) -> F64 {
  one.cross(other).length().atan2(one.dot(other).abs()).to_degrees()
}

// The largest comes first. Two that are nearly equal may each be off by about 1e-8.
pub fn eigenvalues(poles: [Vec3<F64>]) -> List<F64> {
  rows = compass_axes().map(axis => shifted_product(poles, 1.0 / 3.0, axis))
  spread = (rows.sum(row => row.dot(row)) / 6.0).sqrt()
  if spread == 0.0 { return List.filled(3, 1.0 / 3.0) }

  determinant = rows[0].dot(rows[1].cross(rows[2]))
  angle = (determinant / (2.0 * spread.powi(3))).clamp(-1.0, 1.0).acos()
  [0.0, -tau, tau].map(turn => 1.0 / 3.0 + 2.0 * spread * ((angle + turn) / 3.0).cos())
}

// The mean plane's pole, or the fold axis. Removing a vector's parts along two eigenvectors leaves
// its part along the third.
pub fn eigenvector(poles: [Vec3<F64>], direction: Direction) -> Vec3<F64> {
  values = eigenvalues(poles)
  (middle, opposite) = (values[1], values[2 - direction.rank])
  parts = compass_axes()
    .map(axis => shifted_product(poles, middle, shifted_product(poles, opposite, axis)))
  parts.sorted_by(part => part.length())[2]
}

// How far a direction turns without each pole.
pub fn turns(poles: [Vec3<F64>], direction: Direction) -> List<F64> {
  whole = eigenvector(poles, direction)
  List.filled_by(
    poles.size,
    at => degrees_between(whole, eigenvector(poles[..at] + poles[at + 1..], direction)),
  )
}

pub fn margin(angles: [F64]) -> F64 {
  count = F64(angles.size)
  min(2.0 * (angles.sum(angle => angle * angle) * (count - 1.0) / (count - 3.0)).sqrt(), 90.0)
}

fn compass_axes() -> List<Vec3<F64>> {
  [vec3(1.0, 0.0, 0.0), vec3(0.0, 1.0, 0.0), vec3(0.0, 0.0, 1.0)]
}

// Multiplies a vector by the mean of the outer products, less `shift` on its diagonal.
fn shifted_product(poles: [Vec3<F64>], shift: F64, vector: Vec3<F64>) -> Vec3<F64> {
  var total = vec3(0.0, 0.0, 0.0)
  for pole in poles { total = total + pole.scale(pole.dot(vector)) }
  total.scale(1.0 / F64(poles.size)) - vector.scale(shift)
}
