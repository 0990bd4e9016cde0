// Planes and lines as a geologist writes them, to a tenth of a degree. Vectors have x to the
// north, y to the east and z down.
import vectors { Vec3 }

pub type Angle = Decimal(1)
pub type Bearing = Angle where 0 <= it < 360
pub type Tilt = Angle where 0 <= it <= 90

// A horizontal plane has no strike, and a vertical line has no trend.
pub type Plane = horizontal | dipping(strike: Bearing, dip: Tilt)
pub type Line = vertical | plunging(trend: Bearing, plunge: Tilt)

// Special cases go by the rounded angle, so that rounding error can't choose a compass direction.
pub fn plane_with_pole(pole: Vec3<F64>) -> Plane {
  claim if result is :dipping(strike, dip) { dip > 0 and (dip < 90 or strike < 180) }

  // The plane is at right angles to its pole, and dips away from the pole's lower end.
  spec pole_trend = trend_and_plunge(pole).0
  spec pole_plunge = trend_and_plunge(pole).1
  claim (result is :horizontal) == (pole_plunge == 90)
  claim if result is :dipping(strike, dip) {
    turn = (strike - pole_trend + 360) % 360
    dip + pole_plunge == 90 and (turn == 90 or (turn == 270 and dip == 90))
  }

  (trend, plunge) = trend_and_plunge(pole)
  if plunge == 90 { return :horizontal }

  // The pole's lower end is a quarter turn to the left of the strike.
  strike = (trend + 90) % 360
  :dipping(if plunge == 0 { strike % 180 } else { strike }, 90 - plunge)
}

pub fn line_along(vector: Vec3<F64>) -> Line {
  claim if result is :plunging(trend, plunge) { plunge < 90 and (plunge > 0 or trend < 180) }

  // Only a level line may be given by its other end.
  spec lower_trend = trend_and_plunge(vector).0
  spec lower_plunge = trend_and_plunge(vector).1
  claim (result is :vertical) == (lower_plunge == 90)
  claim if result is :plunging(trend, plunge) {
    plunge == lower_plunge
      and (trend == lower_trend or (trend + 180 == lower_trend and plunge == 0))
  }

  (trend, plunge) = trend_and_plunge(vector)
  if plunge == 90 { return :vertical }
  :plunging(if plunge == 0 { trend % 180 } else { trend }, plunge)
}

// Describes whichever end of the vector is lower.
fn trend_and_plunge(vector: Vec3<F64>) -> (Bearing, Tilt) {
  lower = if vector.z < 0.0 { -vector } else { vector }
  trend = rounded_degrees(lower.y.atan2(lower.x))
  plunge = rounded_degrees(lower.z.atan2(lower.x.hypot(lower.y)))
  ((trend + 360) % 360, plunge)
}

fn rounded_degrees(radians: F64) -> Angle {
  Angle.from_float(radians.to_degrees(), :half_up) else panic("an eigenvector is finite")
}
