import vectors { Vec3, vec3 }

fn pole_of(strike: Strike, dip: Dip) -> Pole { Layer { strike, dip }.pole() }

fn Pole.vector(self) -> Vec3<F64> {
  vec3(F64(@north), F64(@east), F64(@down)).scale(1.0 / F64(pole_length))
}

// The unit vector with this compass direction, at this angle below the horizon.
fn line(trend: F64, plunge: F64) -> Vec3<F64> {
  level = plunge.to_radians().cos()
  vec3(
    level * trend.to_radians().cos(),
    level * trend.to_radians().sin(),
    plunge.to_radians().sin(),
  )
}

test "a level layer's pole points straight down, whatever its strike" (strike: Strike) {
  expect pole_of(strike, 0) == Pole { north: 0, east: 0, down: pole_length }
}

test "a layer that strikes north dips east, so its pole leans west" {
  expect pole_of(0, 30) == Pole { north: 0, east: -500_000_000_000, down: 866_025_403_784 }
}

test "strikes of 0 and 360 are the same" (dip: Dip) { expect pole_of(0, dip) == pole_of(360, dip) }

test "a pole is a unit vector, perpendicular to the strike and to the line of dip" {
  for strike in 0..=360 {
    for dip in 0..=90 {
      pole = pole_of(Degrees(strike), Degrees(dip)).vector()
      expect pole.length().is_near(1.0, 2e-12)
      expect pole.dot(line(F64(strike), 0.0)).is_near(0.0, 2e-12)
      expect pole.dot(line(F64(strike + 90), F64(dip))).is_near(0.0, 2e-12)
    }
  }
}

test "a vertical layer's two strikes give opposite poles" {
  expect pole_of(190.1, 90) == pole_of(10.1, 90).flipped()
  expect pole_of(360, 90) == pole_of(180, 90).flipped()
}
