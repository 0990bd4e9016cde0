import vectors { vec3 }
import ./layers { Degrees, Layer }

fn pole_of(strike: Degrees, dip: Degrees) -> Vec3<F64> {
  pole = Layer { strike, dip }.pole()
  vec3(F64(pole.north), F64(pole.east), F64(pole.down)).scale(1e-12)
}

test "either end of a layer's pole gives the layer back" {
  for strike in 0..360 {
    for dip in 0..=90 {
      expected: Plane = match dip {
        0 => :horizontal
        90 => :dipping(Angle(strike % 180), 90)
        else => :dipping(Angle(strike), Angle(dip))
      }

      pole = pole_of(Degrees(strike), Degrees(dip))
      expect plane_with_pole(pole) == expected
      expect plane_with_pole(-pole) == expected
    }
  }
}

test "a plane's special cases go by its rounded angles" {
  expect plane_with_pole(pole_of(359.96, 40)) == :dipping(0, 40)
  expect plane_with_pole(pole_of(200, 0.04)) == :horizontal
  expect plane_with_pole(pole_of(200, 0.06)) == :dipping(200, 0.1)
  expect plane_with_pole(pole_of(200, 89.94)) == :dipping(200, 89.9)
  expect plane_with_pole(pole_of(200, 89.96)) == :dipping(20, 90)
}

test "a line is given by its lower end, and a level one by its trend below 180" {
  sign = each(1.0, -1.0)
  expect line_along(vec3(1.0, 0.0, 1.0).scale(sign)) == :plunging(0, 45)
  expect line_along(vec3(0.0, -2.0, 1.0).scale(sign)) == :plunging(270, 26.6)
  expect line_along(vec3(-1.0, 1.0, 0.0).scale(sign)) == :plunging(135, 0)
  expect line_along(vec3(-1.0, 1e-13, 1e-13).scale(sign)) == :plunging(0, 0)
  expect line_along(vec3(1e-13, -1e-13, 1.0).scale(sign)) == :vertical
}

// Each angle is up to 0.04° off the tenth that it should be rounded to.
fn expect_rounded_to(bearing: Angle, tilt: Angle, error: F64) {
  (around, down) = ((F64(bearing) + error).to_radians(), (F64(tilt) + error).to_radians())
  line: Line = if tilt == 90 {
    :vertical
  } else {
    :plunging(if tilt == 0 and bearing >= 180 { bearing - 180 } else { bearing }, tilt)
  }

  along = vec3(down.cos() * around.cos(), down.cos() * around.sin(), down.sin())
  expect line_along(along) == line and line_along(-along) == line

  plane: Plane = if tilt == 0 {
    :horizontal
  } else {
    :dipping(if tilt == 90 and bearing >= 180 { bearing - 180 } else { bearing }, tilt)
  }

  pole = vec3(down.sin() * around.sin(), -down.sin() * around.cos(), down.cos())
  expect plane_with_pole(pole) == plane and plane_with_pole(-pole) == plane
}

test "every tenth of a degree comes back, in a line and in a plane" {
  error = each(-0.04, 0.0, 0.04)
  for tenths in 0..3600 {
    for tilt in [0, 1, 456, 899, 900] {
      expect_rounded_to(Angle.units(tenths), Angle.units(tilt), error)
    }
  }

  for tenths in 0..=900 {
    for bearing in 0..360 by 15 {
      expect_rounded_to(Angle(bearing), Angle.units(tenths), error)
    }
  }
}
