import vectors { vec3 }
import ./layers { Degrees, Layer }

fn pole_of(strike: Degrees, dip: Degrees) -> Vec3<F64> {
  pole = Layer { strike, dip }.pole()
  vec3(F64(pole.north), F64(pole.east), F64(pole.down)).scale(1e-12)
}

test "either end of a layer's pole gives the layer back" {
  for strike in 0..360 {
    for dip in 0..=90 {
      expected: Plane = match dip {
        0 => :horizontal
        90 => :dipping(Angle(strike % 180), 90)
        else => :dipping(Angle(strike), Angle(dip))
      }

      pole = pole_of(Degrees(strike), Degrees(dip))
      expect plane_with_pole(pole) == expected
      expect plane_with_pole(-pole) == expected
    }
  }
}

test "a plane's special cases go by its rounded angles" {
  expect plane_with_pole(pole_of(359.96, 40)) == :dipping(0, 40)
  expect plane_with_pole(pole_of(200, 0.04)) == :horizontal
  expect plane_with_pole(pole_of(200, 0.06)) == :dipping(200, 0.1)
  expect plane_with_pole(pole_of(200, 89.94)) == :dipping(200, 89.9)
  expect plane_with_pole(pole_of(200, 89.96)) == :dipping(20, 90)
}

test "a line is given by its lower end, and a level one by its trend below 180" {
  sign = each(1.0, -1.0)
  expect line_along(vec3(1.0, 0.0, 1.0).scale(sign)) == :plunging(0, 45)
  expect line_along(vec3(0.0, -2.0, 1.0).scale(sign)) == :plunging(270, 26.6)
  expect line_along(vec3(-1.0, 1.0, 0.0).scale(sign)) == :plunging(135, 0)
  expect line_along(vec3(-1.0, 1e-13, 1e-13).scale(sign)) == :plunging(0, 0)
  expect line_along(vec3(1e-13, -1e-13, 1.0).scale(sign)) == :vertical
}
