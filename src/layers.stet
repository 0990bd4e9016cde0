// Measured rock layers, and their poles.

// Angles are exact decimals, so that 10.1° and 190.1° are exactly opposite.
pub type Degrees = Decimal(9)
pub type Strike = Degrees where 0 <= it <= 360
pub type Dip = Degrees where 0 <= it <= 90

// The layer dips to the right of someone who faces along its strike.
pub data Layer { strike: Strike, dip: Dip }

// A pole's components are whole numbers of 1 / pole_length, so that their products add up exactly.
pub const pole_length = 1_000_000_000_000

pub type Component = Int where -pole_length <= it <= pole_length
pub data Pole { north: Component, east: Component, down: Component }

// A layer's pole, and the line of the file that it came from, counting from 1.
pub data Measurement { line_number: Int, pole: Pole }

pub fn Pole.flipped(self) -> Pole {
  claim result.north + @north == 0, result.east + @east == 0, result.down + @down == 0

  Pole { north: -@north, east: -@east, down: -@down }
}

// Returns the perpendicular that points down, and to the left of the strike.
pub fn Layer.pole(self) -> Pole {
  // Working within a half turn makes opposite strikes round in the same way.
  bearing = radians(@strike % 180)
  side = if 180 <= @strike < 360 { -1 } else { 1 }
  tilt = radians(@dip)

  Pole {
    north: side * component(tilt.sin() * bearing.sin()),
    east: -side * component(tilt.sin() * bearing.cos()),
    down: if @dip == 90 { 0 } else { component(tilt.cos()) },
  }
}

fn radians(angle: Degrees) -> F64 { F64(angle).to_radians() }

fn component(fraction: F64) -> Component {
  (fraction * F64(pole_length)).round().to_int(-pole_length, pole_length)
    else panic("a sine or a cosine is between -1 and 1")
}

// A vertical layer can be written with either of two strikes, which give exactly opposite poles.
pub proof fn opposite_strikes_flip_a_vertical_pole(one: Layer, other: Layer) {
  require one.dip == 90, other.dip == 90, other.strike == one.strike + 180

  claim if one.pole() returns pole {
    if other.pole() returns opposite { opposite == pole.flipped() }
  }
}
