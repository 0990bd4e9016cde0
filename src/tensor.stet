// The orientation tensor, which is the mean of the poles' outer products.
import ./layers { Pole, pole_length }

// Rows and columns go north, east, down.
pub type Matrix = [[F64; 3]; 3]

// The sum of some poles' outer products, which is symmetric, so six entries are enough. Whole
// numbers add up without rounding, so the order of the poles can't tip a close decision.
pub data PoleSum {
  count: Int = 0,
  north_north: i128 = 0,
  north_east: i128 = 0,
  north_down: i128 = 0,
  east_east: i128 = 0,
  east_down: i128 = 0,
  down_down: i128 = 0,
}

// Whether this holds each of these poles' outer products once, and nothing else.
pub spec fn PoleSum.is_sum_of(self, poles: [Pole]) -> Bool {
  @count == poles.size
    and @north_north == poles.sum(pole => pole.north * pole.north)
    and @north_east == poles.sum(pole => pole.north * pole.east)
    and @north_down == poles.sum(pole => pole.north * pole.down)
    and @east_east == poles.sum(pole => pole.east * pole.east)
    and @east_down == poles.sum(pole => pole.east * pole.down)
    and @down_down == poles.sum(pole => pole.down * pole.down)
}

pub fn PoleSum.plus(self, pole: Pole) -> PoleSum {
  claim result.count == @count + 1
  claim every poles: List<Pole> {
    if @is_sum_of(poles) { result.is_sum_of(poles + [pole]) }
  }

  PoleSum {
    count: @count + 1,
    north_north: @north_north + i128(pole.north) * pole.north,
    north_east: @north_east + i128(pole.north) * pole.east,
    north_down: @north_down + i128(pole.north) * pole.down,
    east_east: @east_east + i128(pole.east) * pole.east,
    east_down: @east_down + i128(pole.east) * pole.down,
    down_down: @down_down + i128(pole.down) * pole.down,
  }
}

// Nothing is rounded, so this is just the sum that there would have been without the pole.
pub fn PoleSum.minus(self, pole: Pole) -> PoleSum {
  PoleSum {
    count: @count - 1,
    north_north: @north_north - i128(pole.north) * pole.north,
    north_east: @north_east - i128(pole.north) * pole.east,
    north_down: @north_down - i128(pole.north) * pole.down,
    east_east: @east_east - i128(pole.east) * pole.east,
    east_down: @east_down - i128(pole.east) * pole.down,
    down_down: @down_down - i128(pole.down) * pole.down,
  }
}

pub fn PoleSum.mean(self) -> Matrix {
  require @count > 0

  divisor = F64(@count) * F64(pole_length) * F64(pole_length)
  [
    [F64(@north_north) / divisor, F64(@north_east) / divisor, F64(@north_down) / divisor],
    [F64(@north_east) / divisor, F64(@east_east) / divisor, F64(@east_down) / divisor],
    [F64(@north_down) / divisor, F64(@east_down) / divisor, F64(@down_down) / divisor],
  ]
}

// However many poles are flipped, and however they're then reordered, they have the same sum.
pub proof fn flips_and_order_change_nothing(
  sum: PoleSum,
  poles: [Pole],
  flipped: [Pole],
  reordered: [Pole],
) {
  require sum.is_sum_of(poles)
  require flipped.size == poles.size
  require every at, pole in poles { flipped[at] == pole or flipped[at] == pole.flipped() }
  require is_permutation(reordered, flipped)

  claim every other: PoleSum { other.is_sum_of(reordered) == (other == sum) }

  prove sum.is_sum_of(flipped)

  permutation_sum(reordered, flipped, pole => pole.north * pole.north)
  permutation_sum(reordered, flipped, pole => pole.north * pole.east)
  permutation_sum(reordered, flipped, pole => pole.north * pole.down)
  permutation_sum(reordered, flipped, pole => pole.east * pole.east)
  permutation_sum(reordered, flipped, pole => pole.east * pole.down)
  permutation_sum(reordered, flipped, pole => pole.down * pole.down)
}
