import ./layers { Layer }

fn sum_of(poles: [Pole]) -> PoleSum {
  var sum = PoleSum {}
  for pole in poles { sum = sum.plus(pole) }
  sum
}

test "the mean is that of the outer products" (first: Layer, others: List<Layer>) {
  poles = [first.pole()] + others.map(layer => layer.pole())
  mean = sum_of(poles).mean()
  for row in 0..3 {
    for column in 0..3 {
      var total = 0.0
      for pole in poles {
        parts = [F64(pole.north) / 1e12, F64(pole.east) / 1e12, F64(pole.down) / 1e12]
        total += parts[row] * parts[column]
      }

      expect mean[row][column].is_near(total / F64(poles.size), 1e-13)
    }
  }
}

test "flipping and reordering poles leaves their sum alone" (choices: List<(Pole, Bool)>) {
  poles = choices.map(((pole, _)) => pole)
  changed = choices.map(((pole, flips)) => if flips { pole.flipped() } else { pole })
  expect sum_of(changed.reversed()) == sum_of(poles)
}

test "taking a pole out leaves the sum of the others" (
  before: List<Pole>,
  pole: Pole,
  after: List<Pole>,
) {
  expect sum_of(before + [pole] + after).minus(pole) == sum_of(before + after)
}
