import random
import ./layers { Layer }
import ./tensor { PoleSum }

// Three perpendicular unit vectors that the matrix only stretches are its whole solution.
fn expect_solved(matrix: Matrix) {
  pairs = eigenpairs(matrix)
  for index, pair in pairs {
    for row in 0..3 {
      product = vec3(matrix[row][0], matrix[row][1], matrix[row][2]).dot(pair.vector)
      expect product.is_near(pair.value * pair.vector.component(row), 1e-14)
    }

    for other_index, other in pairs {
      expect pair.vector.dot(other.vector)
        .is_near(if index == other_index { 1.0 } else { 0.0 }, 1e-14)
    }
  }
}

test "it solves the tensor of any layers" (first: Layer, others: List<Layer>) {
  var sum = PoleSum {}.plus(first.pole())
  for layer in others { sum = sum.plus(layer.pole()) }
  expect_solved(sum.mean())
}

test "it solves matrices with equal, nearly equal and tiny entries" {
  entries = [0.0, 1e-300, -1e-17, 1e-9, 1.0 / 3.0, -1.0 / 3.0, 1.0 / 3.0 + 1e-16, 0.5]
  var rng = random.new(1)
  for _ in 0..20_000 {
    picks = List.filled_by(6, _ => entries[rng.below(entries.size)])
    expect_solved([
      [picks[0], picks[1], picks[2]],
      [picks[1], picks[3], picks[4]],
      [picks[2], picks[4], picks[5]],
    ])
  }
}

test "a matrix with known eigenvalues" {
  pairs = eigenpairs([[2.0, -1.0, 0.0], [-1.0, 2.0, -1.0], [0.0, -1.0, 2.0]])
  values = pairs.sorted_by(pair => pair.value).map(pair => pair.value.to_fixed(9))
  expect values == ["0.585786438", "2.000000000", "3.414213562"]
}
