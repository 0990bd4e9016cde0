import vectors { vec3 }
import ./field_file { file_of }

// The turns are those of lines 1, 2, 3 and so on.
fn margin_for(turns: [Turn?]) -> Margin {
  margin_from(List.filled_by(turns.size, at => Omission { line_number: at + 1, turn: turns[at] }))
}

test "a turn takes a direction and its opposite as the same, and may be tiny" {
  north = vec3(each(1.0, -1.0), 0.0, 0.0)
  expect turn_between(north, vec3(1.0, 0.0, 0.0)) == 0
  expect turn_between(north, vec3(0.5, 0.75.sqrt(), 0.0)) == 60
  expect turn_between(north, vec3(0.0, 0.0, 1.0)) == 90
  expect turn_between(north, vec3(1.0, 1e-10, 0.0)) == 0.00000000573
}

test "the margin follows the formula, up to 90°" {
  expect margin_for([1, 1, 0, 1]) == :found(6, 1, [1, 2, 4])
  expect margin_for([0, 4, 1, 1, 0]) == :found(12, 4, [2])
  expect margin_for([15, 15, 15, 16]) == :found(90, 16, [4])
}

test "the margin uses unrounded turns, and the lines that turn most go by rounded ones" {
  expect margin_for([0.04, 0.04, 0.04, 0]) == :found(0.2, 0, [1, 2, 3, 4])
  expect margin_for([0.96, 0.94, 1.04, 0]) == :found(5.9, 1, [1, 3])
}

test "a margin needs four measurements, and that's said before any line is named" {
  expect margin_of(:fold_axis, file_of(["0 30", "0 30", "", "180 30"]), 0) == :too_few
  expect margin_of(:fold_axis, file_of(["0 30", "0 30", "0 30", "180 30"]), 0)
    == :withheld_without([4])
}

test "identical lines are left out one at a time, and a gap that equals the tolerance withholds" {
  // These limbs are perpendicular, so the gap is 2/6, or 1/5 without one of the commoner limb.
  file = file_of(["17 50", "197 40", "17 50", "17 50", "197 40", "17 50"])
  expect margin_of(:mean_plane, file, 0.2) == :withheld_without([1, 3, 4, 6])
  expect margin_of(:mean_plane, file, 0.199999999) == :found(0, 0, [1, 2, 3, 4, 5, 6])
}
