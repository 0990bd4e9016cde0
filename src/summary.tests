import ./field_file { file_of }

// The tests of the report and of the row share this sample.
pub const plane: Plane = :dipping(5, 20.5)
pub const axis: Line = :plunging(95, 8)

pub const fold = Summary {
  count: 1200,
  largest: 0.74996,
  middle: 0.25,
  smallest: 0.00004,
  tolerance: 0.05,
  mean_plane: :given(plane, none),
  fold_axis: :given(axis, none),
}

test "a result that the tolerance withholds has nothing to add, however few the lines" {
  file = file_of(List.filled(each(1..6), "10 20"[..]))
  options = Options {
    file: none,
    tolerance: 0,
    margins: true,
    margin_limit: each(none, some(Separation(10))),
    row: false,
  }

  expect summarize(file, options).fold_axis == :withheld(:near_tie)
}
