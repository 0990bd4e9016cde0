// Settles whether each direction is given or withheld. The report and the row only show what's
// decided here.
import ./analysis { Direction, Eigenvalue, Finding, Fraction, analyze }
import ./attitude { Line, Plane }
import ./field_file { FieldFile }
import ./margins { Margin, Separation, margin_of }
import ./options { Options }

// A finished result. Its margin is none only if margins weren't asked for.
pub type Outcome<T> = given(T, margin: Margin?) | withheld(Reason)

pub type Reason =
  | near_tie  // Its eigenvalue is within the tolerance of the middle one.
  | uncertain(margin_limit: Separation, margin: Margin)  // It has no margin, or one over the limit.

pub data Summary {
  count: Int,
  largest: Eigenvalue,
  middle: Eigenvalue,
  smallest: Eigenvalue,
  tolerance: Fraction,  // This is the one that was applied.
  mean_plane: Outcome<Plane>,
  fold_axis: Outcome<Line>,
}

pub fn summarize(file: FieldFile, options: Options) -> Summary {
  require file.poles.count > 0, file.keeps_measurements == options.wants_margins()

  // No option but the tolerance changes the analysis, and each result comes from its own finding.
  spec found = analyze(file.poles, options.tolerance)
  claim result.count == found.count, result.tolerance == found.tolerance
  claim result.largest == found.largest
  claim result.middle == found.middle
  claim result.smallest == found.smallest
  claim result.mean_plane == decide(:mean_plane, found.mean_plane, file, options)
  claim result.fold_axis == decide(:fold_axis, found.fold_axis, file, options)

  analysis = analyze(file.poles, options.tolerance)
  Summary {
    count: analysis.count,
    largest: analysis.largest,
    middle: analysis.middle,
    smallest: analysis.smallest,
    tolerance: analysis.tolerance,
    mean_plane: decide(:mean_plane, analysis.mean_plane, file, options),
    fold_axis: decide(:fold_axis, analysis.fold_axis, file, options),
  }
}

fn decide<T: Equal + Copy>(
  direction: Direction,
  finding: Finding<T>,
  file: FieldFile,
  options: Options,
) -> Outcome<T> {
  require file.poles.count > 0, file.keeps_measurements == options.wants_margins()
  proved require (finding is :withheld)
    == analyze(file.poles, options.tolerance).withholds(direction)

  // The tolerance is applied first, and a direction that's given is the one that was found.
  claim (result is :withheld(:near_tie)) == (finding is :withheld)
  claim if result is :given(attitude, _) { finding == :found(attitude) }

  // It has its margin if that was asked for, and otherwise nothing is added.
  claim if result is :given(_, margin) {
    if options.margins or options.margin_limit is not none {
      margin == margin_of(direction, file, options.tolerance)
    } else {
      margin is none
    }
  }

  // With a limit, nothing is given that has no margin, or a wider one.
  claim if result is :given(_, margin) and options.margin_limit is some(margin_limit) {
    margin is some(:found(angle, _, _)) and angle <= margin_limit
  }

  // Nothing else is withheld.
  claim if result is :withheld(:uncertain(margin_limit, margin)) {
    margin == margin_of(direction, file, options.tolerance)
      and margin_limit == options.margin_limit
      and if margin is :found(angle, _, _) { angle > margin_limit }
  }

  :found(attitude) = finding else return :withheld(:near_tie)
  if not options.wants_margins() { return :given(attitude, none) }

  margin = margin_of(direction, file, options.tolerance)
  if options.margin_limit is some(margin_limit) and not margin.is_within(margin_limit) {
    return :withheld(:uncertain(margin_limit, margin))
  }

  :given(attitude, margin)
}
