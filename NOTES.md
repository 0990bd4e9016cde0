# Notes

## Open questions about the spec
- **What does "nearly equals" measure?** It's taken as the plain difference between two
  eigenvalues, which add up to 1. A ratio would find a fold axis in any two readings of one flat
  layer, since their smallest eigenvalue is 0, however little they differ.
- **Can a dip be over 90°, for an overturned layer?** It's taken that it can't, since the spec's dip
  is a downward tilt to the right. Accepting one would also let some swapped columns through.
- **Should the tolerance depend on how many readings there are?** It's taken that it shouldn't, since
  the spec only compares eigenvalues. But at the default, readings in wholly random directions get a
  mean plane over 90% of the time if there are 10, and about 80% if there are 30. Meanwhile 1,000
  exact readings of limbs 24° apart get no fold axis. A test of significance would mend both.

## Rules that must always hold
1. Flipping a pole never changes my answer, even for near-vertical layers.
2. The mean plane and the fold axis are those of my layers, with the dip to the right of the strike.
3. I'm never given a direction whose eigenvalue is within my tolerance of the middle one, and I'm
   told why. Any other direction is given.
4. Every measurement in my file counts once, in whatever order I wrote them.
5. A line that can't be read is never skipped or guessed at. I get its number, and no answer.
6. A row that starts with one of the seven error values in README.md is never skipped. I get the
   number of the first bad line, and no answer. Every other `#` starts a comment.

## Other rules that a user would notice
- Results are rounded to 0.1°, and the next two rules go by the rounded angle.
- A horizontal mean plane is given no strike, and a vertical fold axis no trend.
- A vertical mean plane's strike, and a horizontal fold axis's trend, is the one below 180°.
- Angles in the file are rounded to nine decimal places before their range is checked.
- Eigenvalues are compared at ten decimal places, and printed at four. A gap that equals the
  tolerance is withheld, and so is one that's 0.0000000001 over it, which may be rounding error.
- A tolerance below 0.00000001 acts as that, so that rounding error never yields a direction.
- Only the first bad line is reported.
- Lines may end with LF, CR LF or CR. The heading may be in any case, and may be repeated.
- A UTF-8 byte-order mark at the start of any line is ignored, so that exported files can be joined.
