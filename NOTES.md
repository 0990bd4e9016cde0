# Notes

## Rules that must always hold
1. Flipping a pole never changes my answer, even for near-vertical layers.
2. The mean plane and the fold axis are those of my layers, with the dip to the right of the strike.
3. I'm never given a direction whose eigenvalue is within my tolerance of the middle one, and I'm
   told why. Any other direction is given, unless rule 7 withholds it.
4. Every measurement in my file counts once, in whatever order I wrote them.
5. A line that can't be read is never skipped or guessed at. I get its number, and no answer.
6. A row that starts with one of the seven error values in README.md is never skipped. I get the
   number of the first bad line, and no answer. Every other `#` starts a comment.
7. With `--within`, I'm never given a direction that has no margin, or whose margin is over my
   angle, and I'm told why.
8. A line counts under "it would be withheld without" exactly when deleting it makes the tolerance
   withhold that result.
9. Neither `--margins` nor `--within` changes the count, the eigenvalues or a direction that's
   given. Flipping poles changes nothing, and reordering changes only the line numbers.
10. A row always has its eleven fields in the same order, so rows from different runs line up. With
    `--row`, standard output holds that row and nothing else.
11. A number that's in both the row and the report, for the same file and options, has the same
    value in each.
12. I get no answer from a regular file that I named, if its size or modification time changed while
    it was read.
13. A row's name never starts with `=`, `+`, `-` or `@`, quoted or not, and still names my file.
14. I never get a row with a withheld result unless its explanation has been written.

## Other rules that a user would notice
- Results are rounded to 0.1°, and the next two rules go by the rounded angle. One that's exactly
  halfway between two tenths may print as either.
- A horizontal mean plane is given no strike, and a vertical fold axis no trend.
- A vertical mean plane's strike, and a horizontal fold axis's trend, is the one below 180°.
- Angles in the file are rounded to nine decimal places before their range is checked.
- "Nearly equals" is the plain difference between two eigenvalues, and not their ratio.
- The tolerance doesn't depend on how many readings there are.
- Eigenvalues are compared at ten decimal places, and printed at four. A gap that equals the
  tolerance is withheld, and so is one that's 0.0000000001 over it, which may be rounding error.
- A tolerance below 0.00000001 acts as that, so that rounding error never yields a direction.
- Only the first bad line is reported. If the file changed before that line was reached, the change
  is reported in its place, since it may have caused it.
- A regular file that's named through a link, or as `/dev/stdin`, is checked for changes too.
- Lines may end with LF, CR LF or CR. The heading may be in any case, and may be repeated.
- A file whose lines all end in a lone CR may be held in memory whole.
- A UTF-8 byte-order mark at the start of any line is ignored, so that exported files can be joined.
- Measurements are held in memory only with `--margins` or `--within`. A million then take seconds.
- `--within` counts the decimal places of its angle's value, as `--tolerance` does. So `10.50` is
  taken as 10.5, and `10.55` is a bad option.
- A result that `--within` withholds keeps its margin in the row, as it does in the report.
- A standard error that's closed, or is a pipe whose reader has gone, loses a row's explanation.
- A row ends with LF. After any added `./`, its name has the very bytes that were typed, even if
  they aren't UTF-8. Only the first byte decides about `./`, so ` =1` with its space gets none.
