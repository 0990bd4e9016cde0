# Notes

## Rules that must always hold
1. The mean plane and the fold axis are those of my layers, with the dip to the right of the strike.
2. Every measurement in my file counts once. Flipping a pole never changes my answer, even for
   near-vertical layers, and reordering the lines changes only the line numbers. Neither `--margins`
   nor `--within` changes the count, the eigenvalues or a direction that's given.
3. A line that can't be read, or that starts with one of the seven error values in README.md, is
   never skipped or guessed at. I get the number of the first bad line, and no answer.
4. A direction is withheld exactly when its eigenvalue is within my tolerance of the middle one, or
   when I gave `--within` and it has no margin, or one over my angle. I'm always told why, so I
   never get a row with a withheld result unless its explanation has been written.
5. A line counts under "it would be withheld without" exactly when deleting it makes the tolerance
   withhold that result.
6. I get no answer from a regular file that I named, if its size or modification time changed while
   it was read.
7. A row always has its eleven fields in the same order, so rows from different runs line up. With
   `--row`, standard output holds that row and nothing else.
8. A number that's in both the row and the report, for the same file and options, has the same value
   in each.
9. A row's name never starts with `=`, `+`, `-` or `@`, quoted or not, and still names my file.

## Other rules that a user would notice
- The rounded angle decides whether a result is horizontal or vertical. An angle that's exactly
  halfway between two tenths may print as either.
- A vertical mean plane's strike, and a horizontal fold axis's trend, is the one below 180°.
- Angles in the file are rounded to nine decimal places before their range is checked.
- Eigenvalues are compared at ten decimal places, though they're printed at four.
- `--within` and `--tolerance` count the decimal places of the value. So `--within 10.50` is taken
  as 10.5, and `--within 10.55` is a bad option.
- The heading may be in any case, and may be repeated.
- A UTF-8 byte-order mark at the start of any line is ignored, so that exported files can be joined.
- A file whose lines all end in a lone CR may be held in memory whole.
- A regular file that's named through a link, or as `/dev/stdin`, is checked for changes too.
- A standard error that's closed, or is a pipe whose reader has gone, loses a row's explanation.
- A row ends with LF. After any added `./`, its name has the very bytes that were typed, even if
  they aren't UTF-8. Only the first byte decides about `./`, so ` =1` with its space gets none.
