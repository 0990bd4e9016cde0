# Reviews

## 2027-01-06, at c4ac6ed
**No bug found.**

### What was tried
- 5,000 random surveys against a separate solver, including ties and near-vertical and near-level
  layers, with various tolerances, `--within` angles, separators and line endings. The directions,
  margins, named lines and withholding all agreed. Each row matched its report, and didn't change
  when the lines were shuffled and vertical layers flipped.
- The 24 given cases, the README's loop, and about 100 odd lines and options.
- 2,500 file names made of quotes, commas, line breaks and invalid UTF-8. Each came back exactly.
- Links, folders, a slow pipe, closed and full outputs, the program piped into itself, and 200 runs
  appending to one table at once.
- Eight million lines take about 1.4 s, no slower than before `--row`. A million with margins take
  under 3 s and 100 MB. Lines of 40 MB or more are read or refused at once.
- On simulated layers that scatter by 5°, the margin held the true direction 94% to 100% of the
  time, for 4 to 100 readings.

### For the owner to decide
README.md or NOTES.md allows each of these, but each could hurt a user. All exit with 0.
1. **Other error values drop a measurement silently.** `#SPILL!,35` and `#CALC!,35` (Excel),
   `#ERROR!,35` (Google Sheets) and `#WERT!,35` are comments, so only the count shows the loss.
   Should they stop the run too?
2. **A file with no final line ending can give a wrong answer.** `120 35`, `300 40`, `125 35` cut
   one byte short gives a mean dip of 1.1° in place of 23.1°. And if such a file ends in a comment,
   joining it to another with `cat` makes the next file's first measurement part of that comment.
   Should a missing final line ending get a warning?
3. **Random readings usually get a direction.** At the default tolerance, 30 wholly random layers
   got a mean plane in 86% of 400 trials, and 100 did in 53%. Should the default depend on the count?
4. **Repeated readings make a margin look tight.** `40 30` and `45 30`, each written twice, with
   `-t 0 --within 1`, give a fold axis with a margin of 0.0°, from two layers under 3° apart.
5. **A row doesn't say why a result is withheld.** That goes to standard error, and is lost without
   a sign if that can't be written. This is the open question in NOTES.md.
6. **A name may become a formula.** A file named `=1+1` gives a row that starts with `=1+1`.

## 2027-01-06, at 46b2a8e
A second look at the same code, where the first didn't go.

**No bug found in the code.** But one promise in README.md doesn't hold: see 7 below.

### What was tried
- 10,000 surveys against a 50-digit solver, most with `-t 0`: clusters as tight as 0.005°, pairs and
  cones that nearly tie, mirror images, and angles on a 45° grid. The eigenvalues, directions,
  margins and withholding all agreed.
- Standard input as a terminal, a socket, a non-blocking pipe and a partly read file, and a run
  that's stopped and resumed at every byte. Named pipes that stall, and `<(…)`. A signal or a
  terminal's hangup gives no answer.
- A file that's replaced, removed, appended to or cut short during a run. The first three give the
  old file's answer, and the last is refused.
- 432 files with a line ending or a byte-order mark at a buffer's edge, UTF-16, numbers of 70,000
  digits, huge exponents, repeated options, and names that look like options.
- 16 million lines that end in a lone CR, through a pipe, take under 4 s.
- Simulated folds and unfolded layers, against what README.md says of noise and margins.

### For the owner to decide
The six above still stand. These are new, and all but the last exit with 0.

7. **`-t 0 --within 10` often gives a fold axis from noise.** README.md says "seldom", as the ticket
   for margins did. These 25 readings are of one unfolded layer, each within 2° of `130 15`:

       for s in {128..132}; do for d in {13..17}; do echo $s $d; done; done |
         tmp/main -t 0 --within 10

   They give `Fold axis: trend 130.0°, plunge 0.0°`, with `Margin: 7.5°`. More readings make it
   worse. This is how often one unfolded layer got an axis, in 1,000 trials with random errors:

   | Dip | Error in strike, dip | 10 readings | 30   | 100  |
   |-----|----------------------|-------------|------|------|
   | 20° | 2°, 2°               | 11%         | 64%  | 100% |
   | 30° | 2°, 2°               | 2%          | 11%  | 90%  |
   | 60° | 2°, 2°               | 0.2%        | 0.1% | 0%   |
   | 60° | 5°, 2°               | 4%          | 18%  | 97%  |

   "Seldom" holds only if the poles scatter about equally in all directions. The default tolerance
   withheld the axis in every trial of 30 readings. It isn't listed as a bug, since the ticket's
   formula and rule 3 in NOTES.md require this very output. Should README.md drop that advice?
8. **The mean plane's margin is too small for a nearly semicircular fold.** With 8 or 30 readings
   taken at random around 170° of one, a margin held the true plane only 65% to 71% of the time,
   where README.md says roughly 95%. Around 120°, it held 90% or more. Should README.md say so?
9. **A file that's overwritten in place during a run can give an answer from both versions.** Six
   million lines of `120 35`, overwritten with `300 40`, gave a fold axis that neither has. A
   field file is read too quickly for this to be likely.
10. **More lines are dropped silently as comments,** as in 1 above: `#####,35`, which is how a
    spreadsheet shows a number in too narrow a column, and `#3 300 40`, with a station's number.
11. **Lines that end in CR CR LF count twice,** so a bad third line is called line 5. Some CSV
    writers on Windows make these, and editors differ on how to number them.
