# Reviews

## 2027-01-06, at c4ac6ed
**No bug found.**

### What was tried
- 5,000 random surveys against a separate solver, including ties and near-vertical and near-level
  layers, with various tolerances, `--within` angles, separators and line endings. The directions,
  margins, named lines and withholding all agreed. Each row matched its report, and didn't change
  when the lines were shuffled and vertical layers flipped.
- The 24 given cases, the README's loop, and about 100 odd lines and options.
- 2,500 file names made of quotes, commas, line breaks and invalid UTF-8. Each came back exactly.
- Links, folders, a slow pipe, closed and full outputs, the program piped into itself, and 200 runs
  appending to one table at once.
- Eight million lines take about 1.4 s, no slower than before `--row`. A million with margins take
  under 3 s and 100 MB. Lines of 40 MB or more are read or refused at once.
- On simulated layers that scatter by 5°, the margin held the true direction 94% to 100% of the
  time, for 4 to 100 readings.

### For the owner to decide
README.md or NOTES.md allows each of these, but each could hurt a user. All exit with 0.
1. **Other error values drop a measurement silently.** `#SPILL!,35` and `#CALC!,35` (Excel),
   `#ERROR!,35` (Google Sheets) and `#WERT!,35` are comments, so only the count shows the loss.
   Should they stop the run too?
2. **A file with no final line ending can give a wrong answer.** `120 35`, `300 40`, `125 35` cut
   one byte short gives a mean dip of 1.1° in place of 23.1°. And if such a file ends in a comment,
   joining it to another with `cat` makes the next file's first measurement part of that comment.
   Should a missing final line ending get a warning?
3. **Random readings usually get a direction.** At the default tolerance, 30 wholly random layers
   got a mean plane in 86% of 400 trials, and 100 did in 53%. Should the default depend on the count?
4. **Repeated readings make a margin look tight.** `40 30` and `45 30`, each written twice, with
   `-t 0 --within 1`, give a fold axis with a margin of 0.0°, from two layers under 3° apart.
5. **A row doesn't say why a result is withheld.** That goes to standard error, and is lost without
   a sign if that can't be written. This is the open question in NOTES.md.
6. **A name may become a formula.** A file named `=1+1` gives a row that starts with `=1+1`.
