# Reviews

## 2027-01-06, at 1dfe073

No bug found.

### What I tried
All of it was on the built program.
- The 15 given cases, which match exactly.
- 12,000 random commands that mix `--unit`, `--pane`, `--basket`, `--swap`, `--width` and the four
  separators, with figures from a millionth to nearly a trillion. A model of my own checked each
  garment's panes and side, the bar, labels, figures, totals, percentages, warning and advice.
- 1,000 colored charts with a unit and a basket, cell by cell against their swaps and their textures.
- 10,000 commands with emoji, joiners, combining marks and wide letters in the title, names, labels and
  unit. Each was drawn or refused, with no panic.
- The edges of figures and of `--unit`, quotes, a byte-order mark, CR LF, repeated items, a file given
  twice over, cut short or reached by a link, a chart piped back in, a full disk, and terminals of 40 to
  200 columns.
- 50,000 items with a unit, 10,000 at 1,000 columns, and a label of 200,000 words. None took 3 s.

### For the owner to decide
None of these breaks a rule, but each could mislead someone, and each exits with 0. A `/` here is a new line.
1. **A point between thousands is read as a decimal point.** `Estate;Ann;Bob / House;420.000;380.000 /
   Piano;900;700` with `--unit €` hangs the house as "€420 > €380", smaller than the piano, and says
   81% where the writer meant 90%. Should a file with semicolons get a warning for such figures?
2. **Two ditto marks merge two items.** In `Estate,Ann,Bob / Chair,10,10 / ",300,40 / ",50,50` the
   marks quote one cell, as CSV has it. The only disputed item becomes the label ",300,40", and the
   verdict is "They already agree on all of it." It's the same with tabs. Should a label that spans
   lines be refused?
3. **A forgotten heading is only caught if its figures are plain.** `House,"420,000","380,000" /
   Piano,900,700` draws the piano alone, between neighbors named "420,000" and "380,000". `$30` and
   `$25` pass as names too. Should names that look like amounts be refused?
4. **An everyday unit can make the chart wider than the terminal,** where its rows would wrap. This is
   the open question in NOTES.md, and it needs no extreme input: `House,420000,380000` with
   `--unit 'pounds sterling' --width 80` is 83 columns wide.
5. **`--unit` with its text forgotten takes the file's name.** `--unit estate.csv` draws the sample,
   with "One pane is worth 1 estate.csv." Standard error does say that it's the sample.
6. **Rounding can double a color in the bar.** `Car,100,100` and 40 items of `1,0.5` give 40 ruby panes
   worth 1 each, over a total of 20. An earlier ticket chose this rounding, and the chart says that it
   rounded, but not by how much.
