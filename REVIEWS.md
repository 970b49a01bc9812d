# Reviews

## 2027-01-06, at 1dfe073

No bug found.

### What I tried
All of it was on the built program.
- The 15 given cases, which match exactly.
- 12,000 random commands that mix `--unit`, `--pane`, `--basket`, `--swap`, `--width` and the four
  separators, with figures from a millionth to nearly a trillion. A model of my own checked each
  garment's panes and side, the bar, labels, figures, totals, percentages, warning and advice.
- 1,000 colored charts with a unit and a basket, cell by cell against their swaps and their textures.
- 10,000 commands with emoji, joiners, combining marks and wide letters in the title, names, labels and
  unit. Each was drawn or refused, with no panic.
- The edges of figures and of `--unit`, quotes, a byte-order mark, CR LF, repeated items, a file given
  twice over, cut short or reached by a link, a chart piped back in, a full disk, and terminals of 40 to
  200 columns.
- 50,000 items with a unit, 10,000 at 1,000 columns, and a label of 200,000 words. None took 3 s.

### For the owner to decide
None of these breaks a rule, but each could mislead someone, and each exits with 0. A `/` here is a new line.
1. **A point between thousands is read as a decimal point.** `Estate;Ann;Bob / House;420.000;380.000 /
   Piano;900;700` with `--unit €` hangs the house as "€420 > €380", smaller than the piano, and says
   81% where the writer meant 90%. Should a file with semicolons get a warning for such figures?
2. **Two ditto marks merge two items.** In `Estate,Ann,Bob / Chair,10,10 / ",300,40 / ",50,50` the
   marks quote one cell, as CSV has it. The only disputed item becomes the label ",300,40", and the
   verdict is "They already agree on all of it." It's the same with tabs. Should a label that spans
   lines be refused?
3. **A forgotten heading is only caught if its figures are plain.** `House,"420,000","380,000" /
   Piano,900,700` draws the piano alone, between neighbors named "420,000" and "380,000". `$30` and
   `$25` pass as names too. Should names that look like amounts be refused?
4. **An everyday unit can make the chart wider than the terminal,** where its rows would wrap. This is
   the open question in NOTES.md, and it needs no extreme input: `House,420000,380000` with
   `--unit 'pounds sterling' --width 80` is 83 columns wide.
5. **`--unit` with its text forgotten takes the file's name.** `--unit estate.csv` draws the sample,
   with "One pane is worth 1 estate.csv." Standard error does say that it's the sample.
6. **Rounding can double a color in the bar.** `Car,100,100` and 40 items of `1,0.5` give 40 ruby panes
   worth 1 each, over a total of 20. An earlier ticket chose this rounding, and the chart says that it
   rounded, but not by how much.

## 2027-01-06, at 0c4b2b4

A second look at the same code, where the first didn't go. One small bug. A `/` here is a new line.

### Bug: an agreed item widens the chart past the terminal, though it fits
- **Input:** `Estate,Ann,Bob / House,420000,420000 / Piano,900,700` with
  `--unit 'pounds sterling' --width 80`.
- **Right answer:** a chart of 79 columns. NOTES.md says that it's wider "only if very long amounts need
  the room", and these don't. The house is a tie, so it hangs in the middle, where its figures take 49 of
  the rope's 51 columns. The piano and the totals fit too: with the house split into smaller ties, the
  program draws them in 79.
- **What it did:** it drew 83 columns, so the scene's rows would wrap on an 80-column terminal. Likewise
  `--unit euros --width 60` gives 63, for figures that take 29 of 31 columns. The amounts are right.

This isn't case 4 above, where the house is disputed and does need room to hang to one side.

### What I tried
All of it was on the built program, and nothing else broke a rule.
- Every garment from 0 to 2,000 panes, tied, ruby and blue, at 60, 80 and 120 columns: 18,009 charts. Each
  had the right panes, pegs and side, and was in one piece on the rope. Each large sheet had the right
  proportions and colored edge.
- Two charts with long names, titles and labels at every width from 60 to 1,000. No letter was lost, and
  `--swap` gave the same chart as exchanging the input's columns.
- Indic, Thai, Burmese, Korean, Arabic and Hebrew labels, against the C library's widths, and escapes and
  direction overrides in labels. I didn't see how a terminal orders right-to-left text.
- What spreadsheets write: `sep=;`, UTF-16, lone CRs, empty cells, decimal commas and exponents. Also inch
  marks, one table quoted inside another, and the line numbers in messages.
- Labels that look like options, repeated options, a slow pipe, a folder, closed input, a file name that
  isn't UTF-8, a terminal with no size, and settings of `TERM` and `NO_COLOR`.
- 50,000 ties, 50,000 items on one side, 5,000 sheets, 30,000 basket labels, and cells of 2 MB. None took
  3 s, but memory is high: 3.1 GB for the ties, and 3.4 GB for 5,000 ties at 1,000 columns.

### For the owner to decide
These go on from the six above. None breaks a rule, and each exits with 0.

7. **A spreadsheet's total row hangs as an item, and invents agreement.** `Chores,Ann,Bob / Dishes,30,0 /
   Bins,0,30 / Total,30,30` says 33%, where they agree on none of it. Should a last row that's the sum of
   the others get a warning?
8. **One figure with a comma is read as two.** If Bob's figure is left off, `House,420,000` hangs as
   "420 > 0". Should a figure such as `000` be refused?
9. **An empty pipe draws the sample.** `false | tmp/main > chart` saves Rosa and Bruno's chart and
   succeeds, though an empty file given by name is refused. Only standard error says that it's the sample.
10. **An accent can be stored in two ways, which count as different labels.** `--basket Café` is refused
    if the file has `e` and U+0301. If the file has both forms, one of the two items stays on the line.
11. **An invisible direction mark shows as U+FFFD.** Pasted Hebrew or Arabic often has U+200E or U+200F,
    so a label that looked clean gets a blot. Should those two be dropped?
