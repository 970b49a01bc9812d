# Notes

## Rules that must always hold
1. I can trust the colored area: whatever a pane is worth, it's the same on every garment and in the
   bar. Violet is the lower figure, and the rest is in the color of whoever said more.
2. The courtyard bar is exactly what hangs above it, and the totals are exactly the hanging figures.
3. An item hangs nearer whoever gave the higher figure, at least 3 columns from the middle, and in the
   middle if we agree. The chart is wider than I asked only if its amounts need the room, and then by
   just enough. So a tie's figures may take the whole rope, and any others on the line need 6 columns
   more. Those in the basket may take the whole chart, and the totals keep a column between them.
4. It doesn't matter who goes first: swapping us mirrors the chart and exchanges our colors, basket
   included.
5. I can read every label in full. Nothing is dropped, cut short or drawn over.
6. More agreement never closes the shutters, and neither they nor the verdict says that we agree on
   everything, or on nothing, unless it's so.
7. The basket hides nothing. Each item either hangs or is listed, exactly once, and the shutters and
   the first verdict are the same whatever is in the basket.
8. No color vanishes from the wash without a warning, and taking the warning's advice always gives a
   chart that needs none.
9. A unit changes only how an amount is written. Take away the unit and the commas, and it's exactly
   the same number, with the same panes of each color, the same shutters and the same verdicts.
10. A quote never turns an item's whole line into part of another cell without a refusal. But a line
    that lacks a figure can have too few separators to be noticed, and can still be swallowed.

## Other rules
- All zeros count as complete agreement.
- An amount is a whole number of millionths, so the finest round amounts are 1, 2, 5 and 10 of those.
- Each color of a garment is rounded alone, and half a pane rounds up.
- Up to 24 panes make a sock, up to 67 a shirt, and more a sheet. An item too small for a pane is a
  bare peg with its label and figures.
- A sheet of over 101 panes has about three times as many columns as rows, if there's room. Its room is
  the rope, less the 6 columns that it needs to hang to one side, unless it's a tie. It hangs as much
  nearer the middle as its width needs, and doesn't draw the items on other lines in with it.
- Items are hung widest gap first. Along a line, a wider gap is farther from the middle even if the two
  are on opposite sides, but the distance isn't to scale. Long figures draw the other items in. Something
  of even width is centered half a column off its place. Ties each need a line's middle.
- The bar grows thicker as the wash grows, and its last column may be short.
- `--basket` and `--unit` take the next argument, even if it begins with a dash.
- Labels wrap at 12 columns, and a word is only broken past 21. Control characters show as U+FFFD.
- The separator is whichever one comes between two figures, so the words may have the others in them.
- In a quoted cell, a lone CR counts as a line break, as LF and CR LF do.
- The two names have to differ. Two numbers such as `1e3` are a forgotten heading, in spite of the letter.
  So are two keycap emoji, such as 1️⃣ and 2️⃣, which have digits and no letter.
- The higher figures may add up to a trillion at most, basket included, so that the sums stay exact.
- Only the first mistake is reported, in this order: a malformed option, such as `--pane 0`, with a bad
  unit last among those; the input; the first basket label that matches nothing; nothing left hanging; a
  pane that's too small.
- In the input, text that isn't UTF-8 comes first, and then broken CSV, unless a quote has run on above
  it. The other mistakes go by their lines, and a sum that's too large comes last.
- `-` as the file reads standard input even from a terminal, and never falls back to the sample.
