# Notes

## Open questions
- Should the bar follow the exact totals? A terminal can only color whole cells, so each color of a
  garment is rounded to the nearest pane, and the bar is made of those same panes. The errors add up.
  With one item at 1000 and 1000, and a hundred at 4 and 0, the bar is all violet, though the verdict
  says 71%. The shutters follow the verdict, so they're less open than over the 90% violet bar of 1000
  and 900. The alternative is to share out the leftover panes, so that each color of the bar is within
  half a pane of its total. Then two items with the same figures could have different areas.
- Should a garment's size follow its higher figure? Its two colors are rounded separately, so it can
  be a whole pane off: at 10 a pane, 30 and 15 make four panes, and 34 and 34 make three. The
  alternative is to round the two figures, and then it's the cuff that can be a pane off.
- The spec makes every item a garment, on one scale. An item with less than half a pane of each color
  is a bare peg here. The alternative is to give it one pane, which overstates it.
- The spec doesn't say what a negative figure would look like. It has no area, so it's refused.

## Rules that must always hold
1. I can trust the colored area: a pane is worth the same on every garment, violet is the lower
   figure, and the rest is in the color of whoever said more.
2. The courtyard bar is exactly what hangs above it, and the totals are exactly our figures.
3. An item hangs nearer whoever gave the higher figure, and in the middle if we agree.
4. It doesn't matter who goes first: swapping us mirrors the chart and exchanges our colors.
5. I can read every label in full. Nothing is dropped, cut short or drawn over.
6. More agreement never closes the shutters, and neither they nor the verdict says that we agree on
   everything, or on nothing, unless it's so.

## Other rules
- Agreement is the sum of the lower figures over the sum of the higher ones. The shutters and the
  percentage use the exact figures, not the rounded panes. All zeros count as complete agreement.
- A pane is one character cell. It's worth the smallest round amount (1, 2, 2.5 or 5 times a power of
  ten) that fits the largest figure in 100 panes. The chart says what that is, and if it rounded. An
  amount is a whole number of millionths, so the finest scales are 1, 2, 5 and 10 of those.
- Up to 24 panes make a sock, up to 67 a shirt, and more a sheet. An item too small for a pane is a
  bare peg with its label and figures.
- Items are hung widest gap first, each on the first line with room. Along a line, a wider gap is
  farther from the middle, whichever sides the two are on, but the distance isn't to scale. Something
  of even width is centered half a column off its place. Ties each need a line's middle.
- The bar grows thicker as the wash grows, and its last column may be short.
- The chart fills the terminal from 60 up to 120 columns, or 80 in a pipe, less one if that's even.
  It's wider only if very long figures need the room.
- Labels wrap at 12 columns, and a word is only broken past 21. Control characters show as U+FFFD.
- The separator is whichever one comes between two figures, so the words may have the others in them.
- The two names have to differ, and can't both be numbers, since that's likely a forgotten heading.
- The higher figures may add up to a trillion at most, so that the sums stay exact.
- `-` as the file reads standard input even from a terminal, and never falls back to the sample.
