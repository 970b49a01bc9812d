# Notes

## Open questions
- The spec asks for one scale and an exact sum, but a terminal can only color whole cells. Here each
  color of a garment is rounded to the nearest pane, and the bar is made of those same panes. The
  printed numbers are never rounded. So when many items are far smaller than the largest, the bar's
  proportions can differ from the printed totals. Should the bar follow the totals instead?
- The spec doesn't say what a negative figure would look like. It has no area, so it's refused.

## Rules that must always hold
1. I can trust the colored area: a pane is worth the same on every garment, violet is the lower
   figure, and the rest is in the color of whoever said more.
2. The courtyard bar is exactly what hangs above it, and the totals are exactly our figures.
3. An item hangs nearer whoever gave the higher figure, and in the middle if we agree.
4. It doesn't matter who goes first: swapping us mirrors the chart and exchanges our colors.
5. I can read every label in full. Nothing is dropped, cut short or drawn over.
6. More agreement never closes the shutters, and the chart never says that we agree, or that we
   share nothing, unless it's so.
