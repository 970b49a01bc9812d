# The Disagreement Line

A terminal chart that hangs two people's conflicting numbers on one clothesline, like stained glass,
and shows how much they already agree.

Each item is a sock, a shirt or a sheet. The amount that both neighbors share is violet, and what one
of them asks beyond that is ruby (the left neighbor) or blue (the right). The bar on the courtyard is
made of the same panes as the wash, and the shutters open as more of the quarrel is shared.

## Running it

    stet build
    tmp/main --sample
    printf 'Chores,Ann,Bob\nDishes,30,25\nThe cat,4,10\n' | tmp/main
    tmp/main src/sample.csv --swap --width 100

The input is CSV, from a file or standard input, and tabs, semicolons or bars work as well as commas.
The first line has a title and the two names. Each other line has a label and two figures, which are
plain numbers from 0 up, with at most six decimals. With no input, it draws the sample.

A terminal gets 256 colors. A pipe, `NO_COLOR` or `--plain` gets textures, where ruby `╱` and blue `╲`
cross to make violet `╳`, and `--color` keeps the colors in a pipe. [test/charts/sample.out](test/charts/sample.out)
is the sample in textures. It exits with 1 for a mistake in the input, and with 2 for a wrong option,
one that doesn't suit the input, or a file that can't be read. If the chart can't be written, as on a
full disk, it exits with 101.

## Slips in the input

Some slips would give a false verdict, so they're refused as mistakes in the input, with no chart. These
rules can't catch every slip.

- **A quote that runs on.** Two ditto marks (`"`), or a stray quote and an inch mark further down, make
  one cell of all that's between them. So a quoted cell is refused if it has both a line break and two or
  more of the file's separators. With fewer it's an ordinary cell, so `"Pots,` and then `pans",30,25` are
  one item, and a ditto line that lacks a figure can still be swallowed.
- **A forgotten heading.** The first item would be taken for the names. So the first line is refused if
  both names are numbers, or if neither has a letter, of any script, and at least one has a digit from 0
  to 9, as in `Dishes,$30,?`. `4A,4B`, `2026,Bob` and `🐈,🐕` are names. But `Dishes,30h,25h` still passes
  as a heading, and that item is lost.
- **A total row.** It would count the items twice, and invent agreement. So an item is refused if its whole
  label is "Total", "Totals", "Subtotal" or "Grand total", in any mix of capitals, unless it's the only
  item. Its figures, its place and `--basket` make no difference. "Total repaint" is an ordinary label, and
  a total under another label, such as "Sum" or "Total:", still hangs.
- **A point between thousands** isn't caught. A point is always a decimal point, so `420.000` is 420.

## Seeing the small things

One large item can flatten the rest. When a hanging item has a color that's above zero but gets no
pane, a warning under the note on the scale counts such items, as in [test/charts/warning_with_advice.out](test/charts/warning_with_advice.out).
It advises the largest round `--pane` that would show every color, if one is allowed. These two options
work together, and with the others.

- `--pane AMOUNT` sets what one pane is worth. The amount is written like a figure, is above 0, and
  needn't be round. If a hanging figure is over 2000 times that, it's refused, with the smallest round
  amount that fits. A garment of over 101 panes is a sheet, which grows downward once it fills the room
  between the houses.
- `--basket LABEL` takes every item with exactly that label off the line, and lists it with its figures
  above the verdict, as in [test/charts/basket_leaves_a_finer_scale.out](test/charts/basket_leaves_a_finer_scale.out). It can be repeated. The
  scale, the bar and its totals then go by the hanging items. The shutters and the verdict still go by
  the whole quarrel, and a second verdict leaves the basket out. A label that matches nothing is
  refused, and so is leaving nothing hanging.

## Saying what the figures are in

`--unit TEXT` writes the chart's amounts with their unit: both figures of every item, on the line or in
the basket, the three totals, and what a pane is worth. It works with all the other options.

- `$`, `£`, `€` or `¥` goes directly before the number, and a number with one decimal gets a second:
  `£12.50`, but `£12` and `£0.125`. See [test/charts/unit_before_the_number.out](test/charts/unit_before_the_number.out).
- Any other text follows the number after a space, and is never made singular or plural: `12.5 h`. See
  [test/charts/unit_after_the_number.out](test/charts/unit_after_the_number.out).
- Either way, commas group the digits before the point in threes: `£420,000`.
- If the unit ends with a period, that period ends the sentence: "One pane is worth 5 hrs."

Spaces in the text are tidied as in a label, and it's refused unless it's then 1 to 20 columns wide. The
input, `--pane`, the warning's advice and error messages all keep to plain numbers. If a long unit
leaves the amounts too little room, the chart widens by just enough to fit them. A tie's figures may take
the whole rope before it does, as in [test/charts/tie_takes_the_whole_rope.out](test/charts/tie_takes_the_whole_rope.out).

## How sure it is

The proofs hold for any chart that gets drawn, whatever the pane, the basket and the unit. They start
once the input and the options have been read, and go no further than the grid of cells that's printed.
For every rule below, these are only tested:

- Reading the input and the options, wrapping labels in full, and printing the grid.
- That everything that's accepted can be drawn.
- That the shutters, totals, basket, verdict, note on the scale and warning show up as they should.
  What's proved is that the code which draws each is given the right values.
- How a number with no unit is written, which includes the warning's advice.

| Rule | Proved | Only tested |
|-|-|-|
| Scale | A pane is worth what `--pane` asked for, or else the smallest round amount that fits every hanging figure in 100 panes. The note on the scale has that amount, and adds a period unless the unit ends with one. | Whether the note says that it rounded. |
| Area | Violet is the lower figure, and ruby or blue is the difference. Each is measured to the nearest pane, and the wash on the grid has just that many panes of each color in all. | That each garment on the grid has its own item's panes, with that item's label and figures under it. Its shape. |
| Bar | It adds as many panes of each color to the grid as the wash has. Each total is the exact sum of that color's hanging amounts, so it can differ from the bar's rounded panes. | The bar's shape, and that each total is over the right name. |
| Place | The lines hold as many items as there are to hang. Each is given a place on the side of its higher figure, or in the middle for a tie. Along a line, a wider gap gets a place farther from the middle. No two places overlap. | That an item is on the first line with room, is drawn at its place, and fits in it. |
| Width | The wash asks for the shortest rope that holds each item's figures, with a tie in the middle and anything else 3 columns to one side. | How wide the figures are. The room for the totals and the basket. That the chart is as wide as you asked, or else just as wide as these need. |
| Swap | The swapped quarrel's grid is the original's with each row reversed, and ruby and blue exchanged. | That lopsided characters, such as `<` and `╭`, are turned around. |
| Shutters | They go by the whole quarrel's exact totals, and a larger share of violet never closes them. They're shut only if nothing is shared, and wide open only if everything is. In between, they open a step for each seventh that's shared. | How each step is drawn. |
| Verdict | It's worked out from the whole quarrel's exact totals. It says that they agree on all of it, or on none of it, only if that's so. A percentage is rounded down. | Its words for less than 1%, and for all zeros. The second verdict, which leaves out the basket. |
| Basket | Each item goes either to the wash or to the basket's list, exactly once, by its label. | How the list is written, and its order. |
| Warning | There's one just when a hanging item has a color that's above zero and gets no pane, and it counts those items. It advises the largest round amount that `--pane` allows and that loses no color, if there is one. | Its words, and that the count and the advice appear in them. |
| Unit | Take the unit and the commas off a written amount, and it's exactly the same number. The grid has as many panes of each color as with no unit, and the shutters and the first verdict go by the figures alone. A unit is accepted just when it's 1 to 20 columns wide. | That the unit is the text that you gave, with its spaces tidied, and that each amount on the chart has it. Which side the unit is on, its color, where the commas go and how many decimals there are. That the command stops at a bad unit. |
| Refusals | The check of the options passes just when every basket label matches an item, something hangs, and no hanging figure is over 2000 times the pane. | That the command stops if it fails. Which label or amount the message names. |
| Color | Every shade of ruby, violet or blue has a palette code of that color, and no scenery does. A pane is set in a shade of its own glass. | That each cell gets its own color's code on the terminal. |

Two test files run the real command and read back what it printed: [src/rules.tests](src/rules.tests)
compares the chart with a slow model of the rules, and [src/colors.tests](src/colors.tests) follows its
escape codes.

Checked at run time, on every chart: nothing is drawn outside the grid, or over a pane or a label. The
program would stop with a panic first. The proof of the pane counts relies on that check.
