# The Disagreement Line

A terminal chart that hangs two people's conflicting numbers on one clothesline, like stained glass,
and shows how much they already agree.

Each item is a sock, a shirt or a sheet. The amount that both neighbors share is violet, and what one
of them asks beyond that is ruby (the left neighbor) or blue (the right). The bar on the courtyard is
made of the same panes as the wash, and the shutters open as more of the quarrel is shared.

## Running it

    stet build
    tmp/main --sample
    printf 'Chores,Ann,Bob\nDishes,30,25\nThe cat,4,10\n' | tmp/main
    tmp/main src/sample.csv --swap --width 100

The input is CSV, from a file or standard input, and tabs, semicolons or bars work as well as commas.
The first line has a title and the two names. Each other line has a label and two figures, which are
plain numbers from 0 up, with at most six decimals. With no input, it draws the sample.

A terminal gets 256 colors. A pipe, `NO_COLOR` or `--plain` gets textures, where ruby `╱` and blue `╲`
cross to make violet `╳`, and `--color` keeps the colors in a pipe. [test/sample.out](test/sample.out)
is the sample in textures. It exits with 1 for a mistake in the input, and with 2 for a wrong option
or a file that can't be read.

## How sure it is

Proved:
- An item's violet is the lower figure, its ruby or blue is the difference, and the totals are the
  exact sums of those.
- Each color is measured to the nearest pane, and a garment is given exactly those panes. The bar is
  given exactly as many of each color as the garments that it sums.
- An item's place is on the side of the higher figure, or in the middle for a tie, and no two places
  on a line overlap.
- The swapped quarrel's picture is the reflection of the original's, whenever both can be drawn.
- The shutters' setting never drops as the shared part grows. It's shut only if nothing is shared, and
  wide open only if everything is. The percentage is rounded down.

Only tested: reading the input, and drawing and printing all of the above. That includes that one
scale is used throughout, that no pane or label is lost or drawn over, and that the reflection looks
like a mirror image with ruby and blue exchanged. Drawing outside the picture is checked at run time.
