# The Disagreement Line

This program takes two people's figures for the same things, such as what each thinks the chores are
worth, and shows how much they already agree. It draws the figures in a terminal, as stained-glass
laundry on a clothesline between two neighbors' windows.

## An example

```sh
stet build
printf 'Chores,Ann,Bob\nDishes,30,25\nThe cat,4,10\n' | tmp/main --plain --width 60
```

```text
                          Chores
    Ann                                             Bob
▄▄▄▄▄▄▄▄▄▄▄▄            ·  ▄███▄  ·            ▄▄▄▄▄▄▄▄▄▄▄▄
│▄▄▄▄▄▄▄▄▄▄│             · ▀███▀ ·             │▄▄▄▄▄▄▄▄▄▄│
│≡≡      ≡≡│ ╭───────────────◆───────────────╮ │≡≡      ≡≡│
│≡≡ ╭──╮ ≡≡│━◉                               ◉━│≡≡ ╭──╮ ≡≡│
│≡≡ (••) ≡≡│ ╰───╥─────────╥──────╥──╥───────╯ │≡≡ (••) ≡≡│
│≡≡╭╰──╯╮≡≡│     ╱╳╳╳   ╳╳╳╳      ╲╲╲╲         │≡≡╭╰──╯╮≡≡│
│▀▀▀▀▀▀▀▀▀▀│   ╱╱╱╱╳╳╳╳╳╳╳╳╳╳╳    ╲╲╲╲         │▀▀▀▀▀▀▀▀▀▀│
│ ─┴─      │   ╱  ╱╳╳╳╳╳╳╳╳       ╳╳╲╲╲╲       │ ─┴─      │
│          │      ╱╳╳╳╳╳╳╳╳        ╳╳╳╳╳╳      │          │
│      ─┬─ │      ╱╳╳╳╳╳╳╳╳       The cat      │      ─┬─ │
│          │      ╱╳╳╳╳╳╳╳╳       4 < 10       │          │
│   ─┴─    │       Dishes                      │   ─┴─    │
│          │       30 > 25                     │          │
│ ─┴─      │                                   │ ─┴─      │
                ┊ ┊ ┊ ┊ ┊  ┊ ┊┊ ┊ ┊ ┊  ┊ ┊
             ┊  ┊ ┊  ┊ ┊  ┊  ┊┊  ┊ ┊  ┊  ┊ ┊
         ╱╱╱╱╱╳╳╳╳╳╳╳╳╳╳╳╳╳╳╳╳╳╳╳╳╳╳╳╳╳╳╳╳╳╲╲╲╲╲╲
         ╱╱╱╱╱╳╳╳╳╳╳╳╳╳╳╳╳╳╳╳╳╳╳╳╳╳╳╳╳╳╳╳╳╳╲╲╲╲╲╲

         5                  29                   6
   ╱ only Ann ╱         ╳ shared ╳         ╲ only Bob ╲

             They already agree on 72% of it.
                  One pane is worth 0.5.
```

- **Each item is a garment,** made of panes of one character each. Every pane is worth the same, here 0.5.
- **The colors show who said what.** Ann says 30 for the dishes and Bob says 25. The 25 that they share
  is violet (`╳`), and Ann's other 5 are ruby (`╱`). Bob says 6 more for the cat, and those are blue (`╲`).
- **An item hangs nearer whoever gave the higher figure,** or in the middle if the figures are the same.
- **The bar on the courtyard has all the panes of the wash again.** The exact total of each color is
  under it.
- **The percentage is the violet's share of the whole.** It's the sum of the lower figures over the sum
  of the higher ones, rounded down. Here that's 25 + 4 out of 30 + 10, which gives 72%. The shutters
  open wider as that share grows.

## Running it

The input is CSV, and tabs, semicolons or bars work as well as commas. The first line has a title and
the two names. Each other line has a label and two figures, which are plain numbers from 0 up, with at
most six decimals.

Name a file, as in `tmp/main src/sample.csv`, or send the input through a pipe. With `--sample`, or with
no input, the program draws [a sample quarrel](test/charts/sample.out).

- `--swap` has the neighbors change houses, which mirrors the chart and exchanges their colors.
- `--width N` sets how many columns to fill, from 60 to 1000. Without it, the chart fills the terminal
  from 60 up to 120 columns, or 80 in a pipe. An even width loses one column, so that there's a middle.
  If very long amounts need more room, the chart widens by just enough to fit them.
- `--plain` draws textures in place of colors, as in the example, and so does a pipe or `NO_COLOR`.
  Otherwise a terminal gets 256 colors, and `--color` keeps them in a pipe.
- `--pane`, `--basket` and `--unit` are explained in the next two sections.

The program exits with 1 for a mistake in the input. It exits with 2 for a wrong option, an option that
doesn't suit the input, or a file that can't be read. If the chart can't be written, as on a full disk,
it exits with 101.

## Seeing the small things

Unless you say otherwise, a pane is worth the smallest round amount that fits the largest hanging figure
in 100 panes. A round amount is 1, 2, 2.5 or 5 times a power of ten.

So one large item can flatten the rest. When a hanging item has a color that's above zero but gets no
pane, a warning at the foot of the chart counts such items, as in
[this estate](test/charts/warning_with_advice.out). It advises the largest round `--pane` that would show
every color, if one is allowed. These two options work together, and with the others.

- `--pane AMOUNT` sets what one pane is worth. The amount is written like a figure, is above 0, and
  needn't be round. If a hanging figure is over 2000 times that, it's refused, with the smallest round
  amount that fits. A garment of over 101 panes is a sheet, which grows downward once it fills the room
  between the houses.
- `--basket LABEL` takes every item with exactly that label off the line, and lists it with its figures
  above the verdict, as in [the estate without its house](test/charts/basket_leaves_a_finer_scale.out).
  It can be repeated. The scale, the bar and its totals then go by the hanging items. The shutters and
  the verdict still go by the whole quarrel, and a second verdict leaves the basket out. A label that
  matches nothing is refused, and so is leaving nothing hanging.

## Saying what the figures are in

`--unit TEXT` writes the chart's amounts with their unit: both figures of every item, on the line or in
the basket, the three totals, and what a pane is worth. It works with all the other options.

- `$`, `£`, `€` or `¥` goes directly before the number, and a number with one decimal gets a second:
  `£12.50`, but `£12` and `£0.125`. Here is [a chart in pounds](test/charts/unit_before_the_number.out).
- Any other text follows the number after a space, and is never made singular or plural: `12.5 h`. Here
  is [a chart in hours](test/charts/unit_after_the_number.out).
- Either way, commas group the digits before the point in threes: `£420,000`.
- If the unit ends with a period, that period ends the sentence: "One pane is worth 5 hrs."

Spaces in the text are tidied as in a label, and it's refused unless it's then 1 to 20 columns wide. The
input, `--pane`, the warning's advice and error messages all keep to plain numbers. If a long unit
leaves the amounts too little room, the chart widens by just enough to fit them. A tie's figures may take
the whole rope before it does, as in [this chart](test/charts/tie_takes_the_whole_rope.out).

## Slips in the input

Some slips would give a false verdict, so they're refused as mistakes in the input, with no chart. These
rules can't catch every slip.

- **A quote that runs on.** Two ditto marks (`"`), or a stray quote and an inch mark further down, make
  one cell of all that's between them. So a quoted cell is refused if it has both a line break and two or
  more of the file's separators. With fewer it's an ordinary cell, so `"Pots,` and then `pans",30,25` are
  one item, and a ditto line that lacks a figure can still be swallowed.
- **A forgotten heading.** The first item would be taken for the names. So the first line is refused if
  both names are numbers, or if neither has a letter, of any script, and at least one has a digit from 0
  to 9, as in `Dishes,$30,?`. `4A,4B`, `2026,Bob` and `🐈,🐕` are names. But `Dishes,30h,25h` still passes
  as a heading, and that item is lost.
- **A total row.** It would count the items twice, and invent agreement. So an item is refused if its whole
  label is "Total", "Totals", "Subtotal" or "Grand total", in any mix of capitals, unless it's the only
  item. Its figures, its place and `--basket` make no difference. "Total repaint" is an ordinary label, and
  a total under another label, such as "Sum" or "Total:", still hangs.
- **A point between thousands** isn't caught. A point is always a decimal point, so `420.000` is 420.

## What is proved, and what is only tested

The proofs hold for any chart that gets drawn, whatever the pane, the basket and the unit. They start
once the input and the options have been read, and go no further than the grid of cells that's printed.
So these things are only tested, for every rule below:

- The input and the options are read correctly, labels are wrapped in full, and the grid is printed as
  it was drawn.
- Everything that's accepted can be drawn.
- The shutters, totals, basket, verdict, note on the scale and warning show up as they should. What's
  proved is that the code which draws each is given the right values.
- A number with no unit is written correctly, which includes the warning's advice.

### The panes

**Scale**
- *Proved:* A pane is worth what `--pane` asked for, or else the smallest round amount that fits every
  hanging figure in 100 panes. The note on the scale has that amount, and adds a period unless the unit
  ends with one.
- *Only tested:* The note says so if the panes were rounded.

**Area**
- *Proved:* Violet is the lower figure, and ruby or blue is the difference. Each is measured to the
  nearest pane, and the wash on the grid has just that many panes of each color in all.
- *Only tested:* Each garment on the grid has the right shape and its own item's panes, with that item's
  label and figures under it.

**Bar**
- *Proved:* The bar adds as many panes of each color to the grid as the wash has. Each total is the exact
  sum of that color's hanging amounts, so it can differ from the bar's rounded panes.
- *Only tested:* The bar has the right shape, and each total is over the right name.

**Color**
- *Proved:* Every shade of ruby, violet or blue has a palette code of that color, and no scenery does. A
  pane is set in a shade of its own glass.
- *Only tested:* Each cell gets its own color's code on the terminal.

### Where things hang

**Place**
- *Proved:* The lines hold as many items as there are to hang. Each is given a place on the side of its
  higher figure, or in the middle for a tie. Along a line, a wider gap between the figures gets a place
  farther from the middle. No two places overlap.
- *Only tested:* An item is on the first line with room, is drawn at its place, and fits in it.

**Width**
- *Proved:* The wash asks for the shortest rope that holds each item's figures, with a tie in the middle
  and anything else 3 columns to one side.
- *Only tested:* The figures' width is measured correctly, and so is the room for the totals and the
  basket. The chart is as wide as you asked, or else just as wide as these need.

**Swap**
- *Proved:* The swapped quarrel's grid is the original's with each row reversed, and with ruby and blue
  exchanged.
- *Only tested:* Lopsided characters, such as `<` and `╭`, are turned around.

### How much they agree

**Shutters**
- *Proved:* The shutters go by the whole quarrel's exact totals, and a larger share of violet never
  closes them. They're shut only if nothing is shared, and wide open only if everything is. In between,
  they open a step for each seventh that's shared.
- *Only tested:* Each step is drawn as it should be.

**Verdict**
- *Proved:* The verdict is worked out from the whole quarrel's exact totals. It says that they agree on
  all of it, or on none of it, only if that's so. A percentage is rounded down.
- *Only tested:* It has the right words for less than 1%, and for all zeros. The second verdict, which
  leaves out the basket, is right.

### The options

**Basket**
- *Proved:* Each item goes either to the wash or to the basket's list, exactly once, by its label.
- *Only tested:* The list is written correctly, and in order.

**Warning**
- *Proved:* There's a warning just when a hanging item has a color that's above zero and gets no pane,
  and it counts those items. It advises the largest round amount that `--pane` allows and that loses no
  color, if there is one.
- *Only tested:* It has the right words, and the count and the advice appear in them.

**Unit**
- *Proved:* If you take the unit and the commas off a written amount, it's exactly the same number. The
  grid has as many panes of each color as with no unit, and the shutters and the first verdict go by the
  figures alone. A unit is accepted just when it's 1 to 20 columns wide.
- *Only tested:* The unit is the text that you gave, with its spaces tidied, and each amount on the chart
  has it. Its side, its color, the commas and the number of decimals are right. The command stops at a
  bad unit.

**Options that don't suit the input**
- *Proved:* The check of the options passes just when every basket label matches an item, something
  hangs, and no hanging figure is over 2000 times the pane.
- *Only tested:* The command stops if the check fails, and its message names the right label or amount.

### The other checks

Two test files run the real command and read back what it printed. [src/rules.tests](src/rules.tests)
compares the chart with a slow model of the rules, and [src/colors.tests](src/colors.tests) follows its
escape codes.

As it draws each chart, the program checks that nothing goes outside the grid, or over a pane or a label.
It would stop with a panic first. The proof of the pane counts relies on that check.
