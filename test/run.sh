#!/bin/sh
# Runs the built program, $PROGRAM, in an empty folder, on small input and on very large input.
set -e

printf 'Chores,Ann,Bob\nDishes,30,25\nCat,4,10\n' > chores.csv
"$PROGRAM" chores.csv > chart
grep -q '30 > 25' chart
grep -q 'They already agree on 72% of it' chart

# Every one of 10,000 items keeps its label.
awk 'BEGIN { print "Many,Ann,Bob"; for (i = 0; i < 10000; i++) print "no" i "," i % 97 "," i % 89 }' > many.csv
timeout 30 "$PROGRAM" many.csv > chart
test "$(grep -o 'no[0-9][0-9]*' chart | sort -u | wc -l)" -eq 10000

# A huge label takes no time to wrap, even if most of it is zero-width spaces.
awk 'BEGIN {
  printf "Long,Ann,Bob\n"
  for (i = 0; i < 200000; i++) printf "\342\200\213"
  for (i = 0; i < 50000; i++) printf "Q"
  print ",1,2"
}' > long.csv
timeout 30 "$PROGRAM" long.csv > chart
test "$(tr -cd Q < chart | wc -c)" -eq 50000

# With 5,000 of the 10,000 items in the basket, each label is still there just once.
timeout 30 "$PROGRAM" many.csv $(seq -f '--basket=no%g' 0 2 9998) > chart
test "$(grep -o 'no[0-9][0-9]*' chart | sort | uniq -u | wc -l)" -eq 10000
test "$(sed '1,/In the basket/d' chart | grep -c 'no[0-9]')" -eq 5000

# 500 of the largest sheets have all their panes, on the line and in the bar. The key has two more.
awk 'BEGIN { print "Sheets,Ann,Bob"; for (i = 0; i < 500; i++) print "no" i ",2000,1000" }' > sheets.csv
timeout 30 "$PROGRAM" sheets.csv --pane 1 > chart
test "$(grep -oF '╳' chart | wc -l)" -eq 1000002

# With the widest unit, it's on both figures of all 10,000 items, the three totals and the pane.
timeout 30 "$PROGRAM" many.csv --unit 'hours every weekend.' --basket no7 > chart
test "$(grep -oF ' hours every weekend.' chart | wc -l)" -eq 20004
