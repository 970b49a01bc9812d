#!/bin/sh
# Runs the built program, $PROGRAM, in an empty folder.
set -e

printf 'Chores,Ann,Bob\nDishes,30,25\nCat,4,10\n' > chores.csv
"$PROGRAM" chores.csv > chart
grep -q '30 > 25' chart
