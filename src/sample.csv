What the chores are worth,Rosa,Bruno
Cooking,68,80
Scrubbing the bath,53,38
The dishes,44,40
Laundry,31,34
Bins,9,18
Watering the fern,15,10
The cat,16,16
