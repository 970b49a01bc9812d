# The Disagreement Line

A terminal chart that hangs two people's conflicting numbers on one clothesline, like stained glass,
and shows how much they already agree.
