# Blocked Calls on Shared Lines

`blocking` turns call records into exact blocking odds for call types of different widths that share
one link, and finds the smallest link that meets every type's target.
