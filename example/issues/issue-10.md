# Slugs

The slugs went on and on and on. For what it's worth, beer traps work.
At the end of the day it's them or the lettuce, for what it's worth.

> Water them in the morning.

<!-- footer -->
Thanks for reading, and tell a friend.
