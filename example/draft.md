# Frost

For what it's worth, I covered the beans. "At the end of the day," my neighbor began.
At the end of the day, the frost won.
