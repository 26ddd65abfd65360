# Fine by me
for what it's worth
standing: Notes from the Garden
