# odds

A Stet package that gives the exact chance of every outcome of a program with random choices.
