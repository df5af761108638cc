# readout

A command that judges a product experiment from a CSV file with one row for each user.
