A stand-in for south.csv.
