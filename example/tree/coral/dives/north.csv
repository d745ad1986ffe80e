A stand-in for north.csv.
