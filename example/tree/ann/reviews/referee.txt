A stand-in for referee.txt.
