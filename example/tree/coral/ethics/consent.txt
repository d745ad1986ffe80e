A stand-in for consent.txt.
