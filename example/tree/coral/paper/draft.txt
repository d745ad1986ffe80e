A stand-in for draft.txt.
