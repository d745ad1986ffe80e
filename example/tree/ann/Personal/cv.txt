A stand-in for cv.txt.
