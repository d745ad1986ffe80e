A stand-in for form.txt.
