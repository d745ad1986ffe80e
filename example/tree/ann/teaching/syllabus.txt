A stand-in for syllabus.txt.
