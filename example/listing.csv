path,owner,readers,project,kind,edited_by,edited_on
ann,ann,*,,,,
ann/Personal,ann,,,,,
ann/Personal/cv.txt,ann,,,,,
ann/reviews/referee.txt,ann,,,,,
ann/teaching/syllabus.txt,ann,*,,,dee,2025-11-20
coral,ann,@coral,coral,,,
coral/dives/north.csv,cy,@coral,,,cy,2025-12-10
coral/dives/south.csv,ann,@coral,,,cy,2025-12-12
coral/ethics/consent.txt,ann,bob,,,bob,2025-08-01
coral/ethics/form.txt,ann,@coral,,,,
coral/paper/draft.txt,ann,cy,,,cy,2025-12-18
coral/payslip.txt,ann,@coral,,personal,,
