#!/bin/sh
# Runs the built program, $PROGRAM, on a real disk. It starts in an empty folder.
set -eu

mkdir -p tree/ann/coral tree/ann/Personal
echo data > tree/ann/coral/dive.csv
echo cv > tree/ann/Personal/cv.txt
printf 'person,manager,left\nann,bob,2020-01-01\nbob,,\n' > staff.csv
printf 'project,person,role\ncoral,bob,lead\n' > rosters.csv
cat > listing.csv <<'END'
path,owner,readers,project,kind,edited_by,edited_on
ann,ann,*,,,,
ann/coral,ann,@coral,coral,,,
ann/coral/dive.csv,ann,@coral,,,,
ann/Personal/cv.txt,ann,*,,,,
END
records='--listing listing.csv --rosters rosters.csv --staff staff.csv'

"$PROGRAM" plan tree --leaver ann $records > preview
grep -qx '2 files: 1 in 1 packet, 1 to seal, 0 held' preview
grep -qx 'Packet for bob: 1 file' preview
