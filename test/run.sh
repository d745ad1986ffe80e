#!/bin/sh
# Runs the built program, $PROGRAM, on a real disk, for links, pipes, odd names and modes. It starts
# in an empty folder.
set -eu
umask 022

expect_mode() { [ -n "$(find "$2" -prune -perm "$1")" ] || { ls -ld "$2"; exit 1; }; }

mkdir -p tree/ann/coral/empty tree/ann/Personal tree/ann/odd elsewhere packets/bob
mkdir -m 700 sealed
echo data > 'tree/ann/coral/dive, 1.csv'
echo cv > tree/ann/Personal/cv.txt
echo secret > elsewhere/secret
ln -s "$PWD/elsewhere" tree/ann/coral/link
mkfifo tree/ann/odd/pipe
not_utf8=$(printf 'private \377')
touch "tree/ann/odd/$not_utf8"

printf 'person,manager,left\r\nann,bob,2020-01-01\r\nbob,,\r\n' > staff.csv
printf 'project,person,role\ncoral,bob,lead\n' > rosters.csv
cat > listing.csv <<'END'
path,owner,readers,project,kind,edited_by,edited_on
ann,ann,*,,,,
ann/coral,ann,@coral,coral,,,
"ann/coral/dive, 1.csv",ann,@coral,,,,
ann/coral/link,ann,@coral,,,,
ann/Personal/cv.txt,ann,*,,,,
END
records='--listing listing.csv --rosters rosters.csv --staff staff.csv'

"$PROGRAM" plan tree --leaver ann $records --out plan.json > preview
grep -qx '5 files: 2 in 1 packet, 2 to seal, 1 held' preview
grep -qx 'Packet for bob: 2 files' preview
expect_mode 600 plan.json

"$PROGRAM" apply tree plan.json $records --accept bob --to packets --seal sealed > moved
packet=packets/bob/from-ann
grep -qx data "$packet/ann/coral/dive, 1.csv"
test -d $packet/ann/coral/empty
test -L $packet/ann/coral/link
test -f elsewhere/secret
test -f "sealed/personal-ann/ann/odd/$not_utf8"
grep -qx cv sealed/personal-ann/ann/Personal/cv.txt
test -p tree/ann/odd/pipe
test ! -e tree/ann/coral
grep -q '^coral is now kept by bob, at /' tree/ann/FORWARDED-ann.txt
expect_mode 700 $packet
expect_mode 700 sealed/personal-ann
expect_mode 644 tree/ann/FORWARDED-ann.txt

"$PROGRAM" apply tree plan.json $records --accept bob --to packets > moved
grep -qx "already moved ann/coral to $packet/ann/coral" moved

# A folder and a file that lie directly in the top.
mkdir -p share/coral
touch share/coral/a.txt share/private.txt
cat > listing.csv <<'END'
path,owner,readers,project,kind,edited_by,edited_on
.,ann,*,,,,
coral/a.txt,ann,@coral,coral,,,
END
"$PROGRAM" plan share --leaver ann $records --out plan.json > preview
umask 077
"$PROGRAM" apply share plan.json $records --accept bob --to packets --seal sealed > moved
test -f $packet/coral/a.txt
test -f sealed/personal-ann/private.txt
test "$(ls -A share)" = FORWARDED-ann.txt
grep -qxF "coral is now kept by bob, at $(pwd -P)/$packet/coral" share/FORWARDED-ann.txt
expect_mode 644 share/FORWARDED-ann.txt

# Rows that match nothing, among rows that can't be looked up.
mkdir -p other/ann other/lab
ln -s lab other/link
mkfifo other/pipe
cat > listing.csv <<END
path,owner,readers,project,kind,edited_by,edited_on
.,bob,ann,,,,
ann,ann,,,,,
pipe/x,bob,,,,,
link,bob,,,,,
link/x,bob,,,,,
lab/$(printf '%0300d' 0),bob,,,,,
Lab/x,bob,,,,,
Lab,bob,,,,,
END
"$PROGRAM" plan other --leaver ann $records > preview 2> warnings
printf 'handover: restricted, but not in the tree: %s\n' Lab pipe/x | cmp - warnings
