# Reviews

Bugs 1, 2, 4, 5 and 7 have been fixed, and a misspelled personal mark above the leaver's folder now
gets its warning. The owner has decided that all else below stays as it is.

## 2027-01-07, of 3c369f9

**Tried, with nothing wrong:** odd names (control characters, 255 bytes, not UTF-8), pipes and hard
links in the tree, 1,100 levels of folders, records with a byte-order mark or from a pipe, bad dates,
clutter before and after the plan, 3,000 successors, and 30 kills of `apply`, each followed by two
runs at once. 1,500 drawn trees with clutter were each planned and applied up to three times, with
new decisions each time. No file was lost, leaked or miscounted there, but 116 trees met bug 2.

In the inputs below, Ann has left, Cy is staying and is on coral's roster, and the listing has
`coral,ann,@coral,coral,,,`.

### Bugs

**1. On a disk that ignores case, a folder that's marked personal is handed over with no warning.**
- Input: the file `coral/Medical/scan.pdf`, and these rows, of which the first has the wrong case:

      coral/medical,ann,*,,personal,,
      coral/Medical/scan.pdf,ann,*,,,,

- Right: at least `marked personal, but not in the tree: coral/medical`, as on a disk that minds
  case. The mark protects nothing, and that warning is the only sign of it. A restricted row or a
  `hold` with the wrong case is caught on both kinds of disk.
- Seen: `plan` put `Medical/` in Cy's packet with nothing on standard error, and `apply` moved it
  there and exited with 0. No such disk was at hand, so this was the real `main` on the tests'
  simulated one, with `disk.ignores_case = true` and `coral` inside `ann`.

**2. Once a hold inside a personal folder is lifted, what it covered can't be sealed.**
- Input: `coral/Personal/cv.txt`, `coral/Personal/case.txt` and a listed work file, `coral/a`. Run
  `plan` and `apply --seal sealed` with `hold,coral/Personal/case.txt,,`, which seals `cv.txt`. Then
  run both again without the hold.
- Right: `case.txt` is sealed as `sealed/personal-ann/coral/Personal/case.txt`, which is free. Holds
  are lifted in the normal course of things, and nothing but this program has touched either folder.
  Rule 7 excuses a name that's taken, but here the program took it itself.
- Seen: the new plan seals `coral/Personal/` whole, and `apply` exits with 1:

      handover: can't move coral/Personal: sealed/personal-ann/coral/Personal already exists
      handover: nothing was moved; make a new plan, or leave those out with --except

  Every new plan ends the same way, and `--except` leaves the personal file in the shared tree. The
  name that IT is told to clear is the folder that has the only copy of `cv.txt`.

**3. `plan` takes over a minute, and not a second, if the leaver is their own manager.**
- Input: a staff list of 30,000, with `ann,ann,2025-12-31`, as a head may be listed. Ann's folder has
  no project, and has 10,000 subfolders of 10 files. Each subfolder was lately edited by 5 of 500
  colleagues.
- Right: about 1.4 s, which is what it takes when her manager is blank. The preview is the same.
- Seen: 78 s. It's as bad if she reports to a head who is their own manager and has a leaving date:
  30 s and not 0.3 s, for 30,000 files in 3,000 subfolders.

### For the owner to decide

These follow README.md or NOTES.md, but could hurt someone. Each was seen.

- **A colleague's personal files can be sealed as the leaver's, with no warning.**
  `coral/bob-personal/tax.pdf`, whose row says that it's Bob's, is sealed as Ann's if its folder has
  no row, and README.md asks for none unless the folder keeps someone out. So is Bob's file in
  `bob/Private/shared`, if Ann owns `shared`. Should a file whose row names a colleague be held?
- **One late `.DS_Store` can still make `apply` refuse everything.** If `coral/hr` has only
  `private.txt`, it's planned for sealing whole, and browsing it then stops the run. A new plan gets
  past it. The ticket says that `apply` moves a folder with the clutter that it finds there. This is
  the open question in NOTES.md.
- **A misspelled personal mark or restricted row only gets a warning, and only from `plan`.** The
  folder that it meant is handed over. Should it stop both commands, as a misspelled `hold` does?
- **`apply` goes by the decisions that it's given, and says nothing of the rest.** Without
  `--decisions`, it moves what has been held since the plan. With `decline,Coral,,cy`, it gives Cy
  `coral`.
- **A staff list that's cut off just before its last leaving date** makes that person a successor.
- **A parcel that was deleted is "already moved"** if an empty folder has its new path.
- **Sealed material can be moved again,** if the `--seal` folder is in the tree, a later listing
  shows it, and `apply` is given another `--seal`.
- **Some personal material isn't sealed.** `personalstuff/` is handed over with no warning, and the
  leaver's `private.txt` in a colleague's folder stays, with only a count to show for it.

## 2027-01-07, a second review, of 5662fc8

The code is the same as above, so the three bugs there still stand. These are numbered on from them.

**Tried, with nothing wrong:** records in UTF-16, with bare CRs or with an unquoted quote (all
refused), commas and spaces in `--except`, account names such as `UNI\ann`, two leavers with one's
folder inside the other's, files that come and go during `plan`, a pipe as `--out`, a full standard
output, and the owner and attributes of a colleague's file that has the note's name. One folder of
300,000 loose files took 2 s to plan and 11 s to apply, and 1,000 keepers for 100,000 files took 12 s.
Permission errors were tried as root without its overrides. A folder that can't be read stops
`plan`, and isn't taken for empty. One that can't be moved stops `apply` with 3, and nothing is lost.

In the inputs below, Ann has left and Mia is her manager. Everyone else is staying and is a member of
coral, and the listing has `coral,ann,@coral,coral,,,`, unless it says otherwise.

### Bugs

**4. If `--decisions` is given twice, the first file is dropped without a word, and what it holds
moves.**
- Input: `coral/a` and `coral/ethics/b`, which Cy may read. `holds.csv` has `hold,coral/ethics,,` and
  `declines.csv` has `decline,coral,,bob`. Run `plan` and `apply` with
  `--decisions holds.csv --decisions declines.csv`.
- Right: `coral/ethics` stays (rule 10), either because both files count or because the command stops
  with 2. `--help` doesn't say that this option can be repeated, but `--accept` and `--except` can be,
  so it's an easy slip. Even a misspelled hold stops both commands.
- Seen: `plan` holds nothing, and `apply` prints `moved coral to packets/cy/from-ann/coral`. Both
  exit with 0, with nothing on standard error. With the files in the other order, `plan` holds it.

**5. `plan` takes four minutes and 9 GB if one folder's readers are a long list of names.**
- Input: the project's folder has a row that names 2,000 readers, `p0;p1;…`, as when an export spells
  a group out. It has 100,000 files in 5,000 subfolders. Each file is owned by one of those people,
  drawn at random, and its readers are the lead, `p0`, and one more who is drawn.
- Right: about 1.3 s and 150 MB, which is what it takes if that one cell is `@dept`, a roster of the
  same people. The preview is the same, and `apply` takes a second either way.
- Seen: 242 s and 9.4 GB. For 20,000 files, it's 55 s and 1.9 GB, and not 0.2 s. With 500 names, and
  two drawn readers for each of 20,000 files, it's still 14 s.

**6. A file is held for `--max-keepers` although the plan has fewer keepers than that.**
- Input: the default limit of 3, and these files of Ann's in `coral`, with their readers:

      f1/1  bob;cy      f2/3  bob;dee      g/7  eve
      f1/2  bob;cy      f2/4  bob;dee
      f1/5  cy          f2/6  dee

- Right: Cy gets `f1/`, Dee `f2/` and Eve `g/`, which is three keepers. README.md says that others are
  added for what's left, up to the limit, and that no more is held than has to be. `--max-keepers 4`
  gives just those three packets.
- Seen: `6 in 2 packets`, and `g/` is held "as one more keeper would scatter the work". Both packets
  say "may already read parts that bob may not", though Bob gets nothing. It's rare: none of 1,000
  small drawn projects held a file this way, and one named a keeper who got nothing.

**7. The `Why` lines of a split project say things that aren't so.** A successor is sent these.
- Input: only Bob may read `coral/a/1` and `a/2`, both he and Cy may read `b/1` and `b/2`, and only Cy
  may read `b/3`. Cy edited all three files in `b/` four days ago.
- Right: Cy gets `b/`, and has "edited 3 files here in the last 90 days". That's the count both for
  the project and for that packet.
- Seen: Cy gets `b/`, and has "edited 1 file here". In a like case where Cy owned and edited `b/1` and
  `b/2`, and not `b/3`, the packet mentions no edits and no files owned.
- Also: if coral's readers are `*`, and Cy may read one of its three files and Mia all three, Cy's
  packet says "(1 of 3 files)" and "may already read the most of it".

### For the owner to decide

These follow README.md or NOTES.md, or neither speaks of them, but could hurt someone. Each was seen.

- **A hold or a personal mark on a link covers only the link.** If `coral/current` leads to
  `coral/2025`, then with `hold,coral/current/,,` the link stays and the folder is handed over. A
  link that's marked personal is sealed, and its folder handed over. The preview shows this, but
  nothing warns of it. Should a hold on a link to a folder be a bad row, as one below a link is?
- **A misspelled personal mark above the leaver's folder gets no warning at all,** if its readers are
  `*`. With `home,bob,*,,personal,,` and Ann's `Home/ann`, her folder goes to Mia.
- **The tree's own name is never personal.** `plan Personal`, where Ann owns `.`, hands over `cv.txt`
  if its row lets anyone read it.
- **The warning that a successor has no folder in `--to` comes only once.** `apply` then makes that
  folder private to whoever ran it. The next leaver's packet lands there with no warning, and the
  successor can't open either.
- **A folder that comes back after its handover can't be handed over to the same person.** If a sync
  client or a job makes `coral/a/y` after `coral/` went to Cy, the new plan moves `coral/` whole, and
  `apply` refuses, as Cy's packet has that name. It's the same dead end as bug 2.
- **A later run can change the owner of a folder that has already moved.** If one more file goes into
  `from-ann/coral/a`, which moved whole before, that folder becomes the successor's. README.md says
  that moved files keep their owners.
- **Anyone who can read the tree's top can keep `apply` from running,** by holding a shared `flock` on
  it. After 10 s it says only `tree: it's busy`.
- **Many `give` rows for one project are slow.** 500 of them, one for each student so that each gets
  their own files, took 43 s for 100,000 files.
