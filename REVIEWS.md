# Reviews

## 2027-01-07, of 3c369f9

**Tried, with nothing wrong:** odd names (control characters, 255 bytes, not UTF-8), pipes and hard
links in the tree, 1,100 levels of folders, records with a byte-order mark or from a pipe, bad dates,
clutter before and after the plan, 3,000 successors, and 30 kills of `apply`, each followed by two
runs at once. 1,500 drawn trees with clutter were each planned and applied up to three times, with
new decisions each time. No file was lost, leaked or miscounted there, but 116 trees met bug 2.

In the inputs below, Ann has left, Cy is staying and is on coral's roster, and the listing has
`coral,ann,@coral,coral,,,`.

### Bugs

**1. On a disk that ignores case, a folder that's marked personal is handed over with no warning.**
- Input: the file `coral/Medical/scan.pdf`, and these rows, of which the first has the wrong case:

      coral/medical,ann,*,,personal,,
      coral/Medical/scan.pdf,ann,*,,,,

- Right: at least `marked personal, but not in the tree: coral/medical`, as on a disk that minds
  case. The mark protects nothing, and that warning is the only sign of it. A restricted row or a
  `hold` with the wrong case is caught on both kinds of disk.
- Seen: `plan` put `Medical/` in Cy's packet with nothing on standard error, and `apply` moved it
  there and exited with 0. No such disk was at hand, so this was the real `main` on the tests'
  simulated one, with `disk.ignores_case = true` and `coral` inside `ann`.

**2. Once a hold inside a personal folder is lifted, what it covered can't be sealed.**
- Input: `coral/Personal/cv.txt`, `coral/Personal/case.txt` and a listed work file, `coral/a`. Run
  `plan` and `apply --seal sealed` with `hold,coral/Personal/case.txt,,`, which seals `cv.txt`. Then
  run both again without the hold.
- Right: `case.txt` is sealed as `sealed/personal-ann/coral/Personal/case.txt`, which is free. Holds
  are lifted in the normal course of things, and nothing but this program has touched either folder.
  Rule 7 excuses a name that's taken, but here the program took it itself.
- Seen: the new plan seals `coral/Personal/` whole, and `apply` exits with 1:

      handover: can't move coral/Personal: sealed/personal-ann/coral/Personal already exists
      handover: nothing was moved; make a new plan, or leave those out with --except

  Every new plan ends the same way, and `--except` leaves the personal file in the shared tree. The
  name that IT is told to clear is the folder that has the only copy of `cv.txt`.

**3. `plan` takes over a minute, and not a second, if the leaver is their own manager.**
- Input: a staff list of 30,000, with `ann,ann,2025-12-31`, as a head may be listed. Ann's folder has
  no project, and has 10,000 subfolders of 10 files. Each subfolder was lately edited by 5 of 500
  colleagues.
- Right: about 1.4 s, which is what it takes when her manager is blank. The preview is the same.
- Seen: 78 s. It's as bad if she reports to a head who is their own manager and has a leaving date:
  30 s and not 0.3 s, for 30,000 files in 3,000 subfolders.

### For the owner to decide

These follow README.md or NOTES.md, but could hurt someone. Each was seen.

- **A colleague's personal files can be sealed as the leaver's, with no warning.**
  `coral/bob-personal/tax.pdf`, whose row says that it's Bob's, is sealed as Ann's if its folder has
  no row, and README.md asks for none unless the folder keeps someone out. So is Bob's file in
  `bob/Private/shared`, if Ann owns `shared`. Should a file whose row names a colleague be held?
- **One late `.DS_Store` can still make `apply` refuse everything.** If `coral/hr` has only
  `private.txt`, it's planned for sealing whole, and browsing it then stops the run. A new plan gets
  past it. The ticket says that `apply` moves a folder with the clutter that it finds there. This is
  the open question in NOTES.md.
- **A misspelled personal mark or restricted row only gets a warning, and only from `plan`.** The
  folder that it meant is handed over. Should it stop both commands, as a misspelled `hold` does?
- **`apply` goes by the decisions that it's given, and says nothing of the rest.** Without
  `--decisions`, it moves what has been held since the plan. With `decline,Coral,,cy`, it gives Cy
  `coral`.
- **A staff list that's cut off just before its last leaving date** makes that person a successor.
- **A parcel that was deleted is "already moved"** if an empty folder has its new path.
- **Sealed material can be moved again,** if the `--seal` folder is in the tree, a later listing
  shows it, and `apply` is given another `--seal`.
- **Some personal material isn't sealed.** `personalstuff/` is handed over with no warning, and the
  leaver's `private.txt` in a colleague's folder stays, with only a count to show for it.
