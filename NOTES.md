# Notes

## Rules that must always hold
These hold whatever IT's decisions say, and of clutter as of any other file.

1. Nobody receives a file that they weren't already allowed to read, or that they declined.
2. Personal material goes only to the sealed holding area, and nothing else goes there. The leaver's
   own is always planned for sealing unless a `hold` covers it, and can be sealed once that's lifted.
   A colleague's never moves in someone else's handover.
3. Every file lands in exactly one packet, or is sealed, or stays held.
4. Every successor is on the staff list and has no leaving date, even one in the future.
5. Nothing moves unless it was accepted, and nothing that a `hold` covers moves.
6. No file is lost or overwritten, sealed or not, even by a crash.
7. A project's listed work, apart from what IT holds or gives, stays with one person if any one of
   its people may read all of that and has declined none of it.
8. When nothing has changed since the plan and the disk works, applying it moves all that was
   accepted and exits with 0, whatever the shape of the tree, unless a name that it needs is taken.
9. Every folder that something left, the top included, has a forwarding note, and running again adds
   no line twice.
10. Nothing is moved twice for the same leaver, and nothing leaves the sealed holding area. This goes
    by the `--to` and `--seal` that `apply` is given.
11. No option is silently dropped. Only `--accept` and `--except` may be repeated, and any other
    repeat is a bad option, even with the same value.

## Other rules

### The records and the tree
- The leaver has to have a leaving date. A plan can be made before it, but not applied. Dates are UTC.
- Names of people and projects ignore case, and paths don't. A person or a path that's listed twice
  is refused, except in the decisions. So is a path that starts at the root or climbs.
- A name is personal if it has the word "personal" or "private" and isn't marked as work. The word
  may be in any case. It ends at anything but a letter from A to Z, or where the case changes, as in
  `myPrivate`, `CVPersonal` and `HRprivate`.
- An empty folder needs no row, and personal material needs none to be sealed.
- A link is a file like any other, and is never followed. `plan` stops if it can't look up one of the
  leaver's outermost paths, or a personal mark that's theirs or in their folders, as below a link.
- A row below a file isn't in the tree, and nor is one whose case is wrong, even on a disk that
  ignores case. But on such a disk, a name directly in a folder that can't be listed may be in any
  case.

### Choosing keepers
- A draw between candidates goes by points: 40 for a lead and 20 for a member, up to 60 for their
  share of the activity, 10 for the leaver's manager or direct report, and 5 for having the same
  manager. Then it goes by activity, and then by name.
- A file's last edit counts 4 within 90 days and 2 within 365, and owning it counts 1. An edit dated
  in the future doesn't count.
- The manager is the nearest one above the leaver who is staying. As the last resort they get only
  what the other keepers can't read or declined, and they count toward `--max-keepers`. If they
  decline, nobody above steps in.
- With several keepers, a folder goes whole to one who may read all of it and has declined none: the
  first chosen who works there, or else the first chosen.
- A subfolder starts another branch if colleagues work in it and the branch's most active colleague
  doesn't. `--max-keepers` applies to each branch, so give a folder a project to keep it together.

### Clutter
- Clutter is open to whoever the listed folders above it let in. A link can be clutter, and a folder
  can't.
- It goes along from any depth of a folder that has something else in it, even just an empty folder.
  The top of the tree never moves, so its own clutter doesn't. Clutter that doesn't go along is held,
  unless it's to be sealed.
- It has no say in who's chosen, and is counted everywhere but in the `Why` lines.
- `apply` moves a folder with the clutter that's in it by then, even if that's all that it has. It
  never hands over a clutter file by itself, such as one that has lost its row since the plan.

### IT's decisions
- A decision's word ignores case, and a cell of only spaces is blank.
- A bad row has an unknown decision, the wrong cells filled, a person who isn't on the staff list, a
  `give` to someone with a leaving date, or a `hold` whose project isn't in the listing or whose path
  isn't in the tree or can't be looked up. Of several bad rows, the first is named.
- A row covers nothing only if there's no file or empty folder for it in the leaver's folders, as
  with a `hold` elsewhere in the tree. One that's overruled, or that covers no work, gets no such
  warning.
- A file that some candidates may read is held as declined just if all of those declined it. Someone
  who declined still counts as working there, and a `decline` has no effect on sealing.
- A `give` leaves out what's personal, unlisted or a note. What its person declined or may not read
  falls to the last earlier row that can give it, or else is divided with the rest. Only what they
  may not read is warned of.
- A `give` hands over empty folders too. A declined empty folder that nobody else takes is held as
  empty.

### The preview, the warnings and the saved plan
- Of what's held, the preview has what IT holds first, whatever else it is, then what was declined,
  and a colleague's personal material last.
- A keeper's `Why` lines count their edits and files over all that the heading's "of N files" counts.
  If the manager may read more of those than the first keeper, leaving out what each declined, that
  keeper `may already read the most of it, apart from the manager`, even if the manager gets nothing.
- A later keeper `takes parts that bob declined` if Bob was chosen first and a `decline` of his covers
  any of their files, even one that he couldn't read.
- A `give` is explained under its path's plain spelling, and the top is `path .`. A row that gives no
  file isn't explained.
- Only a project is called `the rest of`, and only if it lost a file of work.
- `plan` warns in this order: the count of the leaver's missing paths, every missing personal mark in
  the listing's order, the count of the leaver's files in other people's folders, the missing
  restricted rows, and the decisions. The restricted rows are sorted as text, and leave out a row
  below one that they name.
- A saved plan is private to whoever made it, and can't be saved in the tree, over a record or the
  decisions, or through a link that leads to nothing.

### Moving
- Only its owner may be able to open the `--seal` folder, or write to the `--to` folder. They have to
  exist, be apart from each other, and not be in the leaver's folders. They may be elsewhere in the
  tree. If a later listing shows what's in them as the leaver's, it has to be left out with
  `--except`.
- The exception is the folder directly in `--to` that has the leaver's name, in lower case. It's
  handed over or sealed like any other, with all that's in it, even what an earlier departure of
  theirs once passed on. Earlier notes keep their old paths, and this move's note has the new one.
- Moving more into a packet's folder makes it private again.
- `--except` has to name a line of the preview, or a folder above some.
- A move's new name is taken if anything is at that path, or a file is on the way to it.
- A move is refused if the folder that it leaves is gone, even if an earlier run made it, since its
  note has nowhere to go. Otherwise a move that an earlier run made is reported as already moved and
  gets its note, even if it has been declined since or this `apply` is refused.
- A second `apply` on the same tree waits 10 seconds for the first, and then gives up.

### Forwarding notes
- Later runs add to a note, later plans hold it unless it's personal, and it never names sealed
  material. It's private if the folder's names are, and otherwise anyone who can reach it may read
  it, whatever the umask.
- A folder with a note at or below it isn't sealed as one parcel. What's in it is sealed in parcels
  as large as that allows, the note included, and lands beside whatever was sealed before.
- Something else may have the note's name.
  - A link or a folder isn't a note, so it doesn't split a folder that's sealed, but it takes the
    name. So does a stranger's file that stays in a sticky folder that's open to all.
  - Any other file that stays, even a colleague's personal one, keeps what it had and its mode, and
    gets the note's lines below that. If a later run seals it, it takes those lines with it, and
    running the earlier `apply` again writes them back.
  - A file that's to be sealed, as all in a personal top is, goes before anything else moves. The
    note that replaces it stays. Like any note that's to be sealed, it's reported as already moved if
    something has its new path and nobody has added to it.
  - If that file's sealing is cut off, and a different `apply` then adds to it, both copies may stay.
