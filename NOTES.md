# Notes

## Open questions
None.

## Rules that must always hold
1. Nobody receives a file that they weren't already allowed to read.
2. Personal material goes only to the sealed holding area, and nothing else goes there. The leaver's
   own is always planned for sealing unless a `hold` covers it, and a colleague's never moves in
   someone else's handover.
3. Every file lands in exactly one packet, or is sealed, or stays held.
4. No successor is someone who has also left.
5. Nothing moves unless it was accepted, and no file is lost or overwritten, even by a crash.
6. A project's listed work, apart from what IT holds or gives, stays with one person if any one of
   its people may read all of that and has declined none of it.
7. When nothing has changed since the plan and the disk works, applying it moves all that was
   accepted and exits with 0, whatever the shape of the tree, unless a name that it needs is taken.
8. Every folder that something left, the top included, has a forwarding note, and running again adds
   no line twice.
9. Nothing is moved twice for the same leaver, and nothing leaves the sealed holding area. This goes
   by the `--to` and `--seal` that `apply` is given, as it knows no other areas.
10. Nothing that a `hold` covers moves, and nobody receives what they declined.
11. No decision gives anyone personal material or a file that they weren't already allowed to read,
    or gives anything to someone who's leaving.
12. No option is silently dropped.
13. The leaver's personal material can be sealed once its hold is lifted, and nothing sealed is
    replaced.

## Other rules
- The listing says who may read, and not the modes on the disk. A reader has to be allowed by the
  file's row and by the row of every listed folder above it.
- Personal material is whatever the listing marks so, and whatever has the word "personal" or
  "private" in its name and isn't marked as work. The word may be in any case. It ends at anything
  but a letter from A to Z, or where the case changes, as in `myPrivate`, `CVPersonal` and
  `HRprivate`. Only the whole word or a mark makes something personal, and doubtful names aren't held.
- What's held stays in place. The preview has what IT holds first, whatever else it is, then what was
  declined, and a colleague's personal material last.
- Personal material in the leaver's folders is sealed unless it's a colleague's or IT holds it, so
  also if its owner isn't on the staff list. A single file of the leaver's in a colleague's personal
  folder is the colleague's.
- Moved files keep their owners and modes, in a folder that's private to the successor. So a project's
  other members lose access until the successor opens it up, and the note tells them whom to ask.
- A colleague's work in the leaver's folders is divided with the rest. The leaver's single files in
  other people's folders stay, even personal ones, and are counted in a warning.
- The leaver has to have a leaving date. A plan can be made before it, but not applied. Dates are UTC.
- A leaving date in the future rules out a successor, and so does being missing from the staff list.
- A file with no row is held, unless it's personal or is clutter that goes with its folder. An empty
  folder needs no row.
- A link is a file like any other, and is never followed. `plan` stops if the listing has one of the
  leaver's outermost paths, or a personal mark in their folders, below a link.
- The warnings of restricted rows come after all others but those about decisions, sorted as text,
  and leave out a row below one that they name. A row that can't be looked up gets none, but one
  below a file does, and so does one whose case is wrong, even on a disk that ignores case.
- The warnings of personal marks follow the count of the leaver's missing paths, in the listing's
  order, and leave out no row for being below another. A mark that can't be looked up stops `plan` if
  it's the leaver's or in their folders, and otherwise gets none.
- On a disk that ignores case, a name directly in a folder that can't be listed may be in any case.
- Names of people and projects ignore case, and paths don't. A person or a path that's listed twice
  is refused, except in the decisions.
- A record's last line needs no line ending.
- A draw between candidates goes by points: 40 for a lead and 20 for a member, up to 60 for their
  share of the activity, 10 for the leaver's manager or direct report, and 5 for having the same
  manager. Then it goes by activity, and then by name.
- A file's last edit counts 4 within 90 days and 2 within 365, and owning it counts 1. An edit dated
  in the future doesn't count.
- The manager is the nearest one above the leaver who is staying. As the last resort they get only
  what the other keepers can't read or declined, and they count toward `--max-keepers`. If they
  decline, nobody above steps in.
- With several keepers, a folder goes whole to one who may read all of it and has declined none: the
  first chosen who works there, or else the first chosen.
- Outside a project, each of the leaver's outermost folders is a branch. A subfolder starts another
  if colleagues work in it and the branch's most active colleague doesn't. `--max-keepers` applies to
  each branch, so give a folder a project to keep it together.
- Each folder that something moved out of gets `FORWARDED-LEAVER.txt`. Later runs add to it, later
  plans hold it, and it never names sealed material. It's private if the folder's names are, and
  otherwise anyone who can reach it may read it, whatever the umask.
- A file of the note's name that's to be sealed, as all in a personal top is, goes before anything
  else moves. The note that replaces it stays, and later runs report it as already moved. If
  it's only sealed by a later run, it gets the handovers' lines, keeps its mode, and takes those
  lines with it. Running the earlier `apply` again writes them back.
- A link or a folder of the note's name isn't a note, so it doesn't split a folder that's sealed.
- A note that's to be sealed stays, and is reported as already moved, if something has its new path
  and nobody has added to it.
- A file of the note's name that stays, even a colleague's personal one or one that a `hold` covers,
  keeps what it had and its mode, and gets the note's lines below that.
- Only its owner may be able to open the `--seal` folder, or write to the `--to` folder. They have to
  exist, be apart from each other, and not be in the leaver's folders. They may be elsewhere in the
  tree. If a later listing shows what's in them as the leaver's, `apply` refuses to move it again,
  and it has to be left out with `--except`.
- The exception is the folder directly in `--to` that has the leaver's name, in lower case. It moves
  like any other, with all that's in it, even what an earlier departure of theirs once passed on.
  Earlier notes keep their old paths, and the note that this move leaves has the new one.
- Sealed material lands in `personal-LEAVER/`, under its old path.
- Moving more into a packet's folder makes it private again.
- `--except` has to name a line of the preview, or a folder above some.
- A saved plan is private to whoever made it, and can't be saved in the tree, over a record or the
  decisions, or through a link that leads to nothing.
- When a name that `apply` needs is taken, it says so, moves nothing and exits with 1, and doesn't
  choose another. That's anything at a move's new path, a file on the way to it, or a folder or a
  link that has the note's name, or a stranger's file of that name in a sticky folder that's open to
  all.
- A sealing that was cut off may keep both copies, if the file has the note's name and a different
  `apply` writes to that note first. It's then refused until someone clears the sealed copy away.
- A parcel that's gone, with something at its new path, counts as moved, and gets its note.
- A move is refused if the folder that it leaves is gone, even if an earlier run made it, since its
  note has nowhere to go.
- An `apply` that's refused still reports the moves that an earlier run made, and finishes their
  notes.
- A second `apply` on the same tree waits 10 seconds for the first, and then gives up.

### Clutter
- Clutter is a file that has no row and is named exactly `.DS_Store`, `Thumbs.db` or `desktop.ini`.
  It's open to whoever the listed folders above it let in. A link can be clutter, and a folder can't.
- If all else at or below a folder of the leaver's goes to one successor, and there is something
  else, the folder goes as one parcel with its clutter. An empty folder counts as something. The top
  of the tree never moves, so its own clutter doesn't go along.
- Rules 1, 2 and 10 cover clutter too. If some of it is personal, is under a `hold`, was declined by
  that successor or is in a subfolder that keeps them out, the folders around it are split.
- Clutter that isn't personal is never sealed, even if all else in its folder is. `plan` holds it,
  and if it comes after a plan that seals that folder whole, `apply` refuses.
- Clutter that goes along counts in the totals, its packet and its parcel. It doesn't count in the
  `Why` lines, and has no say in who's chosen. The rest is planned like any file with no row.
- `apply` moves a folder with the clutter that's in it by then, even if that's all that it has. It
  never hands over a clutter file by itself, such as one that has lost its row since the plan.

### IT's decisions
- A decision's word ignores case, and a cell of only spaces is blank. A path that starts at the root
  or climbs is a bad row, as in the listing. Of several bad rows, the first is named.
- A `hold`'s path has to be found as it's spelled, so one that's below a link, can't be looked up or
  has the wrong case is a bad row. One that's in the tree but has none of the leaver's folders in or
  around it only covers nothing.
- A file that some candidates may read is held as declined only if all of those declined it. Someone
  who declined still counts as working there, and a `decline` has no effect on sealing.
- A later keeper `takes parts that bob declined` if Bob was chosen first and a `decline` of his covers
  any of their files, even one that he couldn't read.
- A `give` can't give what its person declined or may not read, so that falls to the last earlier
  row that can, or else is divided with the rest. Only what they may not read is warned of.
- A `give` hands over empty folders too, but a row that gives no file isn't explained. A declined
  empty folder that nobody else takes is held as empty.
- A `give` is explained under its path's plain spelling, and the top is `path .`.
- Only a project is called `the rest of`, and only if it lost a file of work. A branch keeps its name.
- A row covers nothing only if there's no file or empty folder for it in the leaver's folders. One
  that's overruled, or that covers no work, gets no such warning.
- A move that an earlier run finished is reported as already moved, even if it has been declined since.
