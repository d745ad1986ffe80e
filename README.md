# handover

Divides a departed employee's shared folders among successors. It previews a packet for each one,
with reasons, and then moves the accepted folders and leaves forwarding notes. The leaver's personal
material goes only to a sealed holding area. A colleague's stays held where it is, and so does work
that nobody suitable may read. IT can overrule a plan, by holding things, giving them to someone or
recording that someone has declined them.

Build it with `stet release -o out/handover`.

## Try it

    PATH="$PWD/out:$PATH"
    cp -r example /tmp/handover-example && cd /tmp/handover-example
    records() { handover "$@" --listing listing.csv --rosters rosters.csv --staff staff.csv; }

    records plan tree --leaver ann --as-of 2026-01-05 --out plan.json
    handover show plan.json --for cy

    mkdir -m 755 packets packets/cy packets/dee
    mkdir -m 700 sealed
    records apply tree plan.json --accept cy --accept dee --to packets --seal sealed
    cat tree/coral/FORWARDED-ann.txt

`show` prints:

    Handover of ann's folders, planned on 2026-01-05

    Packet for cy: 3 files
      coral/dives/ (2 files)
      coral/paper/ (1 file)
      Why, for project coral (3 of 5 files):
        - is on the project's roster
        - edited 3 files here in the last 90 days
        - owns 1 file here
        - reported to the leaver
        - may already read the most of it

`apply` checks each move again, against the tree and the records as they are then, so give it fresh
records. `--except PATH` leaves part of a packet where it is. A packet lands in
`packets/PERSON/from-LEAVER/`, which only the owner of `packets/PERSON` can open, so make that
folder the successor's first. The moved files keep their own owners and modes. Everything has to be
on one file system, including each folder that moves and each successor's folder. Each folder that
something leaves, the top of the tree included, gets a note named `FORWARDED-LEAVER.txt`.

The `--to` and `--seal` folders may be in the tree. When a successor leaves too, their own folder in
`--to` is handed over or sealed like any other, and gets its note. Anything else in `--to`, and
everything in `--seal`, is refused. `apply` only knows the folders that it's given, so keep to the
same two, and check the plan before you use `--seal` without `--to`.

Only `--accept` and `--except` may be given more than once. Any other repeat is a bad option, even
with the same value.

It exits with 0 when it's done, 1 if a move was refused and none was made, 2 for a bad option or
input, and 3 if it stopped partway. After a stop or a crash, run the same `apply` again.

## The records

They're CSV files with a header. Every column has to be there, and others are ignored.

| File | Column | What it has |
|-|-|-|
| staff | `person`, `manager` | account names; the manager may be blank |
| | `left` | a date such as 2026-12-31, or blank for someone who's staying |
| rosters | `project`, `person`, `role` | the role is `lead` or `member` |
| listing | `path`, `owner` | a row for each file, each of the leaver's folders, and each folder that keeps anyone out. Paths start at the tree's top, which is `.` |
| | `readers` | who may read it besides its owner, as in `bob;@coral`. `@coral` is that project's roster, and `*` is everyone |
| | `project` | the project that it and all below it belong to, or blank |
| | `kind` | `personal`, or `work` for something whose name only sounds personal, or blank |
| | `edited_by`, `edited_on` | the last edit, or blank |

To be allowed to read a file, someone has to be let in by its row and by that of each listed folder
above it. `plan` warns of a row, anywhere in the listing, that's marked personal or whose readers lack
`*`, if its path isn't in the tree as it's spelled:

    handover: marked personal, but not in the tree: home
    handover: restricted, but not in the tree: coral/reviews

The file may just have been deleted, so the plan is made all the same. But **such a row protects
nothing until it's corrected**, so if it's misspelled, mend it and plan again. A row that can't be
looked up, such as one below a link, gets no warning.

Personal material is whatever is marked so or has the word "personal" or "private" in its name, with
all that's below it. It belongs to whoever owns the outermost personal folder or file that it's in,
by that one's row or else the nearest listed folder above. What belongs to anyone else on the staff
list, with or without a leaving date, is held, and the rest is sealed. But if the leaver's outermost
folder is personal, or lies in a personal folder, everything in it is the leaver's.

## How successors are chosen

A project is divided as a whole, whichever folders it's in. Its candidates are those on its roster
and those who own or lately edited its files. The one who may read the most of it comes first, and
a draw goes by role, recent activity and reporting lines. Others are added only for what's left, up
to `--max-keepers` (3), and the leaver's manager is the last resort. Folders with no project are
divided in the same way, by branch. NOTES.md has the details.

Each keeper's `Why` lines count their edits and files over all that the heading's "of N files" counts.
If the manager may read more of those than the first keeper, leaving out what each declined, that
keeper `may already read the most of it, apart from the manager`, even if the manager gets nothing.

## Desktop clutter

Clutter is a file that has no row and is named exactly `.DS_Store`, `Thumbs.db` or `desktop.ini`. It
counts as open to whoever the listed folders above it let in. When all else in a folder goes to one
successor, the folder goes as one parcel, with the clutter at or below it. That clutter is counted
everywhere but in the `Why` lines. Other clutter, as in a folder that's split, is treated like any
file with no row, so it's held unless it's personal.

`apply` moves a folder with the clutter that it finds there, even if that came after the plan.

## Overruling a plan

`plan` and `apply` take `--decisions CSV`, which is read like the other records:

    decision,path,project,person
    hold,coral/ethics,,
    give,,coral,dee
    decline,.,,bob

A row has a path or a project, and not both. It covers the files and empty folders in the leaver's
folders that are at or below that path, or in that project.

- **`hold`** has no person, and beats every other row. All that it covers stays, even the leaver's
  personal material.
- **`decline`** means that this person gets none of it, whatever a `give` says. Successors are chosen
  as if they couldn't read it, and a file is held if all the candidates who may read it declined.
  Nobody steps in for a manager who declines.
- **`give`** hands this person the covered work that they may already read, even with no tie to it.
  That leaves out what's personal, unlisted or a forwarding note, though clutter still goes with its
  folder. Where several rows could give a file, the last wins.

The rest is divided as if what's held and given weren't there, so `--max-keepers` and keeping a
project together apply to that rest alone.

`apply` refuses, with 1, a move that includes anything that's held or that its successor declined,
even from an older plan. A `give` only takes effect through a new plan.

To lift a hold, take its row out and plan again. A folder with a forwarding note at or below it isn't
sealed as one parcel. What's in it is sealed in parcels as large as that allows, the note included,
and lands beside whatever was sealed before. So leave the notes in place until all is sealed.

A bad row stops either command with 2. That's an unknown decision, the wrong cells filled, a person
who isn't on the staff list, a `give` to someone with a leaving date, or a `hold` whose path isn't in
the tree or whose project isn't in the listing. Of other rows that fall short, `plan` only warns:

    handover: decisions.csv, line 3: dee may not read 1 file
    handover: decisions.csv, line 4: covers nothing

## What could catch you out

- **`apply` only knows the decisions that it's given,** so pass `--decisions` each time. It doesn't
  warn of a row that covers nothing, such as a misspelled `decline`, so try new rows with `plan`.
  Paths are compared as they're spelled, so on a disk that ignores case, a row misses a folder of
  the leaver's that the listing or an older plan spells another way.
- **A hold stops moves, and not notes.** A held file that has the note's name still gets the note's
  lines when something else leaves its folder.
- **Some clutter still splits a folder,** or makes `apply` refuse it if it came after the plan. That's
  clutter that's personal, under a `hold`, declined or in a subfolder that keeps the successor out.
  And clutter that isn't personal is never sealed, even if all else in its folder is.
- **A name that `apply` needs may be taken,** such as a new path or a note's. It says so, moves
  nothing and exits with 1, so clear the name or use `--except`. A sealing that was cut off may keep
  both copies, and is then refused until you clear the sealed one away. A file that comes back after
  it was sealed, as `.DS_Store` may while a hold lasts, needs `--except`.
- **A colleague's work in the leaver's folders is divided with the rest,** and may go to someone
  else who may read it.
- **Only the whole word or a mark makes something personal.** `personalstuff` is handed over, and
  `src/private.h` is taken for personal and kept out of its project. Set `kind` to correct either.
- **A project's other members lose access** until the successor opens the packet up, and links to or
  from what moved may break.
- **A parcel that's gone, with something at its new path, counts as moved.** `apply` says "already
  moved" and writes the note, even if that's something else.
- **A record's last line needs no line ending,** so a file that was cut short can go unnoticed. A
  staff list that ends just before its last leaving date shows that person as staying.
- **The leaver's single files in other people's folders stay,** even personal ones. `plan` counts
  them in a warning.

## What's proved, checked and tested

The proofs start from the records, the decisions' rows, the options and the plan as they were read,
and from what a look at the tree found. So who may read a file, what's personal and whose it is all
go by the rules under "The records". If a folder's path is misspelled in the listing, even only in
its case, its row keeps nobody out and marks nothing as personal.

**Proved of `apply`**
- It looks at each file or folder just before moving it, and these hold of all that it finds there:
  - A successor is on the staff with no leaving date, and was already allowed to read each file.
    They get nothing personal, and nothing that they declined.
  - A successor gets no file that has no row, except clutter inside a folder.
  - Only personal material is sealed, and never a colleague's. But all that's in a personal folder
    of the leaver's counts as the leaver's, even a file that a colleague owns.
  - Nothing that a `hold` covers moves.
- What moves keeps its path, below `PERSON/from-LEAVER` in the `--to` folder, or below
  `personal-LEAVER` in the `--seal` folder.
- Nothing moves out of this run's `--seal` folder, or out of its `--to` folder unless it's under the
  leaver's name. Finding where those two lie in the tree, and that no folder around them can move,
  is only tested.
- Its moves are just the plan's parcels that `--accept` or `--seal` covers and `--except` doesn't.
- Files are moved only by one rename, which replaces nothing. It only removes the old name of a file
  that it has just seen under its new name too, and only after syncing the new folder.
- If it succeeds, it made each of those moves or found something already at the new path, and it
  saved a note in each folder that they leave, after syncing both folders. If it says that nothing
  was moved, it renamed and removed nothing.

**Proved of `plan`.** The first three are proved of the fate that it chooses for each file. That the
finished plan keeps those fates is checked on every run, as below.
- All that a `hold` covers is held. Other work goes by the last `give` that can take effect, which is
  one whose person is staying, may read it and hasn't declined it.
- The rest of a project goes to at most `--max-keepers` people. For a branch, it's proved that no
  more than that are chosen, and only tested that the finished plan keeps to them.
- The rest of a project's listed work goes to one person, if any of its people may read all of that
  and has declined none. Its people are those who are staying, and are on its roster, own one of
  those files or made the last edit to one within a year. That the keeper is one of them is only
  tested.
- It writes only by saving the plan, and `show` writes no file.

**Proved of both.** A name sounds personal just if it has "personal" or "private" as a whole word,
as NOTES.md defines that. The word is never missed, in any mix of cases, if no other letter
touches it.

**Checked on every run** of `plan`. The checks are proved, and if one fails, it stops with no plan.
- Each file that was found is in exactly one packet, or is to be sealed, or is held.
- Each may go where it's sent, by the rules above on successors, sealing and holds.
- All personal material is to be sealed, unless it's a colleague's or IT holds it.
- Gathering files into whole folders changed no file's fate, but for clutter inside a folder that's
  handed over.

**Only tested**
- Reading the records, the decisions and the options, saving a plan and reading it back, refusing bad
  rows, listing the tree, and the exit codes.
- That only what's in the leaver's folders moves, and not before their leaving date.
- That `plan` ends with a plan, and that `apply` succeeds when nothing has changed. Both are tried
  on drawn trees, which also check where each file ends up.
- That personal material can be sealed once its hold is lifted. Drawn holds are lifted one plan at a
  time.
- Which of the possible successors is chosen, where a branch starts, and that no more is held than
  has to be when a project can't stay together.
- That the rest is divided as if what's held and given weren't there and what's declined couldn't be
  read, and which files are held as declined. Drawn decisions are compared with a plain model.
- That clutter goes along whenever it can, but never with nothing else, how it's counted, and that
  it changes no other file's fate and no reason. Drawn clutter is compared with a plain model.
- That a file which was held after a cut-off move keeps its old name as well as its new one.
- That a successor's own folder in `--to` can be handed over when they leave.
- The preview and its reasons, the warnings, what a note says and who can read it.
- That what's in the way of a move is found before anything moves, and that a refused `apply`
  finishes an earlier run's notes.
- That the `--to` and `--seal` folders are private and apart, and the permissions of what's made
  in them.
- Recovery from kills, power cuts, disk errors and a second run at the same time.

A tree of 500,000 files took about 9 s and 750 MB to plan, or 17 s with 4,000 decisions, and under a
minute to apply. A long list of readers costs about what a roster does: 100,000 files in a folder
that names 2,000 people took 0.6 s and 140 MB either way.

**Not covered.** It trusts the listing about who may read, and looks inside no file but one that has
a note's name. A file that's saved into a folder in the instant between the last look and the move
goes with it, so stop writes to the leaver's folders while `apply` runs.
