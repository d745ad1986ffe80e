# handover

When someone leaves a university, central IT has to find colleagues to look after their shared
folders. `handover` chooses those successors from project rosters, recent activity and reporting
lines. It shows you its plan, with reasons, and then moves the parts that you accept and leaves
forwarding notes behind.

Nobody receives a file that they weren't already allowed to read, and no successor is someone who is
leaving too. The leaver's personal material goes only to a sealed holding area. Whatever can't be
handed over or sealed is *held*, which means that it stays where it is.

## Run a handover

In this example, Ann has left. From the top of the project, build the program and copy the example,
which has a small tree of shared folders and three CSV files of [records](#the-records).

```sh
stet release -o out/handover
PATH="$PWD/out:$PATH"
work=$(mktemp -d) && cp -r example/. "$work" && cd "$work"
```

**1. Make a plan.** This prints a preview and saves the plan, but it moves nothing.

```sh
handover plan tree --leaver ann --as-of 2026-01-05 --out plan.json \
  --listing listing.csv --rosters rosters.csv --staff staff.csv
```

The preview says that six of the nine files go to Bob, Cy and Dee, that two are to be sealed, and
that one is held because no suitable colleague may read it. In a real handover you can leave out
`--as-of`, and recent activity is then counted from today.

**2. Show each successor their packet.** A *packet* is all that the plan gives to one person.

```sh
handover show plan.json --for cy
```

```text
Handover of ann's folders, planned on 2026-01-05

Packet for cy: 3 files
  coral/dives/ (2 files)
  coral/paper/ (1 file)
  Why, for project coral (3 of 5 files):
    - is on the project's roster
    - edited 3 files here in the last 90 days
    - owns 1 file here
    - reported to the leaver
    - may already read the most of it
```

Cy's packet has two parcels. A *parcel* is a file or a whole folder that moves in one piece.

**3. Move what has been accepted.** Here Cy and Dee have agreed, and Bob hasn't answered yet. Make a
folder for the packets and a private one for the personal material, and then apply the plan.

```sh
mkdir -m 755 packets packets/cy packets/dee
mkdir -m 700 sealed
handover apply tree plan.json --accept cy --accept dee --to packets --seal sealed \
  --listing listing.csv --rosters rosters.csv --staff staff.csv
```

Each folder that something left now has a note, such as `tree/coral/FORWARDED-ann.txt`, which says
who has the work and where. Only the owner of `packets/cy` can open Cy's packet, so in a real
handover, make each successor the owner of their folder first.

`apply` checks each move again, against the tree and the records as they are then, so give it fresh
records. To leave a parcel where it is, add `--except PATH`.

The program exits with 0 when it's done, 1 if a move was refused and none was made, 2 for a bad
option or input, and 3 if it stopped partway. After a stop or a crash, run the same `apply` again.
Read the [limits](#limits) before you use it on real folders.

## The records

The records are CSV files with a header. Every column has to be there, and others are ignored.

| File | Column | What it has |
|-|-|-|
| staff | `person`, `manager` | These are account names. The manager may be blank. |
| | `left` | This is a date such as 2026-12-31, or is blank for someone who's staying. |
| rosters | `project`, `person`, `role` | The role is `lead` or `member`. |
| listing | `path`, `owner` | Each file needs a row, and so does each folder that's the leaver's or keeps anyone out. Paths start at the tree's top, which is `.`. |
| | `readers` | This says who may read it besides its owner, as in `bob;@coral`. `@coral` is that project's roster, and `*` is everyone. |
| | `project` | If this isn't blank, the path and all below it belong to that project. |
| | `kind` | This is `personal`, or `work` for something whose name only sounds personal, or blank. |
| | `edited_by`, `edited_on` | These tell of the last edit, and may be blank. |

To be allowed to read a file, someone has to be let in by its row and by that of each listed folder
above it.

Personal material is whatever is marked so or has the word "personal" or "private" in its name, with
all that's below it. It belongs to whoever owns the outermost personal folder or file that it's in,
by that one's row or else the nearest listed folder above. If that's a colleague on the staff list,
with or without a leaving date, it's held, and otherwise it's sealed. But if the leaver's outermost
folder is personal, or lies in a personal folder, everything in it is the leaver's.

## How successors are chosen

A project is divided as a whole, whichever folders it's in. A successor who gets some of it is one
of its *keepers*. The candidates are those on its roster and those who own or lately edited its
files. The one who may read the most of it is chosen first, and a draw goes by role, recent activity
and reporting lines. Others are added only for what's left, up to `--max-keepers`, which is 3 unless
you set it. The leaver's manager is the last resort.

Work that has no project is divided in the same way, a branch at a time. A *branch* is one of the
leaver's outermost folders, or a subfolder where different colleagues do the work.

A file of work that has no row is held, since nothing says who may read it. The exception is desktop
*clutter*, which is a file that has no row and is named exactly `.DS_Store`, `Thumbs.db` or
`desktop.ini`. When all else in a folder goes to one successor, its clutter goes along.

[NOTES.md](NOTES.md) has the finer rules.

## Overruling a plan

IT can write its own decisions in a fourth file, and pass it to both `plan` and `apply` with
`--decisions CSV`.

```csv
decision,path,project,person
hold,coral/ethics,,
give,ann/teaching,,cy
decline,,coral,bob
```

A row has a path or a project, and not both. It covers the files and empty folders in the leaver's
folders that are at or below that path, or in that project.

- **`hold`** has no person, and beats every other row. All that it covers stays, even the leaver's
  personal material. To lift a hold, take its row out and plan again.
- **`decline`** means that this person gets none of it, whatever a `give` says. Successors are chosen
  as if they couldn't read it.
- **`give`** hands this person the covered work that they may already read, even with no tie to it.
  Where several rows could give a file, the last wins.

The rest is divided as if what's held and given weren't there, so `--max-keepers` and keeping a
project together apply to that rest alone.

`apply` refuses to move anything that a `hold` covers or that its successor declined, even from an
older plan. A `give` only takes effect through a new plan. A bad row stops either command, and `plan`
warns of a row that covers nothing or that gives someone files which they may not read.

## Limits

**The records are trusted.**
- The listing decides who may read, and the modes on the disk don't. No file in the tree is looked
  inside, unless it has a note's name.
- A row whose path is misspelled, even only in its case, protects nothing. `plan` warns of such a row
  anywhere in the listing, if it's marked personal or its readers lack `*`, but carries on, so correct
  it and plan again. A row that can't be looked up, such as one below a link, gets no warning.
- Readers written as `"bob,mia"` are one unknown name, with no warning.
- A record's last line needs no line ending, so a file that was cut short can go unnoticed. If that
  loses a leaving date, the person counts as staying.

**Personal material can be misjudged.**
- Only the whole word or a mark makes something personal. `personalstuff` is handed over, and
  `src/private.h` isn't. Set `kind` to correct either. The tree's own name is never personal.
- A colleague's personal folder with no row belongs to the owner of the nearest listed folder above,
  so it may be sealed as the leaver's.
- The leaver's single files in other people's folders stay, even personal ones. `plan` counts them
  in a warning.

**A decision may cover less than you meant.**
- A hold or a personal mark on a link covers only the link.
- `apply` only knows the decisions that it's given, so pass them each time. It doesn't warn of a row
  that covers nothing, so try new rows with `plan`.
- Even on a disk that ignores case, a row misses a folder that the listing or an older plan spells
  another way.
- A hold doesn't stop a note's lines from being added to a file of the note's name.

**The division isn't always the best one.**
- A colleague's work in the leaver's folders is divided with the rest, and may go to someone else.
- A chosen keeper who ends up with nothing still counts toward `--max-keepers`, so more may be held
  than has to be. A higher limit gets past that.
- Clutter splits a folder if it's personal, under a `hold`, declined or closed to the successor, or
  if it isn't personal and the rest is to be sealed. If such clutter comes after the plan, `apply`
  refuses the folder.

**`apply` can be blocked.**
- Everything has to be on one file system, including each parcel and each successor's folder.
- If a name that it needs is taken, such as a new path or a note's, it moves nothing. Clear the name,
  or use `--except`.
- A folder that comes back after its handover is refused as a taken name, if it goes whole to the
  same successor. So is a file that comes back after it was sealed, as `.DS_Store` may.
- A sealing that was cut off may keep both copies, and is then refused until you clear the sealed one
  away.
- Sealing after a lifted hold relies on the notes, so leave them in place until all is sealed.
- Anyone who can read the tree's top can block `apply` with a lock.

**`apply` goes by what it finds.**
- A file that's saved into a folder between the last look and the move goes with it, so stop writes
  to the leaver's folders first.
- It only knows the `--to` and `--seal` folders that it's given. If they're in the tree, keep to the
  same two, and check the plan before you use `--seal` without `--to`.
- A parcel that's gone counts as already moved, and gets its note, if anything is at its new path.
- The warning that a successor has no folder in `--to` comes only once, since `apply` then makes that
  folder.

**Moving changes who can reach things.**
- A project's other members lose access until the successor opens the packet up, and links to or from
  what moved may break.
- Moved files keep their owners and modes. But moving more into a folder that has already moved makes
  that folder the successor's.

**Some inputs are slow.** An ordinary tree of 500,000 files took about 9 s and 750 MB to plan, or 17 s
with 4,000 decisions, and under a minute to apply. A long list of readers costs about what a roster
does.
- `plan` took 50 s, and not 0.7 s, for 100,000 files and 30,000 staff, when the leaver or a departed
  head above them was their own manager. A blank manager avoids that.
- With 500 `give` rows for one project of that size, it took 35 s.

## What's proved, and what's only tested

A proof covers every input. These start from the records, the options and the plan as they were read,
and from what a look at the tree found.

**These rules of `apply` are proved,** of all that it finds in each parcel just before moving it.
- A successor is on the staff with no leaving date, and was already allowed to read each file. They
  get nothing personal, nothing that they declined, and no file without a row but clutter in a folder.
- Only personal material is sealed, and never a colleague's, by the rule under "The records".
- Nothing that a `hold` covers moves.

**So are these, of its moves.**
- They're just the plan's parcels that `--accept` or `--seal` covers and `--except` doesn't.
- Each keeps its path, below `PERSON/from-LEAVER` in `--to` or `personal-LEAVER` in `--seal`.
- Nothing moves out of this run's `--seal` folder, or out of `--to` unless it's under the leaver's
  name. Finding those two in the tree, and that no folder around them moves, is only tested.
- A move is one rename, which replaces nothing. An old name is only removed after a sync, when the
  file has just been seen under its new name too.
- If `apply` succeeds, it made each move or found something at the new path, synced both folders and
  then saved a note. If it says that nothing was moved, it renamed and removed nothing.

**These rules of `plan` are proved.** The first three are about the fate that it chooses for each file.
- All that a `hold` covers is held. Other work goes by the last `give` whose person is staying, may
  read it and hasn't declined it.
- The rest of a project goes to at most `--max-keepers` people. No more are chosen for a branch
  either, but it's only tested that the finished plan keeps to them.
- The rest of a project's listed work goes to one person, if any of its people may read all of that
  and has declined none. Its people are staying, and are on its roster, own one of those files or
  made the last edit to one within a year. That the keeper is one of them is only tested.
- A name sounds personal just if it has one of the two words, as NOTES.md defines a word.
- `plan` writes no file but the plan, and `show` writes none.

**These are checked on every run** of `plan`, by proved checks. If one fails, no plan is made.
- Each file that was found is in exactly one packet, or is to be sealed, or is held, and the rules
  above let it go there.
- All personal material is to be sealed, unless it's a colleague's or IT holds it.
- Gathering files into parcels changed no file's fate, but for clutter that goes along.

**All else is only tested,** much of it on random trees and decisions.
- Tests cover reading the inputs and the tree, saving a plan, and the previews, reasons, warnings,
  notes, permissions and exit codes.
- They cover which successor is chosen, where a branch starts, what's held when a project can't stay
  together, how the rest is divided around IT's decisions, and when clutter goes along.
- They check that only what's in the leaver's folders moves, and not before their leaving date, and
  that a file which is held after a cut-off move keeps its old name.
- They check that `plan` ends with a plan, and that `apply` succeeds when nothing has changed, finds
  obstacles before it moves anything, and can seal once a hold is lifted.
- They try kills, power cuts, disk errors and two runs at once.

To check it all, run `stet prove --thorough` and `stet test --thorough --scripts`.
