// Desktop clutter, which has no row and goes along with its folder.
import io
import server/scenarios { CommandResult, read_file, remove_file, run_command, write_file }
import ./helpers/commands { decided, refused, seal_only }
import ./helpers/drawn_shares { Spot, Things, Top, with_drawn_share }
import ./helpers/machine { contents_of, on_disk, write_decisions, write_listing }
import ./helpers/outcomes { expect_carried_out, expect_report, old_path_of, plan_everything }
import ./helpers/shares { accept_bob, plan_share, with_coral, with_share }

const browsed_rows =
  "coral,ann,@coral,coral,,,\ncoral/a.txt,ann,*,,,,\ncoral/data/d.txt,ann,*,,,,\n"

// The folder coral has two listed files, which go to Bob, and these others.
fn with_browsed(rows: Str, files: [Text], scene: fn()) {
  with_coral("{browsed_rows}{rows}", files + ["a.txt", "data/d.txt"], scene)
}

test "a folder is planned and moved whole, with its clutter" with scenarios {
  clutter: List<Text> = [".DS_Store", "data/Thumbs.db", "photos/desktop.ini"]
  with_browsed("", clutter, () => {
    expect run_command(plan_share) == CommandResult {
      stdout: """
        Handover of ann's folders, planned on 2026-01-05
        5 files: 5 in 1 packet, 0 to seal, 0 held

        Packet for bob: 5 files
          coral/ (5 files)
          Why, for project coral (2 of 2 files):
            - leads the project
            - has the same manager as the leaver
            - may already read all of it, so it stays together

        """,
    }

    expect run_command(accept_bob)
      == CommandResult { stdout: "moved coral to to/bob/from-ann/coral\n" }
    for file in clutter {
      expect read_file("to/bob/from-ann/coral/{file}") == "coral/{file}"
    }
  })
}

test "clutter in a split folder is held, and has no say in who's chosen" with scenarios {
  files: List<Text> = [
    ".DS_Store",
    "data/e.txt",
    "data/.DS_Store",
    "paper/p.txt",
    "paper/.DS_Store",
    "paper/Thumbs.db",
    "paper/desktop.ini",
    "photos/Thumbs.db",
  ]

  with_browsed("coral/data/e.txt,ann,bob,,,,\ncoral/paper/p.txt,ann,cy,,,,\n", files, () => {
    expect run_command(plan_share) == CommandResult {
      stdout: """
        Handover of ann's folders, planned on 2026-01-05
        10 files: 8 in 2 packets, 0 to seal, 2 held

        Packet for bob: 4 files
          coral/a.txt
          coral/data/ (3 files)
          Why, for project coral (3 of 4 files):
            - leads the project
            - has the same manager as the leaver
            - may already read the most of it

        Packet for cy: 4 files
          coral/paper/ (4 files)
          Why, for project coral (1 of 4 files):
            - is on the project's roster
            - reported to the leaver
            - may already read parts that bob may not

        Held in place, as the listing doesn't say who may read it: 2 files
          coral/.DS_Store
          coral/photos/ (1 file)

        """,
    }
  })
}

test "clutter is held beside a held file or by itself, and a listed Thumbs.db is work"
    with scenarios {
  files: List<Text> = ["data/thumbs.db", "data/.DS_Store", "maps/Thumbs.db", "maps/.DS_Store"]
  with_browsed("coral/maps/Thumbs.db,ann,*,,,,\nscans,ann,*,,,,\n", files, () => {
    write_file("tree/scans/.DS_Store", "")
    expect run_command(plan_share) == CommandResult {
      stdout: """
        Handover of ann's folders, planned on 2026-01-05
        7 files: 4 in 1 packet, 0 to seal, 3 held

        Packet for bob: 4 files
          coral/a.txt
          coral/data/d.txt
          coral/maps/ (2 files)
          Why, for project coral (3 of 3 files):
            - leads the project
            - has the same manager as the leaver
            - may already read all of it, so it stays together

        Held in place, as the listing doesn't say who may read it: 3 files
          coral/data/.DS_Store
          coral/data/thumbs.db
          scans/ (1 file)

        """,
    }
  })
}

test "clutter in a personal top is sealed by itself" with scenarios {
  with_share(".,ann,*,,personal,,\n", [".DS_Store"], () => {
    expect run_command(plan_share).exit_code == 0
    expect run_command(seal_only)
      == CommandResult { stdout: "moved .DS_Store to vault/personal-ann/.DS_Store\n" }
  })
}

// Clutter that comes after the plan.

test "clutter that appears after the plan moves with its folder, and no other new file does"
    with scenarios {
  with_browsed("", [], () => {
    expect run_command(plan_share).exit_code == 0
    clutter: List<Text> = ["coral/.DS_Store", "coral/data/Thumbs.db", "coral/new/desktop.ini"]
    for path in clutter + ["coral/data/new.txt"] { write_file("tree/{path}", path) }
    expect run_command(accept_bob) == refused("coral/data/new.txt: the listing has no row for it")

    remove_file("tree/coral/data/new.txt")
    expect run_command(accept_bob)
      == CommandResult { stdout: "moved coral to to/bob/from-ann/coral\n" }
    for path in clutter { expect read_file("to/bob/from-ann/{path}") == path }
  })
}

test "an empty folder still moves once someone has browsed it" with scenarios {
  with_browsed("", ["unknown.txt"], () => {
    on_disk(() => io.make_folders("tree/coral/empty"))
    expect run_command(plan_share).exit_code == 0
    write_file("tree/coral/empty/.DS_Store", "late")
    expect run_command(accept_bob).exit_code == 0
    expect read_file("to/bob/from-ann/coral/empty/.DS_Store") == "late"
  })
}

test "late clutter that the successor mustn't get stops its folder" with scenarios {
  (row, decision, reason) = each(
    ("coral/x,ann,cy,,,,", "", "its successor isn't allowed to read it"),
    ("coral/x,ann,*,,personal,,", "", "it's personal"),
    ("", "hold,coral/x/.DS_Store,,", "IT has put a hold on it"),
    ("", "decline,coral/x,,bob", "its successor declined it"),
  )

  with_browsed(row, [], () => {
    expect run_command(plan_share).exit_code == 0
    write_file("tree/coral/x/.DS_Store", "")
    write_decisions(decision)
    expect run_command("{accept_bob} {decided}") == refused("coral/x/.DS_Store: {reason}")
  })
}

test "late clutter is only sealed if it's personal" with scenarios {
  with_browsed("", ["Private/p.txt", "tax/private.txt"], () => {
    expect run_command(plan_share).exit_code == 0
    for folder in ["Private", "tax"] { write_file("tree/coral/{folder}/.DS_Store", "late") }
    expect run_command(seal_only) == refused("coral/tax/.DS_Store: it isn't personal")
    expect run_command("{seal_only} --except coral/tax").exit_code == 0
    expect read_file("vault/personal-ann/coral/Private/.DS_Store") == "late"
  })
}

test "a file that has lost its row isn't handed over by itself as clutter" with scenarios {
  with_browsed("coral/Thumbs.db,ann,*,,,,", ["Thumbs.db", "unknown.txt"], () => {
    expect run_command(plan_share).exit_code == 0
    write_listing(browsed_rows)
    expect run_command(accept_bob) == refused("coral/Thumbs.db: the listing has no row for it")
  })
}

type Spots = List<Spot> where it.size <= 4

test "wherever there's clutter, before the plan or after it, apply moves all that was accepted" (
  top: Top,
  things: Things,
  browsed: Spots,
) with scenarios {
  set_time_limit(120s)
  with_drawn_share(top, things, () => {
    for spot in browsed { write_file("tree/{spot.prefix}.DS_Store", "early") }
    (command, moves) = plan_everything()

    var links = Set<Text>()
    for at, (spot, thing) in things {
      if thing is :link { links.add("{spot.prefix}{at}") }
    }

    // Someone then browses each folder that's to be handed over.
    for path, contents in contents_of("tree") {
      is_handed_over = moves.any(move => {
        move.destination is :successor(_) and "tree/{path}/".starts_with("{old_path_of(move)}/")
      })

      if is_handed_over and contents is none and not links.has(path) {
        write_file("tree/{path}/Thumbs.db", "late")
      }
    }

    before = contents_of(".")
    expect_report(run_command(command), "moved", moves)
    expect_carried_out(moves, before, contents_of("."))
  })
}
