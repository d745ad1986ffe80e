// IT's decisions: holds, declines and gives.
import file_details
import server/scenarios { CommandResult, main_host, run_command }
import ./helpers/commands { about_row, apply_command, decided, plan_command, refused, stopped }
import ./helpers/department { all_moved, apply_all, unmoved, whereabouts, with_plan }
import ./helpers/drawn_shares { Spot, Things, Top, with_drawn_share }
import ./helpers/machine { contents_of, on_disk, write_decisions }
import ./helpers/outcomes {
  expect_carried_out, expect_report, new_path_of, old_path_of, plan_everything,
}
import ./helpers/shares { plan_share, with_coral }

test "all that a hold covers stays, even the leaver's personal material" with scenarios {
  rows = "coral,ann,@coral,coral,,,\ncoral/a.txt,ann,*,,,,\ncoral/contracts/c.txt,ann,*,,,,\n"
  files: List<Text> = [
    "a.txt",
    "contracts/c.txt",
    "contracts/Personal/p.txt",
    "contracts/new.txt",
    "Private/d.txt",
    "unknown.txt",
  ]

  with_coral(rows, files, () => {
    write_decisions("hold,coral/contracts,,\ngive,coral/contracts/c.txt,,cy\n")
    held = CommandResult {
      stdout: """
        Handover of ann's folders, planned on 2026-01-05
        6 files: 1 in 1 packet, 1 to seal, 4 held

        Packet for bob: 1 file
          coral/a.txt
          Why, for the rest of project coral (1 of 1 file):
            - leads the project
            - has the same manager as the leaver
            - may already read all of it, so it stays together

        Personal, for the sealed holding area: 1 file
          coral/Private/ (1 file)

        Held in place, as IT decided: 3 files
          coral/contracts/ (3 files)

        Held in place, as the listing doesn't say who may read it: 1 file
          coral/unknown.txt

        """,
    }

    expect run_command("{plan_share} {decided}") == held
    expect run_command("show plan.json") == held
    expect run_command("{apply_command} --accept bob --to to {decided}")
      == CommandResult { stdout: "moved coral/a.txt to to/bob/from-ann/coral/a.txt\n" }
  })
}

test "an older plan can't move or seal what has been held since" with scenarios {
  (row, path) = each(
    ("hold,ann/coral/dives/2.csv,,", "ann/coral/dives/2.csv"),
    ("hold,ann/coral/Personal,,", "ann/coral/Personal/cv.txt"),
    ("hold,,kelp,", "lab/kelp/map.txt"),
    ("hold,lab,,", "lab/kelp/map.txt"),
  )

  with_plan(() => {
    write_decisions(row)
    expect run_command("{apply_all} {decided}") == refused("{path}: IT has put a hold on it")
    expect whereabouts() == unmoved
  })
}

test "a hold that isn't found as it's spelled stops either command" with scenarios {
  with_plan(() => {
    main_host().edit_disk(disk => { disk.ignores_case = true })
    on_disk(() => file_details.make_symlink("ann", "tree/old"))

    path = each("ann/gone", "ann/Coral", "ann/new.txt/x", "old/coral")
    write_decisions("hold,old,,\nhold,{path},,")
    before = contents_of(".")
    expect run_command("{each("{plan_command} --out plan.json", apply_all)} {decided}")
      == stopped(2, "decisions.csv, line 3: {path} wasn't found in the tree")
    expect contents_of(".") == before
  })
}

test "what's declined goes to someone else, or is held if nobody else may read it" with scenarios {
  rows = """
    coral,ann,@coral,coral,,,
    coral/a.txt,ann,*,,,,
    coral/data/d1.txt,ann,*,,,,
    coral/reviews/r.txt,ann,bob,,,,
    coral/keys.txt,ann,,,,,
    """
  files: List<Text> = ["a.txt", "data/d1.txt", "reviews/r.txt", "keys.txt"]
  with_coral(rows, files, () => {
    write_decisions("decline,.,,bob\ngive,,coral,bob\n")
    expect run_command("{plan_share} {decided}") == CommandResult {
      stdout: """
        Handover of ann's folders, planned on 2026-01-05
        4 files: 2 in 1 packet, 0 to seal, 2 held

        Packet for cy: 2 files
          coral/a.txt
          coral/data/ (1 file)
          Why, for project coral (2 of 4 files):
            - is on the project's roster
            - reported to the leaver
            - may already read the most of it

        Held in place, as those who may read it declined: 1 file
          coral/reviews/ (1 file)

        Held in place, as no suitable colleague may read it: 1 file
          coral/keys.txt

        """,
      stderr: about_row(3, "bob may not read 1 file"),
    }
  })
}

test "a later keeper is said to take what the first declined" with scenarios {
  rows = """
    coral,ann,@coral,coral,,,
    coral/a.txt,ann,*,,,,
    coral/admin/b.txt,ann,*,,,,
    coral/data/d1.txt,ann,bob,,,,
    coral/data/d2.txt,ann,bob,,,,
    """
  files: List<Text> = ["a.txt", "admin/b.txt", "data/d1.txt", "data/d2.txt"]
  with_coral(rows, files, () => {
    write_decisions("decline,coral/admin,,bob\ngive,coral/ad,,cy\n")
    expect run_command("{plan_share} {decided}") == CommandResult {
      stdout: """
        Handover of ann's folders, planned on 2026-01-05
        4 files: 4 in 2 packets, 0 to seal, 0 held

        Packet for bob: 3 files
          coral/a.txt
          coral/data/ (2 files)
          Why, for project coral (3 of 4 files):
            - leads the project
            - has the same manager as the leaver
            - may already read the most of it

        Packet for cy: 1 file
          coral/admin/ (1 file)
          Why, for project coral (1 of 4 files):
            - is on the project's roster
            - reported to the leaver
            - takes parts that bob declined

        """,
      stderr: about_row(3, "covers nothing"),
    }
  })
}

test "an older plan can't give anyone what they have declined since" with scenarios {
  with_plan(() => {
    write_decisions(each("decline,,kelp,dee", "decline,lab/kelp/map.txt,,dee", "decline,.,,dee"))
    expect run_command("{apply_all} {decided}")
      == refused("lab/kelp/map.txt: its successor declined it")
    expect whereabouts() == unmoved

    // Nobody declines for someone else, or stops the sealing.
    write_decisions("decline,lab,,cy\ndecline,ann,,dee\ndecline,.,,ann\ndecline,gone,,mia")
    run = run_command("{apply_all} {decided}")
    expect (run.exit_code, run.stderr) == (0, "")
    expect whereabouts() == all_moved

    write_decisions("decline,.,,dee")
    expect run_command("{apply_command} --accept dee --to out {decided}")
      == CommandResult { stdout: "already moved lab/kelp to out/dee/from-ann/lab/kelp\n" }
  })
}

const given_preview = """
  Handover of ann's folders, planned on 2026-01-05
  6 files: 5 in 3 packets, 1 to seal, 0 held

  Packet for bob: 1 file
    coral/reviews/ (1 file)
    Why, for the rest of project coral (1 of 1 file):
      - leads the project
      - has the same manager as the leaver
      - may already read all of it, so it stays together

  Packet for cy: 2 files
    coral/data/ (2 files)
    Why, for path coral/data (2 of 2 files):
      - was chosen by IT

  Packet for dee: 2 files
    coral/a.txt
    coral/paper/ (1 file)
    Why, for project coral (2 of 5 files):
      - was chosen by IT

  Personal, for the sealed holding area: 1 file
    coral/Private/ (1 file)

  """

fn with_gifts(scene: fn()) {
  rows = """
    coral,ann,@coral;dee,coral,,,
    coral/a.txt,ann,*,,,,
    coral/paper/p.txt,ann,*,,,,
    coral/data/d1.txt,ann,*,,,,
    coral/data/d2.txt,ann,*,,,,
    coral/reviews/r.txt,ann,bob,,,,
    coral/Private/d.txt,ann,*,,,,
    """
  files: List<Text> = [
    "a.txt",
    "paper/p.txt",
    "data/d1.txt",
    "data/d2.txt",
    "reviews/r.txt",
    "Private/d.txt",
  ]

  with_coral(rows, files, () => {
    write_decisions("give,,Coral,Dee\ngive,coral/data,,cy\n")
    scene()
  })
}

test "a give hands over what its person may read, and the last row wins" with scenarios {
  with_gifts(() => {
    expect run_command("{plan_share} {decided} {each("", "--max-keepers 1")}")
      == CommandResult { stdout: given_preview, stderr: about_row(2, "dee may not read 1 file") }

    accept_cy = "{apply_command} --accept cy --to to {decided}"
    write_decisions("hold,coral/data/d2.txt,,\n")
    expect run_command(accept_cy) == refused("coral/data/d2.txt: IT has put a hold on it")
    write_decisions("give,coral/data,,cy\nhold,coral/data/d3.txt,,\n")
    expect run_command(accept_cy)
      == stopped(2, "decisions.csv, line 3: coral/data/d3.txt wasn't found in the tree")

    // A give only takes effect through a new plan.
    write_decisions("give,coral/data,,dee\n")
    expect run_command(accept_cy)
      == CommandResult { stdout: "moved coral/data to to/cy/from-ann/coral/data\n" }
  })
}

test "gifts are explained in the rows' order, and before other reasons" with scenarios {
  with_gifts(() => {
    write_decisions("""
      give,.,,bob
      give,coral/a.txt,,bob
      give,./coral//paper/,,bob
      give,coral/a.txt,,bob
      decline,coral/data,,bob
      """)
    expect run_command("{plan_share} {decided}").stdout.contains("""
      Packet for bob: 3 files
        coral/a.txt
        coral/paper/ (1 file)
        coral/reviews/ (1 file)
        Why, for path . (1 of 5 files):
          - was chosen by IT
        Why, for path coral/paper (1 of 1 file):
          - was chosen by IT
        Why, for path coral/a.txt (1 of 1 file):
          - was chosen by IT

      Packet for cy: 2 files
      """)

    write_decisions("give,coral/reviews,,bob")
    expect run_command("{plan_share} {decided}").stdout.contains("""
        Why, for path coral/reviews (1 of 1 file):
          - was chosen by IT
        Why, for the rest of project coral (4 of 4 files):
      """)
  })
}

test "a give to someone with a leaving date stops either command" with scenarios {
  with_gifts(() => {
    expect run_command("{plan_share} {decided}").exit_code == 0
    write_decisions("give,,coral,eli\n")
    expect run_command("{each(Text(plan_share), "{apply_command} --accept cy --to to")} {decided}")
      == stopped(2, "decisions.csv, line 2: eli has a leaving date")
  })
}

// Each drawn row is about one drawn thing, by its own path, its folder's or its project.
table Verdict  | word: Str | person: Str {
  hold         | "hold"    | ""
  bob_declines | "decline" | "bob"
  mia_declines | "decline" | "mia"
  give_to_bob  | "give"    | "bob"
  give_to_cy   | "give"    | "cy"
}

type Reach = thing | folder | project
type Rulings = List<(Verdict, u8, Reach)> where it.size <= 4

table project_at(spot: Spot) -> Str {
  :coral => "coral"
  :kelp  => "kelp"
  else   => ""
}

// Writes the decisions, and returns each folder that they bar a thing from, with the thing's path.
fn write_rulings(things: Things, rulings: Rulings) -> List<(Text, Text)> {
  var rows = "", barred = List<(Text, Text)>()
  for (verdict, pick, reach) in rulings {
    if things.is_empty() { break }
    about = Int(pick) % things.size
    spot = things[about].0
    project = if reach is :project { project_at(spot) } else { "" }
    path = if reach is :thing { "{spot.prefix}{about}" } else { "{spot.prefix}" }
    cells = if project == "" { "./{path}," } else { ",{project}" }
    rows.add("{verdict.word},{cells},{verdict.person}\n")

    for at, (other, _) in things {
      is_covered = if project != "" {
        other == spot
      } else if reach is :thing {
        at == about
      } else {
        other.prefix.starts_with(path)
      }

      if not is_covered or verdict.word == "give" { continue }
      homes: List<Text> = if verdict is :hold {
        ["to/", "vault/"]
      } else {
        ["to/{verdict.person}/"]
      }

      for home in homes { barred.push((home, "/{other.prefix}{at}")) }
    }
  }

  write_decisions(rows)
  barred
}

test "nothing held moves and nobody gets what they declined, whether or not the plan knew" (
  top: Top,
  things: Things,
  rulings: Rulings,
  is_older_plan: Bool,
) with scenarios {
  set_time_limit(120s)
  with_drawn_share(top, things, () => {
    barred = write_rulings(things, rulings)
    (command, moves) = plan_everything(if is_older_plan { "" } else { decided })
    is_overruled = barred.any(((home, path)) => {
      moves.any(move => {
        new_path_of(move).starts_with(home) and "tree{path}/".starts_with("{old_path_of(move)}/")
      })
    })

    before = contents_of(".")
    run = run_command("{command} {decided}")
    if is_overruled {
      expect is_older_plan and run.exit_code == 1
      expect contents_of(".") == before
    } else {
      expect_report(run, "moved", moves)
      expect_carried_out(moves, before, contents_of("."))
    }
  })
}
