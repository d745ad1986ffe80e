// These tests run the real main on a simulated machine, whose date is 2027-03-01.
import file_details
import io
import system
import server/scenarios {
  CommandResult, main_host, read_file, remove_file, run_command, write_file,
}
import ./end_to_end/helpers/commands {
  about_row, apply_command, decided, marked, note_heading, plan_command, refused, seal_only,
  sealing_line, stopped,
}
import ./end_to_end/helpers/department { all_moved, apply_all, unmoved, whereabouts, with_plan }
import ./end_to_end/helpers/drawn_shares { Spot, Things, Top, spot_rows, with_drawn_share }
import ./end_to_end/helpers/machine {
  contents_of, fate_sealed, fate_to, on_disk, put_obstacle, saved_file, saved_folder,
  write_decisions, write_listing, write_plan,
}
import ./end_to_end/helpers/outcomes {
  expect_carried_out, expect_complete_handover, expect_report, new_path_of, old_path_of,
  plan_everything,
}
import ./end_to_end/helpers/shares {
  accept_bob, coral_rosters, coral_rows, plan_share, share_staff, top_note, with_coral, with_share,
}

// Starts a machine that has these records and this tree. Each file of the tree holds its own path.
pub fn with_machine(staff: Str, rosters: Str, rows: Str, files: [Text], scene: fn()) {
  scenarios.run(main, autostart: false, () => {
    write_file("staff.csv", staff)
    write_file("rosters.csv", rosters)
    write_listing(rows)
    for path in files { write_file("tree/{path}", path) }
    scene()
  })
}

test "a file in the top is sealed, and the note doesn't name it" with scenarios {
  with_share(".,ann,*,,,,\n", ["private.txt"], () => {
    expect run_command(plan_share).exit_code == 0
    expect run_command("{apply_command} --seal vault")
      == CommandResult { stdout: "moved private.txt to vault/personal-ann/private.txt\n" }
    expect read_file(top_note) == "{note_heading}{sealing_line}"
  })
}

const cys_rows = "{coral_rows}coral/cy,cy,@coral,,,,\ncoral/cy/run.txt,cy,@coral,,,,\n"
const cys_diary = "coral/cy/Private/diary.txt"

const cys_packet = """
  Packet for cy: 2 files
    coral/a.txt
    coral/cy/run.txt
    Why, for project coral (2 of 2 files):
      - is on the project's roster
      - owns 1 file here
      - reported to the leaver
      - may already read all of it, so it stays together
  """

fn with_cys_diary(scene: fn()) {
  rows = "{cys_rows}coral/cy/Private,cy,,,,,\n{cys_diary},cy,,,,cy,2026-01-04\n"
  with_share(rows, ["coral/a.txt", "coral/cy/run.txt", cys_diary], () => {
    write_file("rosters.csv", coral_rosters)
    scene()
  })
}

test "a colleague's private folder stays where it is" with scenarios {
  with_cys_diary(() => {
    held = CommandResult {
      stdout: """
        Handover of ann's folders, planned on 2026-01-05
        3 files: 2 in 1 packet, 0 to seal, 1 held

        {cys_packet}

        Held in place, as it's a colleague's personal material: 1 file
          coral/cy/Private/ (1 file)

        """,
    }

    expect run_command(plan_share) == held
    expect run_command("show plan.json") == held
    expect run_command("{apply_command} --accept cy --to to --seal vault").exit_code == 0
    expect read_file("tree/{cys_diary}") == cys_diary
    expect contents_of("vault").is_empty()
  })
}

test "personal material belongs to the owner of its outermost personal folder" with scenarios {
  rows = """
    coral/Personal,ann,bob,,,,
    coral/Personal/letter.txt,bob,ann,,,,
    coral/private.key,root,,,,,
    coral/cy/Private/gift.txt,ann,cy,,,,
    coral/diary.txt,dee,,,personal,,
    private,mia,*,,,,
    private/ann,ann,cy,,,,
    private/ann/Personal,cy,ann,,,,
    private/ann/Personal/p.txt,cy,ann,,,,
    """
  files: List<Text> = [
    "coral/a.txt",
    "coral/cy/run.txt",
    "coral/Personal/letter.txt",
    "coral/private.key",
    "coral/cy/Private/gift.txt",
    "coral/diary.txt",
    "coral/unknown.txt",
    "private/ann/Personal/p.txt",
  ]

  with_share("{cys_rows}{rows}", files, () => {
    write_file("staff.csv", "{share_staff}dee,mia,2031-06-30\n")
    write_file("rosters.csv", coral_rosters)
    expect run_command(plan_share) == CommandResult {
      stdout: """
        Handover of ann's folders, planned on 2026-01-05
        8 files: 2 in 1 packet, 3 to seal, 3 held

        {cys_packet}

        Personal, for the sealed holding area: 3 files
          coral/Personal/ (1 file)
          coral/private.key
          private/ann/ (1 file)

        Held in place, as the listing doesn't say who may read it: 1 file
          coral/unknown.txt

        Held in place, as it's a colleague's personal material: 2 files
          coral/cy/Private/ (1 file)
          coral/diary.txt

        """,
    }

    expect_complete_handover()
  })
}

test "an older plan can't seal a colleague's private folder" with scenarios {
  with_cys_diary(() => {
    write_plan("ann", [
      saved_file("coral/a.txt", fate_to("cy")),
      saved_folder("coral/cy/Private", fate_sealed),
    ])

    before = contents_of(".")
    expect run_command("{apply_command} --accept cy --to to --seal vault")
      == refused("{cys_diary}: it's a colleague's personal material")
    expect contents_of(".") == before
  })
}

// The drawn nests are folders inside one another, with a file in each. Anyone may own any of them.
table Owner | name_in_row: Str | is_colleague: Bool {
  unlisted  | ""               | false
  leaver    | "ann"            | false
  staying   | "bob"            | true
  gone      | "dee"            | true
  stranger  | "root"           | false
}

table Label  | word: Str | kind: Str {
  plain      | "x"       | ""
  named      | "Private" | ""
  marked     | "x"       | "personal"
  named_work | "Private" | "work"
}

data Nested { owner: Owner, label: Label }
type Nest = List<(Nested, Nested)> where it.size <= 4

fn Nested.row(self, path: Str) -> Text {
  if @owner is :unlisted { "" } else { "{path},{@owner.name_in_row},*,,{@label.kind},,\n" }
}

fn Nested.is_personal(self) -> Bool {
  if @owner is :unlisted or @label.kind == "" {
    @label.word == "Private"
  } else {
    @label is :marked
  }
}

// What's known on the way down a nest, from how it was drawn and without the rules' code.
data Descent { owner: Owner = :unlisted, personal_to: Owner? = none, is_anns: Bool = false }

fn Descent.enter(self, next: Nested, is_folder: Bool) -> Descent {
  owner = if next.owner is :unlisted { @owner } else { next.owner }
  var personal_to = @personal_to
  if personal_to is none and next.is_personal() { personal_to = owner }
  if personal_to is not none and is_folder and owner is :leaver and not @is_anns {
    personal_to = :leaver
  }

  Descent { owner, personal_to, is_anns: @is_anns or owner is :leaver }
}

fn Descent.may_be_sealed(self) -> Bool {
  @is_anns and @personal_to is some(owner) and not owner.is_colleague
}

data NestedFile { path: Text, descent: Descent, is_surveyed: Bool }

fn with_nest(nest: Nest, scene: fn([NestedFile])) {
  var rows = "spare,ann,*,,,,\n", prefix = "", above = Descent {}, files = List<NestedFile>()
  for (folder, file) in nest {
    rows.add(folder.row("{prefix}{folder.label.word}"))
    prefix.add("{folder.label.word}/")
    above = above.enter(folder, true)

    path = "{prefix}{file.label.word}.txt"
    rows.add(file.row(path))
    files.push(NestedFile { path, descent: above.enter(file, false), is_surveyed: above.is_anns })
  }

  with_share(rows, files.map(file => file.path) + ["spare/unlisted.txt"], () => {
    write_file("staff.csv", "{share_staff}dee,mia,2020-01-01\n")
    scene(files)
  })
}

test "whoever owns what, the leaver's personal material is sealed and nobody else's moves" (
  nest: Nest,
) with scenarios {
  set_time_limit(120s)
  with_nest(nest, files => {
    (command, _) = plan_everything()
    expect run_command(command).exit_code == 0
    for NestedFile { path, descent, is_surveyed } in files {
      is_sealed = read_file("vault/personal-ann/{path}") == path
      expect is_sealed == (is_surveyed and descent.may_be_sealed())
      if descent.personal_to is not none and not is_sealed {
        expect read_file("tree/{path}") == path
      }
    }
  })
}

test "whatever a plan says, only the leaver's personal material may be sealed" (nest: Nest)
    with scenarios {
  set_time_limit(120s)
  with_nest(nest, files => {
    // The spare folder is always refused, so apply says what it thinks of each file and moves none.
    paths = files.map(file => file.path) + ["spare"]
    write_plan("ann", paths.map(path => saved_file(path, fate_sealed)))

    run = run_command(seal_only)
    expect run.exit_code == 1
    for file in files {
      expect run.stderr.contains("can't move {file.path}: ") != file.descent.may_be_sealed()
    }
  })
}

test "all that a hold covers stays, even the leaver's personal material" with scenarios {
  rows = "coral,ann,@coral,coral,,,\ncoral/a.txt,ann,*,,,,\ncoral/contracts/c.txt,ann,*,,,,\n"
  files: List<Text> = [
    "a.txt",
    "contracts/c.txt",
    "contracts/Personal/p.txt",
    "contracts/new.txt",
    "Private/d.txt",
    "unknown.txt",
  ]

  with_coral(rows, files, () => {
    write_decisions("hold,coral/contracts,,\ngive,coral/contracts/c.txt,,cy\n")
    held = CommandResult {
      stdout: """
        Handover of ann's folders, planned on 2026-01-05
        6 files: 1 in 1 packet, 1 to seal, 4 held

        Packet for bob: 1 file
          coral/a.txt
          Why, for the rest of project coral (1 of 1 file):
            - leads the project
            - has the same manager as the leaver
            - may already read all of it, so it stays together

        Personal, for the sealed holding area: 1 file
          coral/Private/ (1 file)

        Held in place, as IT decided: 3 files
          coral/contracts/ (3 files)

        Held in place, as the listing doesn't say who may read it: 1 file
          coral/unknown.txt

        """,
    }

    expect run_command("{plan_share} {decided}") == held
    expect run_command("show plan.json") == held
    expect run_command("{apply_command} --accept bob --to to {decided}")
      == CommandResult { stdout: "moved coral/a.txt to to/bob/from-ann/coral/a.txt\n" }
  })
}

test "an older plan can't move or seal what has been held since" with scenarios {
  (row, path) = each(
    ("hold,ann/coral/dives/2.csv,,", "ann/coral/dives/2.csv"),
    ("hold,ann/coral/Personal,,", "ann/coral/Personal/cv.txt"),
    ("hold,,kelp,", "lab/kelp/map.txt"),
    ("hold,lab,,", "lab/kelp/map.txt"),
  )

  with_plan(() => {
    write_decisions(row)
    expect run_command("{apply_all} {decided}") == refused("{path}: IT has put a hold on it")
    expect whereabouts() == unmoved
  })
}

test "a hold that isn't found as it's spelled stops either command" with scenarios {
  with_plan(() => {
    main_host().edit_disk(disk => { disk.ignores_case = true })
    on_disk(() => file_details.make_symlink("ann", "tree/old"))

    path = each("ann/gone", "ann/Coral", "ann/new.txt/x", "old/coral")
    write_decisions("hold,old,,\nhold,{path},,")
    before = contents_of(".")
    expect run_command("{each("{plan_command} --out plan.json", apply_all)} {decided}")
      == stopped(2, "decisions.csv, line 3: {path} wasn't found in the tree")
    expect contents_of(".") == before
  })
}

test "what's declined goes to someone else, or is held if nobody else may read it" with scenarios {
  rows = """
    coral,ann,@coral,coral,,,
    coral/a.txt,ann,*,,,,
    coral/data/d1.txt,ann,*,,,,
    coral/reviews/r.txt,ann,bob,,,,
    coral/keys.txt,ann,,,,,
    """
  files: List<Text> = ["a.txt", "data/d1.txt", "reviews/r.txt", "keys.txt"]
  with_coral(rows, files, () => {
    write_decisions("decline,.,,bob\ngive,,coral,bob\n")
    expect run_command("{plan_share} {decided}") == CommandResult {
      stdout: """
        Handover of ann's folders, planned on 2026-01-05
        4 files: 2 in 1 packet, 0 to seal, 2 held

        Packet for cy: 2 files
          coral/a.txt
          coral/data/ (1 file)
          Why, for project coral (2 of 4 files):
            - is on the project's roster
            - reported to the leaver
            - may already read the most of it

        Held in place, as those who may read it declined: 1 file
          coral/reviews/ (1 file)

        Held in place, as no suitable colleague may read it: 1 file
          coral/keys.txt

        """,
      stderr: about_row(3, "bob may not read 1 file"),
    }
  })
}

test "a later keeper is said to take what the first declined" with scenarios {
  rows = """
    coral,ann,@coral,coral,,,
    coral/a.txt,ann,*,,,,
    coral/admin/b.txt,ann,*,,,,
    coral/data/d1.txt,ann,bob,,,,
    coral/data/d2.txt,ann,bob,,,,
    """
  files: List<Text> = ["a.txt", "admin/b.txt", "data/d1.txt", "data/d2.txt"]
  with_coral(rows, files, () => {
    write_decisions("decline,coral/admin,,bob\ngive,coral/ad,,cy\n")
    expect run_command("{plan_share} {decided}") == CommandResult {
      stdout: """
        Handover of ann's folders, planned on 2026-01-05
        4 files: 4 in 2 packets, 0 to seal, 0 held

        Packet for bob: 3 files
          coral/a.txt
          coral/data/ (2 files)
          Why, for project coral (3 of 4 files):
            - leads the project
            - has the same manager as the leaver
            - may already read the most of it

        Packet for cy: 1 file
          coral/admin/ (1 file)
          Why, for project coral (1 of 4 files):
            - is on the project's roster
            - reported to the leaver
            - takes parts that bob declined

        """,
      stderr: about_row(3, "covers nothing"),
    }
  })
}

test "an older plan can't give anyone what they have declined since" with scenarios {
  with_plan(() => {
    write_decisions(each("decline,,kelp,dee", "decline,lab/kelp/map.txt,,dee", "decline,.,,dee"))
    expect run_command("{apply_all} {decided}")
      == refused("lab/kelp/map.txt: its successor declined it")
    expect whereabouts() == unmoved

    // Nobody declines for someone else, or stops the sealing.
    write_decisions("decline,lab,,cy\ndecline,ann,,dee\ndecline,.,,ann\ndecline,gone,,mia")
    run = run_command("{apply_all} {decided}")
    expect (run.exit_code, run.stderr) == (0, "")
    expect whereabouts() == all_moved

    write_decisions("decline,.,,dee")
    expect run_command("{apply_command} --accept dee --to out {decided}")
      == CommandResult { stdout: "already moved lab/kelp to out/dee/from-ann/lab/kelp\n" }
  })
}

const given_preview = """
  Handover of ann's folders, planned on 2026-01-05
  6 files: 5 in 3 packets, 1 to seal, 0 held

  Packet for bob: 1 file
    coral/reviews/ (1 file)
    Why, for the rest of project coral (1 of 1 file):
      - leads the project
      - has the same manager as the leaver
      - may already read all of it, so it stays together

  Packet for cy: 2 files
    coral/data/ (2 files)
    Why, for path coral/data (2 of 2 files):
      - was chosen by IT

  Packet for dee: 2 files
    coral/a.txt
    coral/paper/ (1 file)
    Why, for project coral (2 of 5 files):
      - was chosen by IT

  Personal, for the sealed holding area: 1 file
    coral/Private/ (1 file)

  """

fn with_gifts(scene: fn()) {
  rows = """
    coral,ann,@coral;dee,coral,,,
    coral/a.txt,ann,*,,,,
    coral/paper/p.txt,ann,*,,,,
    coral/data/d1.txt,ann,*,,,,
    coral/data/d2.txt,ann,*,,,,
    coral/reviews/r.txt,ann,bob,,,,
    coral/Private/d.txt,ann,*,,,,
    """
  files: List<Text> = [
    "a.txt",
    "paper/p.txt",
    "data/d1.txt",
    "data/d2.txt",
    "reviews/r.txt",
    "Private/d.txt",
  ]

  with_coral(rows, files, () => {
    write_decisions("give,,Coral,Dee\ngive,coral/data,,cy\n")
    scene()
  })
}

test "a give hands over what its person may read, and the last row wins" with scenarios {
  with_gifts(() => {
    expect run_command("{plan_share} {decided} {each("", "--max-keepers 1")}")
      == CommandResult { stdout: given_preview, stderr: about_row(2, "dee may not read 1 file") }

    accept_cy = "{apply_command} --accept cy --to to {decided}"
    write_decisions("hold,coral/data/d2.txt,,\n")
    expect run_command(accept_cy) == refused("coral/data/d2.txt: IT has put a hold on it")
    write_decisions("give,coral/data,,cy\nhold,coral/data/d3.txt,,\n")
    expect run_command(accept_cy)
      == stopped(2, "decisions.csv, line 3: coral/data/d3.txt wasn't found in the tree")

    // A give only takes effect through a new plan.
    write_decisions("give,coral/data,,dee\n")
    expect run_command(accept_cy)
      == CommandResult { stdout: "moved coral/data to to/cy/from-ann/coral/data\n" }
  })
}

test "gifts are explained in the rows' order, and before other reasons" with scenarios {
  with_gifts(() => {
    write_decisions("""
      give,.,,bob
      give,coral/a.txt,,bob
      give,./coral//paper/,,bob
      give,coral/a.txt,,bob
      decline,coral/data,,bob
      """)
    expect run_command("{plan_share} {decided}").stdout.contains("""
      Packet for bob: 3 files
        coral/a.txt
        coral/paper/ (1 file)
        coral/reviews/ (1 file)
        Why, for path . (1 of 5 files):
          - was chosen by IT
        Why, for path coral/paper (1 of 1 file):
          - was chosen by IT
        Why, for path coral/a.txt (1 of 1 file):
          - was chosen by IT

      Packet for cy: 2 files
      """)

    write_decisions("give,coral/reviews,,bob")
    expect run_command("{plan_share} {decided}").stdout.contains("""
        Why, for path coral/reviews (1 of 1 file):
          - was chosen by IT
        Why, for the rest of project coral (4 of 4 files):
      """)
  })
}

test "a give to someone with a leaving date stops either command" with scenarios {
  with_gifts(() => {
    expect run_command("{plan_share} {decided}").exit_code == 0
    write_decisions("give,,coral,eli\n")
    expect run_command("{each(Text(plan_share), "{apply_command} --accept cy --to to")} {decided}")
      == stopped(2, "decisions.csv, line 2: eli has a leaving date")
  })
}

// Each drawn row is about one drawn thing, by its own path, its folder's or its project.
table Verdict  | word: Str | person: Str {
  hold         | "hold"    | ""
  bob_declines | "decline" | "bob"
  mia_declines | "decline" | "mia"
  give_to_bob  | "give"    | "bob"
  give_to_cy   | "give"    | "cy"
}

type Reach = thing | folder | project
type Rulings = List<(Verdict, u8, Reach)> where it.size <= 4

table project_at(spot: Spot) -> Str {
  :coral => "coral"
  :kelp  => "kelp"
  else   => ""
}

// Writes the decisions, and returns each folder that they bar a thing from, with the thing's path.
fn write_rulings(things: Things, rulings: Rulings) -> List<(Text, Text)> {
  var rows = "", barred = List<(Text, Text)>()
  for (verdict, pick, reach) in rulings {
    if things.is_empty() { break }
    about = Int(pick) % things.size
    spot = things[about].0
    project = if reach is :project { project_at(spot) } else { "" }
    path = if reach is :thing { "{spot.prefix}{about}" } else { "{spot.prefix}" }
    cells = if project == "" { "./{path}," } else { ",{project}" }
    rows.add("{verdict.word},{cells},{verdict.person}\n")

    for at, (other, _) in things {
      is_covered = if project != "" {
        other == spot
      } else if reach is :thing {
        at == about
      } else {
        other.prefix.starts_with(path)
      }

      if not is_covered or verdict.word == "give" { continue }
      homes: List<Text> = if verdict is :hold {
        ["to/", "vault/"]
      } else {
        ["to/{verdict.person}/"]
      }

      for home in homes { barred.push((home, "/{other.prefix}{at}")) }
    }
  }

  write_decisions(rows)
  barred
}

test "nothing held moves and nobody gets what they declined, whether or not the plan knew" (
  top: Top,
  things: Things,
  rulings: Rulings,
  is_older_plan: Bool,
) with scenarios {
  set_time_limit(120s)
  with_drawn_share(top, things, () => {
    barred = write_rulings(things, rulings)
    (command, moves) = plan_everything(if is_older_plan { "" } else { decided })
    is_overruled = barred.any(((home, path)) => {
      moves.any(move => {
        new_path_of(move).starts_with(home) and "tree{path}/".starts_with("{old_path_of(move)}/")
      })
    })

    before = contents_of(".")
    run = run_command("{command} {decided}")
    if is_overruled {
      expect is_older_plan and run.exit_code == 1
      expect contents_of(".") == before
    } else {
      expect_report(run, "moved", moves)
      expect_carried_out(moves, before, contents_of("."))
    }
  })
}

const browsed_rows =
  "coral,ann,@coral,coral,,,\ncoral/a.txt,ann,*,,,,\ncoral/data/d.txt,ann,*,,,,\n"

// The folder coral has two listed files, which go to Bob, and these others.
fn with_browsed(rows: Str, files: [Text], scene: fn()) {
  with_coral("{browsed_rows}{rows}", files + ["a.txt", "data/d.txt"], scene)
}

test "clutter that appears after the plan moves with its folder, and no other new file does"
    with scenarios {
  with_browsed("", [], () => {
    expect run_command(plan_share).exit_code == 0
    clutter: List<Text> = ["coral/.DS_Store", "coral/data/Thumbs.db", "coral/new/desktop.ini"]
    for path in clutter + ["coral/data/new.txt"] { write_file("tree/{path}", path) }
    expect run_command(accept_bob) == refused("coral/data/new.txt: the listing has no row for it")

    remove_file("tree/coral/data/new.txt")
    expect run_command(accept_bob)
      == CommandResult { stdout: "moved coral to to/bob/from-ann/coral\n" }
    for path in clutter { expect read_file("to/bob/from-ann/{path}") == path }
  })
}

test "an empty folder still moves once someone has browsed it" with scenarios {
  with_browsed("", ["unknown.txt"], () => {
    on_disk(() => io.make_folders("tree/coral/empty"))
    expect run_command(plan_share).exit_code == 0
    write_file("tree/coral/empty/.DS_Store", "late")
    expect run_command(accept_bob).exit_code == 0
    expect read_file("to/bob/from-ann/coral/empty/.DS_Store") == "late"
  })
}

test "late clutter that the successor mustn't get stops its folder" with scenarios {
  (row, decision, reason) = each(
    ("coral/x,ann,cy,,,,", "", "its successor isn't allowed to read it"),
    ("coral/x,ann,*,,personal,,", "", "it's personal"),
    ("", "hold,coral/x/.DS_Store,,", "IT has put a hold on it"),
    ("", "decline,coral/x,,bob", "its successor declined it"),
  )

  with_browsed(row, [], () => {
    expect run_command(plan_share).exit_code == 0
    write_file("tree/coral/x/.DS_Store", "")
    write_decisions(decision)
    expect run_command("{accept_bob} {decided}") == refused("coral/x/.DS_Store: {reason}")
  })
}

test "late clutter is only sealed if it's personal" with scenarios {
  with_browsed("", ["Private/p.txt", "tax/private.txt"], () => {
    expect run_command(plan_share).exit_code == 0
    for folder in ["Private", "tax"] { write_file("tree/coral/{folder}/.DS_Store", "late") }
    expect run_command(seal_only) == refused("coral/tax/.DS_Store: it isn't personal")
    expect run_command("{seal_only} --except coral/tax").exit_code == 0
    expect read_file("vault/personal-ann/coral/Private/.DS_Store") == "late"
  })
}

test "a file that has lost its row isn't handed over by itself as clutter" with scenarios {
  with_browsed("coral/Thumbs.db,ann,*,,,,", ["Thumbs.db", "unknown.txt"], () => {
    expect run_command(plan_share).exit_code == 0
    write_listing(browsed_rows)
    expect run_command(accept_bob) == refused("coral/Thumbs.db: the listing has no row for it")
  })
}

test "clutter in a personal top is sealed by itself" with scenarios {
  with_share(".,ann,*,,personal,,\n", [".DS_Store"], () => {
    expect run_command(plan_share).exit_code == 0
    expect run_command(seal_only)
      == CommandResult { stdout: "moved .DS_Store to vault/personal-ann/.DS_Store\n" }
  })
}

test "a folder is planned and moved whole, with its clutter" with scenarios {
  clutter: List<Text> = [".DS_Store", "data/Thumbs.db", "photos/desktop.ini"]
  with_browsed("", clutter, () => {
    expect run_command(plan_share) == CommandResult {
      stdout: """
        Handover of ann's folders, planned on 2026-01-05
        5 files: 5 in 1 packet, 0 to seal, 0 held

        Packet for bob: 5 files
          coral/ (5 files)
          Why, for project coral (2 of 2 files):
            - leads the project
            - has the same manager as the leaver
            - may already read all of it, so it stays together

        """,
    }

    expect run_command(accept_bob)
      == CommandResult { stdout: "moved coral to to/bob/from-ann/coral\n" }
    for file in clutter {
      expect read_file("to/bob/from-ann/coral/{file}") == "coral/{file}"
    }
  })
}

test "clutter in a split folder is held, and has no say in who's chosen" with scenarios {
  files: List<Text> = [
    ".DS_Store",
    "data/e.txt",
    "data/.DS_Store",
    "paper/p.txt",
    "paper/.DS_Store",
    "paper/Thumbs.db",
    "paper/desktop.ini",
    "photos/Thumbs.db",
  ]

  with_browsed("coral/data/e.txt,ann,bob,,,,\ncoral/paper/p.txt,ann,cy,,,,\n", files, () => {
    expect run_command(plan_share) == CommandResult {
      stdout: """
        Handover of ann's folders, planned on 2026-01-05
        10 files: 8 in 2 packets, 0 to seal, 2 held

        Packet for bob: 4 files
          coral/a.txt
          coral/data/ (3 files)
          Why, for project coral (3 of 4 files):
            - leads the project
            - has the same manager as the leaver
            - may already read the most of it

        Packet for cy: 4 files
          coral/paper/ (4 files)
          Why, for project coral (1 of 4 files):
            - is on the project's roster
            - reported to the leaver
            - may already read parts that bob may not

        Held in place, as the listing doesn't say who may read it: 2 files
          coral/.DS_Store
          coral/photos/ (1 file)

        """,
    }
  })
}

test "clutter is held beside a held file or by itself, and a listed Thumbs.db is work"
    with scenarios {
  files: List<Text> = ["data/thumbs.db", "data/.DS_Store", "maps/Thumbs.db", "maps/.DS_Store"]
  with_browsed("coral/maps/Thumbs.db,ann,*,,,,\nscans,ann,*,,,,\n", files, () => {
    write_file("tree/scans/.DS_Store", "")
    expect run_command(plan_share) == CommandResult {
      stdout: """
        Handover of ann's folders, planned on 2026-01-05
        7 files: 4 in 1 packet, 0 to seal, 3 held

        Packet for bob: 4 files
          coral/a.txt
          coral/data/d.txt
          coral/maps/ (2 files)
          Why, for project coral (3 of 3 files):
            - leads the project
            - has the same manager as the leaver
            - may already read all of it, so it stays together

        Held in place, as the listing doesn't say who may read it: 3 files
          coral/data/.DS_Store
          coral/data/thumbs.db
          scans/ (1 file)

        """,
    }
  })
}

type Spots = List<Spot> where it.size <= 4

test "wherever there's clutter, before the plan or after it, apply moves all that was accepted" (
  top: Top,
  things: Things,
  browsed: Spots,
) with scenarios {
  set_time_limit(120s)
  with_drawn_share(top, things, () => {
    for spot in browsed { write_file("tree/{spot.prefix}.DS_Store", "early") }
    (command, moves) = plan_everything()

    var links = Set<Text>()
    for at, (spot, thing) in things {
      if thing is :link { links.add("{spot.prefix}{at}") }
    }

    // Someone then browses each folder that's to be handed over.
    for path, contents in contents_of("tree") {
      is_handed_over = moves.any(move => {
        move.destination is :successor(_) and "tree/{path}/".starts_with("{old_path_of(move)}/")
      })

      if is_handed_over and contents is none and not links.has(path) {
        write_file("tree/{path}/Thumbs.db", "late")
      }
    }

    before = contents_of(".")
    expect_report(run_command(command), "moved", moves)
    expect_carried_out(moves, before, contents_of("."))
  })
}

test "a file whose hold is lifted is sealed beside what was sealed before" with scenarios {
  files: List<Text> = ["a.txt", "Personal/case.txt", "Personal/cv.txt"]
  with_coral(coral_rows, files, () => {
    write_decisions("hold,coral/Personal/case.txt,,")
    expect run_command("{plan_share} {decided}").exit_code == 0
    expect run_command("{seal_only} {decided}").exit_code == 0
    expect run_command(plan_share).exit_code == 0

    sealed = "vault/personal-ann/coral/Personal"
    write_file("{sealed}/case.txt", "something else")
    expect run_command(seal_only)
      == refused("coral/Personal/case.txt: {sealed}/case.txt already exists")
    remove_file("{sealed}/case.txt")

    for verb in ["moved", "already moved"] {
      expect run_command(seal_only) == CommandResult {
        stdout: "{verb} coral/Personal/FORWARDED-ann.txt to {sealed}/FORWARDED-ann.txt\n"
          + "{verb} coral/Personal/case.txt to {sealed}/case.txt\n",
      }

      for name in ["case.txt", "cv.txt"] {
        expect read_file("{sealed}/{name}") == "coral/Personal/{name}"
      }

      expect read_file("tree/coral/Personal/FORWARDED-ann.txt") == "{note_heading}{sealing_line}"
    }
  })
}

test "a personal folder is split as far down as its note, and no further" with scenarios {
  personal: List<Text> = ["hr/case.txt", "photos/1.jpg", "photos/2.jpg"]
  files = [Text("coral/a.txt")] + personal.map(path => "coral/Personal/{path}")
  rows = "coral,ann,@coral,coral,,,\n" + files.map(path => "{path},ann,*,,,,\n").join("")
  with_share(rows, files, () => {
    write_file("rosters.csv", "project,person,role\ncoral,cy,member\n")
    write_file("tree/coral/Personal/hr/FORWARDED-ann.txt", "{note_heading}{sealing_line}")
    expect run_command(plan_share) == CommandResult {
      stdout: """
        Handover of ann's folders, planned on 2026-01-05
        5 files: 1 in 1 packet, 4 to seal, 0 held

        Packet for cy: 1 file
          coral/a.txt
          Why, for project coral (1 of 1 file):
            - is on the project's roster
            - reported to the leaver
            - may already read all of it, so it stays together

        Personal, for the sealed holding area: 4 files
          coral/Personal/hr/FORWARDED-ann.txt
          coral/Personal/hr/case.txt
          coral/Personal/photos/ (2 files)

        """,
    }
  })
}

// Splitting the folder would put these in the way of its note.
test "a personal folder is sealed whole if only a link or a folder has the note's name"
    with scenarios {
  with_plan(() => {
    put_obstacle("tree/ann/coral/Personal/FORWARDED-ann.txt", each(:link, :folder))
    expect run_command(plan_share).exit_code == 0
    expect run_command(seal_only) == CommandResult {
      stdout: "moved ann/coral/Personal to vault/personal-ann/ann/coral/Personal\n",
    }
  })
}

// The drawn things lie in few folders, so that one folder's holds are lifted at different times.
table Nook | path: Str          | is_personal: Bool {
  work     | "own/a"            | false
  diary    | "own/Personal"     | true
  deeper   | "own/Personal/a"   | true
  deepest  | "own/Personal/a/b" | true
  home     | "Private"          | true
}

type Round = first | second | third | last

// A hold covers the thing, or else its folder, until the plan of that round.
data HeldThing {
  nook: Nook,
  is_empty_folder: Bool,
  is_marked: Bool,
  holds_nook: Bool,
  until: Round,
}

type HeldThings = List<HeldThing> where it.size <= 8

test "however holds are lifted, each plan seals all that's free and replaces nothing" (
  things: HeldThings,
) with scenarios {
  set_time_limit(120s)
  paths = List.filled_by(things.size, at => "{things[at].nook.path}/{at}")
  var rows = "{spot_rows}"
  for at, thing in things {
    rows.add("{paths[at]},ann,*,,{if thing.is_marked { "personal" } else { "" }},,\n")
  }

  with_share(rows, ["spare/unlisted.txt"], () => {
    for at, thing in things {
      path = "tree/{paths[at]}"
      if thing.is_empty_folder {
        on_disk(() => io.make_folders(system.any_path(path)))
      } else {
        write_file(path, path)
      }
    }

    for round in Round.all {
      var holds = List<Text>()
      for at, thing in things {
        if Int(round) >= Int(thing.until) { continue }
        holds.push(if thing.holds_nook { thing.nook.path } else { paths[at] })
      }

      write_decisions(holds.map(path => "hold,{path},,\n").join(""))
      (command, _) = plan_everything(decided)
      sealed_before = contents_of("vault")
      expect run_command("{command} {decided}").exit_code == 0
      after = contents_of(".")
      for path, contents in sealed_before { expect after.get("vault/{path}") == some(contents) }
      for at, thing in things {
        is_held = holds.any(held => "{paths[at]}/".starts_with("{held}/"))
        expect after.has("vault/personal-ann/{paths[at]}")
          == ((thing.is_marked or thing.nook.is_personal) and not is_held)
      }

      expect run_command("{command} {decided}").exit_code == 0
      expect contents_of(".") == after
    }
  })
}
