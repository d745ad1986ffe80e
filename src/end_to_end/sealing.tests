// Whose personal material is sealed, and in which parcels.
import io
import system
import server/scenarios { CommandResult, read_file, remove_file, run_command, write_file }
import ./helpers/commands {
  apply_command, decided, marked, note_heading, refused, seal_only, sealing_line,
}
import ./helpers/department { with_plan }
import ./helpers/drawn_shares { spot_rows }
import ./helpers/machine {
  contents_of, fate_sealed, fate_to, on_disk, put_obstacle, saved_file, saved_folder,
  write_decisions, write_plan,
}
import ./helpers/outcomes { expect_complete_handover, plan_everything }
import ./helpers/shares {
  coral_rosters, coral_rows, plan_share, share_staff, top_note, with_coral, with_share,
}

test "a file in the top is sealed, and the note doesn't name it" with scenarios {
  with_share(".,ann,*,,,,\n", ["private.txt"], () => {
    expect run_command(plan_share).exit_code == 0
    expect run_command("{apply_command} --seal vault")
      == CommandResult { stdout: "moved private.txt to vault/personal-ann/private.txt\n" }
    expect read_file(top_note) == "{note_heading}{sealing_line}"
  })
}

// A colleague's personal material in the leaver's folders.

const cys_rows = "{coral_rows}coral/cy,cy,@coral,,,,\ncoral/cy/run.txt,cy,@coral,,,,\n"
const cys_diary = "coral/cy/Private/diary.txt"

const cys_packet = """
  Packet for cy: 2 files
    coral/a.txt
    coral/cy/run.txt
    Why, for project coral (2 of 2 files):
      - is on the project's roster
      - owns 1 file here
      - reported to the leaver
      - may already read all of it, so it stays together
  """

fn with_cys_diary(scene: fn()) {
  rows = "{cys_rows}coral/cy/Private,cy,,,,,\n{cys_diary},cy,,,,cy,2026-01-04\n"
  with_share(rows, ["coral/a.txt", "coral/cy/run.txt", cys_diary], () => {
    write_file("rosters.csv", coral_rosters)
    scene()
  })
}

test "a colleague's private folder stays where it is" with scenarios {
  with_cys_diary(() => {
    held = CommandResult {
      stdout: """
        Handover of ann's folders, planned on 2026-01-05
        3 files: 2 in 1 packet, 0 to seal, 1 held

        {cys_packet}

        Held in place, as it's a colleague's personal material: 1 file
          coral/cy/Private/ (1 file)

        """,
    }

    expect run_command(plan_share) == held
    expect run_command("show plan.json") == held
    expect run_command("{apply_command} --accept cy --to to --seal vault").exit_code == 0
    expect read_file("tree/{cys_diary}") == cys_diary
    expect contents_of("vault").is_empty()
  })
}

test "personal material belongs to the owner of its outermost personal folder" with scenarios {
  rows = """
    coral/Personal,ann,bob,,,,
    coral/Personal/letter.txt,bob,ann,,,,
    coral/private.key,root,,,,,
    coral/cy/Private/gift.txt,ann,cy,,,,
    coral/diary.txt,dee,,,personal,,
    private,mia,*,,,,
    private/ann,ann,cy,,,,
    private/ann/Personal,cy,ann,,,,
    private/ann/Personal/p.txt,cy,ann,,,,
    """
  files: List<Text> = [
    "coral/a.txt",
    "coral/cy/run.txt",
    "coral/Personal/letter.txt",
    "coral/private.key",
    "coral/cy/Private/gift.txt",
    "coral/diary.txt",
    "coral/unknown.txt",
    "private/ann/Personal/p.txt",
  ]

  with_share("{cys_rows}{rows}", files, () => {
    write_file("staff.csv", "{share_staff}dee,mia,2031-06-30\n")
    write_file("rosters.csv", coral_rosters)
    expect run_command(plan_share) == CommandResult {
      stdout: """
        Handover of ann's folders, planned on 2026-01-05
        8 files: 2 in 1 packet, 3 to seal, 3 held

        {cys_packet}

        Personal, for the sealed holding area: 3 files
          coral/Personal/ (1 file)
          coral/private.key
          private/ann/ (1 file)

        Held in place, as the listing doesn't say who may read it: 1 file
          coral/unknown.txt

        Held in place, as it's a colleague's personal material: 2 files
          coral/cy/Private/ (1 file)
          coral/diary.txt

        """,
    }

    expect_complete_handover()
  })
}

test "an older plan can't seal a colleague's private folder" with scenarios {
  with_cys_diary(() => {
    write_plan("ann", [
      saved_file("coral/a.txt", fate_to("cy")),
      saved_folder("coral/cy/Private", fate_sealed),
    ])

    before = contents_of(".")
    expect run_command("{apply_command} --accept cy --to to --seal vault")
      == refused("{cys_diary}: it's a colleague's personal material")
    expect contents_of(".") == before
  })
}

// The drawn nests are folders inside one another, with a file in each. Anyone may own any of them.
table Owner | name_in_row: Str | is_colleague: Bool {
  unlisted  | ""               | false
  leaver    | "ann"            | false
  staying   | "bob"            | true
  gone      | "dee"            | true
  stranger  | "root"           | false
}

table Label  | word: Str | kind: Str {
  plain      | "x"       | ""
  named      | "Private" | ""
  marked     | "x"       | "personal"
  named_work | "Private" | "work"
}

data Nested { owner: Owner, label: Label }
type Nest = List<(Nested, Nested)> where it.size <= 4

fn Nested.row(self, path: Str) -> Text {
  if @owner is :unlisted { "" } else { "{path},{@owner.name_in_row},*,,{@label.kind},,\n" }
}

fn Nested.is_personal(self) -> Bool {
  if @owner is :unlisted or @label.kind == "" {
    @label.word == "Private"
  } else {
    @label is :marked
  }
}

// What's known on the way down a nest, from how it was drawn and without the rules' code.
data Descent { owner: Owner = :unlisted, personal_to: Owner? = none, is_anns: Bool = false }

fn Descent.enter(self, next: Nested, is_folder: Bool) -> Descent {
  owner = if next.owner is :unlisted { @owner } else { next.owner }
  var personal_to = @personal_to
  if personal_to is none and next.is_personal() { personal_to = owner }
  if personal_to is not none and is_folder and owner is :leaver and not @is_anns {
    personal_to = :leaver
  }

  Descent { owner, personal_to, is_anns: @is_anns or owner is :leaver }
}

fn Descent.may_be_sealed(self) -> Bool {
  @is_anns and @personal_to is some(owner) and not owner.is_colleague
}

data NestedFile { path: Text, descent: Descent, is_surveyed: Bool }

fn with_nest(nest: Nest, scene: fn([NestedFile])) {
  var rows = "spare,ann,*,,,,\n", prefix = "", above = Descent {}, files = List<NestedFile>()
  for (folder, file) in nest {
    rows.add(folder.row("{prefix}{folder.label.word}"))
    prefix.add("{folder.label.word}/")
    above = above.enter(folder, true)

    path = "{prefix}{file.label.word}.txt"
    rows.add(file.row(path))
    files.push(NestedFile { path, descent: above.enter(file, false), is_surveyed: above.is_anns })
  }

  with_share(rows, files.map(file => file.path) + ["spare/unlisted.txt"], () => {
    write_file("staff.csv", "{share_staff}dee,mia,2020-01-01\n")
    scene(files)
  })
}

test "whoever owns what, the leaver's personal material is sealed and nobody else's moves" (
  nest: Nest,
) with scenarios {
  set_time_limit(120s)
  with_nest(nest, files => {
    (command, _) = plan_everything()
    expect run_command(command).exit_code == 0
    for NestedFile { path, descent, is_surveyed } in files {
      is_sealed = read_file("vault/personal-ann/{path}") == path
      expect is_sealed == (is_surveyed and descent.may_be_sealed())
      if descent.personal_to is not none and not is_sealed {
        expect read_file("tree/{path}") == path
      }
    }
  })
}

test "whatever a plan says, only the leaver's personal material may be sealed" (nest: Nest)
    with scenarios {
  set_time_limit(120s)
  with_nest(nest, files => {
    // The spare folder is always refused, so apply says what it thinks of each file and moves none.
    paths = files.map(file => file.path) + ["spare"]
    write_plan("ann", paths.map(path => saved_file(path, fate_sealed)))

    run = run_command(seal_only)
    expect run.exit_code == 1
    for file in files {
      expect run.stderr.contains("can't move {file.path}: ") != file.descent.may_be_sealed()
    }
  })
}

// Sealing what's left once a hold is lifted.

test "a file whose hold is lifted is sealed beside what was sealed before" with scenarios {
  files: List<Text> = ["a.txt", "Personal/case.txt", "Personal/cv.txt"]
  with_coral(coral_rows, files, () => {
    write_decisions("hold,coral/Personal/case.txt,,")
    expect run_command("{plan_share} {decided}").exit_code == 0
    expect run_command("{seal_only} {decided}").exit_code == 0
    expect run_command(plan_share).exit_code == 0

    sealed = "vault/personal-ann/coral/Personal"
    write_file("{sealed}/case.txt", "something else")
    expect run_command(seal_only)
      == refused("coral/Personal/case.txt: {sealed}/case.txt already exists")
    remove_file("{sealed}/case.txt")

    for verb in ["moved", "already moved"] {
      expect run_command(seal_only) == CommandResult {
        stdout: "{verb} coral/Personal/FORWARDED-ann.txt to {sealed}/FORWARDED-ann.txt\n"
          + "{verb} coral/Personal/case.txt to {sealed}/case.txt\n",
      }

      for name in ["case.txt", "cv.txt"] {
        expect read_file("{sealed}/{name}") == "coral/Personal/{name}"
      }

      expect read_file("tree/coral/Personal/FORWARDED-ann.txt") == "{note_heading}{sealing_line}"
    }
  })
}

test "a personal folder is split as far down as its note, and no further" with scenarios {
  personal: List<Text> = ["hr/case.txt", "photos/1.jpg", "photos/2.jpg"]
  files = [Text("coral/a.txt")] + personal.map(path => "coral/Personal/{path}")
  rows = "coral,ann,@coral,coral,,,\n" + files.map(path => "{path},ann,*,,,,\n").join("")
  with_share(rows, files, () => {
    write_file("rosters.csv", "project,person,role\ncoral,cy,member\n")
    write_file("tree/coral/Personal/hr/FORWARDED-ann.txt", "{note_heading}{sealing_line}")
    expect run_command(plan_share) == CommandResult {
      stdout: """
        Handover of ann's folders, planned on 2026-01-05
        5 files: 1 in 1 packet, 4 to seal, 0 held

        Packet for cy: 1 file
          coral/a.txt
          Why, for project coral (1 of 1 file):
            - is on the project's roster
            - reported to the leaver
            - may already read all of it, so it stays together

        Personal, for the sealed holding area: 4 files
          coral/Personal/hr/FORWARDED-ann.txt
          coral/Personal/hr/case.txt
          coral/Personal/photos/ (2 files)

        """,
    }
  })
}

// Splitting the folder would put these in the way of its note.
test "a personal folder is sealed whole if only a link or a folder has the note's name"
    with scenarios {
  with_plan(() => {
    put_obstacle("tree/ann/coral/Personal/FORWARDED-ann.txt", each(:link, :folder))
    expect run_command(plan_share).exit_code == 0
    expect run_command(seal_only) == CommandResult {
      stdout: "moved ann/coral/Personal to vault/personal-ann/ann/coral/Personal\n",
    }
  })
}

// The drawn things lie in few folders, so that one folder's holds are lifted at different times.
table Nook | path: Str          | is_personal: Bool {
  work     | "own/a"            | false
  diary    | "own/Personal"     | true
  deeper   | "own/Personal/a"   | true
  deepest  | "own/Personal/a/b" | true
  home     | "Private"          | true
}

type Round = first | second | third | last

// A hold covers the thing, or else its folder, until the plan of that round.
data HeldThing {
  nook: Nook,
  is_empty_folder: Bool,
  is_marked: Bool,
  holds_nook: Bool,
  until: Round,
}

type HeldThings = List<HeldThing> where it.size <= 8

test "however holds are lifted, each plan seals all that's free and replaces nothing" (
  things: HeldThings,
) with scenarios {
  set_time_limit(120s)
  paths = List.filled_by(things.size, at => "{things[at].nook.path}/{at}")
  var rows = "{spot_rows}"
  for at, thing in things {
    rows.add("{paths[at]},ann,*,,{if thing.is_marked { "personal" } else { "" }},,\n")
  }

  with_share(rows, ["spare/unlisted.txt"], () => {
    for at, thing in things {
      path = "tree/{paths[at]}"
      if thing.is_empty_folder {
        on_disk(() => io.make_folders(system.any_path(path)))
      } else {
        write_file(path, path)
      }
    }

    for round in Round.all {
      var holds = List<Text>()
      for at, thing in things {
        if Int(round) >= Int(thing.until) { continue }
        holds.push(if thing.holds_nook { thing.nook.path } else { paths[at] })
      }

      write_decisions(holds.map(path => "hold,{path},,\n").join(""))
      (command, _) = plan_everything(decided)
      sealed_before = contents_of("vault")
      expect run_command("{command} {decided}").exit_code == 0
      after = contents_of(".")
      for path, contents in sealed_before { expect after.get("vault/{path}") == some(contents) }
      for at, thing in things {
        is_held = holds.any(held => "{paths[at]}/".starts_with("{held}/"))
        expect after.has("vault/personal-ann/{paths[at]}")
          == ((thing.is_marked or thing.nook.is_personal) and not is_held)
      }

      expect run_command("{command} {decided}").exit_code == 0
      expect contents_of(".") == after
    }
  })
}
