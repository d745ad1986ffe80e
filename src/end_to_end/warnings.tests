// What the commands warn of, while they carry on.
import file_details
import io
import server/scenarios { CommandResult, main_host, read_file, run_command, write_file }
import ./helpers/commands {
  about_row, decided, marked, no_folder_for, plan_command, restricted, stopped,
}
import ./helpers/department {
  all_moved, apply_all, full_preview, listing_rows, whereabouts, with_department, with_plan,
}
import ./helpers/machine { on_disk, write_decisions, write_listing }
import ./helpers/shares { coral_rosters, coral_rows, plan_share, with_share }

test "plan mentions the leaver's rows that it leaves out" with scenarios {
  with_department(() => {
    write_listing("{listing_rows}gone,ann,,,,,\nlab/memo.txt,ann,,,,,")
    write_file("tree/lab/memo.txt", "")
    expect run_command(plan_command) == CommandResult {
      stdout: full_preview,
      stderr: "handover: listed as ann's, but not in the tree: 1 path\n"
        + "handover: ann's, but left in other people's folders: 1 file\n"
        + restricted("gone"),
    }
  })
}

test "plan warns of a misspelled row, and doesn't guess what was meant" with scenarios {
  rows = "{coral_rows}coral/reviews,ann,mia,,,,\ncoral/Reviews/bob.txt,ann,*,,,,\n"
  with_share(rows, ["coral/a.txt", "coral/Reviews/bob.txt"], () => {
    write_file("rosters.csv", coral_rosters)
    expect run_command(plan_share) == CommandResult {
      stdout: """
        Handover of ann's folders, planned on 2026-01-05
        2 files: 2 in 1 packet, 0 to seal, 0 held

        Packet for bob: 2 files
          coral/ (2 files)
          Why, for project coral (2 of 2 files):
            - leads the project
            - has the same manager as the leaver
            - may already read all of it, so it stays together

        """,
      stderr: restricted("coral/reviews"),
    }
  })
}

test "plan warns of a misspelled row outside the leaver's folders too" with scenarios {
  rows = """
    apraisals,mia,ann,,,,
    appraisals/ann,ann,*,,,,
    appraisals/ann/cy.txt,ann,*,,,bob,2025-12-01
    """
  with_share(rows, ["appraisals/ann/cy.txt"], () => {
    write_file("rosters.csv", coral_rosters)
    expect run_command(plan_share) == CommandResult {
      stdout: """
        Handover of ann's folders, planned on 2026-01-05
        1 file: 1 in 1 packet, 0 to seal, 0 held

        Packet for bob: 1 file
          appraisals/ann/ (1 file)
          Why, for branch appraisals/ann (1 of 1 file):
            - edited 1 file here in the last 90 days
            - has the same manager as the leaver
            - may already read all of it, so it stays together

        """,
      stderr: restricted("apraisals"),
    }
  })
}

// The drawn rows name things around the leaver's folder, and things that aren't there.
table RowName | text: Str {
  folder      | "a"
  capital     | "A"
  longer      | "a b"
  file        | "f"
  link        | "link"
  locked      | "locked"
  unlistable  | "unlistable"
}

table RowReaders | cell: Str | has_star: Bool {
  nobody         | ""        | false
  some_people    | "bob;@x"  | false
  everyone       | "*"       | true
  bob_and_all    | "bob;*"   | true
}

type RowNames = List<RowName> where it.size <= 2
type DrawnRows = List<(RowName, RowNames, RowReaders)> where it.size <= 12

const files_around: List<Text> = ["f", "a/f", "a/a/f", "locked/f", "unlistable/f"]

fn with_things_around(ignores_case: Bool, scene: fn()) {
  with_share(coral_rows, files_around + ["coral/a.txt"], () => {
    main_host().edit_disk(disk => { disk.ignores_case = ignores_case })
    on_disk(() => {
      file_details.make_symlink("a", "tree/link")
      file_details.chmod("tree/locked", 0)
      file_details.chmod("tree/unlistable", 0o111)
    })

    scene()
  })
}

fn drawn_path(first: RowName, rest: RowNames) -> Text {
  ([first] + rest).map(name => Text(name.text)).join("/")
}

fn is_known_missing(path: Str) -> Bool {
  is_there = path == "link" or files_around.any(file => "{file}/".starts_with("{path}/"))
  not is_there and not path.starts_with("link/") and not path.starts_with("locked/")
}

test "plan names each outermost restricted row that isn't there, and changes nothing else" (
  drawn: DrawnRows,
  ignores_case: Bool,
) with scenarios {
  set_time_limit(120s)
  rows = Map.of(drawn, ((first, rest, readers)) => (drawn_path(first, rest), readers))
  missing = rows.keys().filter(path => not rows[path].has_star and is_known_missing(path))
  named = missing.filter(path => not missing.any(above => path.starts_with("{above}/")))

  with_things_around(ignores_case, () => {
    stdout = run_command(plan_share).stdout
    plan = read_file("plan.json") else panic("it was saved")
    write_listing(
      coral_rows + rows.map((path, readers) => "{path},mia,{readers.cell},,,,\n").join("")
    )
    expect run_command(plan_share)
      == CommandResult { stdout, stderr: named.sorted().map(path => restricted(path)).join("") }
    expect read_file("plan.json") == plan
  })
}

test "plan points out a personal mark that matches nothing" with scenarios {
  with_department(() => {
    write_listing("{listing_rows}ann/Budget,ann,,,personal,,")
    expect run_command(plan_command).stderr
      == "handover: marked personal, but not in the tree: ann/Budget\n{restricted("ann/Budget")}"
  })
}

test "plan warns of a misspelled personal mark above the leaver's folder" with scenarios {
  rows = "home,bob,*,,personal,,\nHome/ann,ann,*,,,,\nHome/ann/a.txt,ann,*,,,,\n"
  with_share(rows, ["Home/ann/a.txt"], () => {
    expect run_command(plan_share) == CommandResult {
      stdout: """
        Handover of ann's folders, planned on 2026-01-05
        1 file: 1 in 1 packet, 0 to seal, 0 held

        Packet for mia: 1 file
          Home/ann/ (1 file)
          Why, for branch Home/ann (1 of 1 file):
            - is the leaver's nearest remaining manager
            - may already read all of it, so it stays together

        """,
      stderr: marked("home"),
    }
  })
}

test "plan warns of a personal mark in the wrong case, on a disk that ignores case" with scenarios {
  with_share(
    "ann,ann,*,,,,\nann/coral/Dives,ann,*,,personal,,\n",
    ["ann/coral/dives/1.csv"],
    () => {
      main_host().edit_disk(disk => { disk.ignores_case = true })
      expect run_command(plan_share).stderr == marked("ann/coral/Dives")
    },
  )
}

fn mark_rows(paths: [Text]) -> Text { paths.map(path => "{path},mia,*,,personal,,\n").join("") }

test "plan names each personal mark that isn't there, in the listing's order" (
  drawn: DrawnRows,
  is_anns: Bool,
  ignores_case: Bool,
) with scenarios {
  set_time_limit(120s)
  paths = Set.of(drawn.map(((first, rest, _)) => drawn_path(first, rest))).keys()
  marks = paths.filter(path => path != "a")
  rows = "{coral_rows}a,{if is_anns { "ann" } else { "mia" }},*,,,,\n"

  with_things_around(ignores_case, () => {
    write_listing(rows + mark_rows(marks.filter(path => not is_known_missing(path))))
    stdout = run_command(plan_share).stdout
    plan = read_file("plan.json") else panic("it was saved")

    write_listing(rows + mark_rows(marks))
    stderr = marks.filter(path => is_known_missing(path)).map(path => marked(path)).join("")
    expect run_command(plan_share) == CommandResult { stdout, stderr }
    expect read_file("plan.json") == plan
  })
}

// Home folders often lie in one that can be passed through but not listed.
test "a wrong case is found below a folder that can't be listed, in any kind of row"
    with scenarios {
  with_things_around(each(false, true), () => {
    main_host().edit_disk(disk => { disk.files["tree/unlistable/a/f"] = [] })
    (right, wrong) = ("unlistable/a/f", "unlistable/a/F")
    write_listing("{coral_rows}{right},mia,,,personal,,\n{wrong},mia,,,personal,,\n")
    expect run_command(plan_share).stderr == marked(wrong) + restricted(wrong)

    write_decisions("hold,{right},,\nhold,{wrong},,")
    expect run_command("{plan_share} {decided}")
      == stopped(2, "decisions.csv, line 3: {wrong} wasn't found in the tree")
  })
}

test "plan's five kinds of warning come in a fixed order" with scenarios {
  rows = """
    reviews,mia,bob,,,,
    lab,mia,*,,,,
    lab/memo.txt,ann,*,,,,
    coral,ann,@coral,coral,,,
    coral/a.txt,ann,*,,,,
    coral/tax,ann,*,,personal,,
    old,ann,*,,,,
    """
  with_share(rows, ["coral/a.txt", "lab/memo.txt"], () => {
    write_file("rosters.csv", coral_rosters)
    write_decisions("decline,kelp,,cy")
    expect run_command("{plan_share} {decided}") == CommandResult {
      stdout: """
        Handover of ann's folders, planned on 2026-01-05
        1 file: 1 in 1 packet, 0 to seal, 0 held

        Packet for bob: 1 file
          coral/ (1 file)
          Why, for project coral (1 of 1 file):
            - leads the project
            - has the same manager as the leaver
            - may already read all of it, so it stays together

        """,
      stderr: "handover: listed as ann's, but not in the tree: 1 path\n"
        + marked("coral/tax")
        + "handover: ann's, but left in other people's folders: 1 file\n"
        + restricted("reviews")
        + about_row(2, "covers nothing"),
    }
  })
}

test "with no folder of the leaver's, plan warns of the listing and not of the decisions"
    with scenarios {
  with_share("old,ann,*,,,,\n", ["a.txt"], () => {
    write_decisions("decline,kelp,,cy")
    expect run_command("{plan_share} {decided}") == CommandResult {
      exit_code: 2,
      stderr: "handover: listed as ann's, but not in the tree: 1 path\n"
        + "handover: the tree has no folder of ann's\n",
    }
  })
}

test "the warnings about decisions come last, in the rows' order" with scenarios {
  with_department(() => {
    write_listing("{listing_rows}zone,mia,,reef,,,")
    write_decisions("""
      decline,,nowhere,bob
      give,ann,,eve
      hold,lab/rota.txt,,
      hold,ann/reviews,,
      give,ann/coral/Personal,,eve
      give,ann/reviews,,eve
      hold,,reef,
      give,,coral,dee
      """)

    run = run_command("{plan_command} {decided}")
    expect run.exit_code == 0
    expect run.stderr
      == restricted("zone")
        + about_row(2, "covers nothing")
        + about_row(3, "eve may not read 4 files")
        + about_row(4, "covers nothing")
        + about_row(8, "covers nothing")
        + about_row(9, "dee may not read 3 files")
  })
}

test "apply says when a successor won't be able to open their packet" with scenarios {
  with_plan(() => {
    on_disk(() => io.remove("out/dee"))
    expect run_command(apply_all).stderr == no_folder_for("dee")
    expect whereabouts() == all_moved
  })
}
