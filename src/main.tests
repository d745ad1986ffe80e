// These tests run the real main on a simulated machine, whose date is 2027-03-01.
import server/scenarios { CommandResult, run_command, write_file }
import ./fixtures

const listing_rows = """
  ann,ann,*,,,,
  ann/coral,ann,@coral;mia,coral,,,
  ann/coral/dives/1.csv,ann,@coral,,,cy,2027-02-01
  ann/coral/dives/2.csv,cy,@coral,,,,
  ann/coral/plan.txt,ann,@coral,,,,
  ann/coral/Personal/cv.txt,ann,*,,,,
  ann/budget/2027.csv,ann,mia,,,,
  ann/reviews/1.txt,ann,,,,,
  lab,mia,*,,,,
  lab/kelp,ann,@kelp,kelp,,,
  lab/kelp/map.txt,ann,@kelp,,,,
  lab/rota.txt,mia,*,,,,

  """

// Each holds its own path.
const tree_files: List<Text> = [
  "ann/budget/2027.csv",
  "ann/coral/Personal/cv.txt",
  "ann/coral/dives/1.csv",
  "ann/coral/dives/2.csv",
  "ann/coral/plan.txt",
  "ann/new.txt",
  "ann/reviews/1.txt",
  "lab/kelp/map.txt",
  "lab/rota.txt",
]

const records = "--listing listing.csv --rosters rosters.csv --staff staff.csv"
const plan_command = "plan tree --leaver ann {records}"

fn with_department(scene: fn()) {
  scenarios.run(main, autostart: false, () => {
    write_file("staff.csv", fixtures.staff_csv)
    write_file("rosters.csv", fixtures.rosters_csv)
    write_listing(listing_rows)
    for path in tree_files { write_file("tree/{path}", path) }
    scene()
  })
}

fn write_listing(rows: Str) { write_file("listing.csv", "{fixtures.listing_header}{rows}") }

fn stopped(exit_code: Int, message: Str) -> CommandResult {
  CommandResult { exit_code, stderr: "handover: {message}\n" }
}

const full_preview = """
  Handover of ann's folders, planned on 2027-03-01
  8 files: 5 in 3 packets, 1 to seal, 2 held

  Packet for cy: 3 files
    ann/coral/dives/ (2 files)
    ann/coral/plan.txt
    Why, for project coral (3 of 3 files):
      - is on the project's roster
      - edited 1 file here in the last 90 days
      - owns 1 file here
      - may already read all of it, so it stays together

  Packet for dee: 1 file
    lab/kelp/ (1 file)
    Why, for project kelp (1 of 1 file):
      - leads the project
      - may already read all of it, so it stays together

  Packet for mia: 1 file
    ann/budget/ (1 file)
    Why, for branch ann (1 of 2 files):
      - is the leaver's nearest remaining manager
      - may already read the most of it

  Personal, for the sealed holding area: 1 file
    ann/coral/Personal/ (1 file)

  Held in place, as the listing doesn't say who may read it: 1 file
    ann/new.txt

  Held in place, as no suitable colleague may read it: 1 file
    ann/reviews/ (1 file)

  """

test "plan previews each packet, with its reasons" with scenarios {
  with_department(() => {
    expect run_command(plan_command) == CommandResult { stdout: full_preview }
  })
}

test "--as-of moves the day that activity is counted from" with scenarios {
  with_department(() => {
    expect run_command("{plan_command} --as-of 2027-09-01").stdout.contains("3 to 12 months ago")
  })
}

test "a file's name can't forge a line of the preview" with scenarios {
  with_department(() => {
    write_file("tree/ann/x\nPacket for eve", "")
    expect run_command(plan_command).stdout.contains("  ann/x\u{fffd}Packet for eve\n")
  })
}

test "plan mentions the leaver's rows that it leaves out" with scenarios {
  with_department(() => {
    write_listing("{listing_rows}gone,ann,,,,,\nlab/memo.txt,ann,,,,,")
    write_file("tree/lab/memo.txt", "")
    expect run_command(plan_command) == CommandResult {
      stdout: full_preview,
      stderr: "handover: listed as ann's, but not in the tree: 1 path\n"
        + "handover: ann's, but left in other people's folders: 1 file\n",
    }
  })
}

test "plan refuses a wrong leaver, tree or record" with scenarios {
  with_department(() => {
    expect run_command("plan tree --leaver anne {records}")
      == stopped(2, "anne isn't in the staff list")
    expect run_command("plan tree --leaver mia {records}")
      == stopped(2, "mia has no leaving date in the staff list")
    expect run_command("plan tree --leaver gus {records}")
      == stopped(2, "the tree has no folder of gus's")
    expect run_command("plan forest --leaver ann {records}")
      == stopped(2, "forest: no such file or folder")
    expect run_command("{plan_command} --max-keepers 0").exit_code == 2

    write_listing("ann,ann,,,,,\nann,ann,,,,,")
    expect run_command(plan_command) == stopped(2, "listing.csv, line 3: ann is listed twice")
  })
}

// Starts with the plan saved in plan.json.
fn with_plan(scene: fn()) {
  with_department(() => {
    expect run_command("{plan_command} --out plan.json") == CommandResult { stdout: full_preview }
    scene()
  })
}

test "show prints a saved plan, or one packet of it" with scenarios {
  with_plan(() => {
    expect run_command("show plan.json") == CommandResult { stdout: full_preview }
    expect run_command("show plan.json --for Dee").stdout == """
      Handover of ann's folders, planned on 2027-03-01

      Packet for dee: 1 file
        lab/kelp/ (1 file)
        Why, for project kelp (1 of 1 file):
          - leads the project
          - may already read all of it, so it stays together

      """
    expect run_command("show plan.json --for bob") == stopped(2, "the plan has no packet for bob")
  })
}

test "a plan isn't saved over a record or a file in the tree" with scenarios {
  with_department(() => {
    for path in ["./staff.csv", "rosters.csv", "listing.csv", "tree/lab/rota.txt"] {
      expect run_command("{plan_command} --out {path}")
        == stopped(2, "--out can't be one of the records, or be in the tree")
    }
  })
}
