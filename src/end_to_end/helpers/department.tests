// One fixed tree for the department in fixtures.tests, with its plan and where that moves things.
import io
import server/scenarios { CommandResult, read_file, run_command }
import /src/fixtures
import /src/main { with_machine }
import ./commands { apply_command, plan_command, refused }
import ./machine { on_disk }

pub const listing_rows = """
  ann,ann,*,,,,
  ann/coral,ann,@coral;mia,coral,,,
  ann/coral/dives/1.csv,ann,@coral,,,cy,2027-02-01
  ann/coral/dives/2.csv,cy,@coral,,,,
  ann/coral/plan.txt,ann,@coral,,,,
  ann/coral/Personal/cv.txt,ann,*,,,,
  ann/budget/2027.csv,ann,mia,,,,
  ann/reviews/1.txt,ann,,,,,
  lab,mia,*,,,,
  lab/kelp,ann,@kelp,kelp,,,
  lab/kelp/map.txt,ann,@kelp,,,,
  lab/rota.txt,mia,*,,,,

  """

pub const tree_files: List<Text> = [
  "ann/budget/2027.csv",
  "ann/coral/Personal/cv.txt",
  "ann/coral/dives/1.csv",
  "ann/coral/dives/2.csv",
  "ann/coral/plan.txt",
  "ann/new.txt",
  "ann/reviews/1.txt",
  "lab/kelp/map.txt",
  "lab/rota.txt",
]

pub fn with_department(scene: fn()) {
  with_machine(fixtures.staff_csv, fixtures.rosters_csv, listing_rows, tree_files, scene)
}

pub const full_preview = """
  Handover of ann's folders, planned on 2027-03-01
  8 files: 5 in 3 packets, 1 to seal, 2 held

  Packet for cy: 3 files
    ann/coral/dives/ (2 files)
    ann/coral/plan.txt
    Why, for project coral (3 of 3 files):
      - is on the project's roster
      - edited 1 file here in the last 90 days
      - owns 1 file here
      - may already read all of it, so it stays together

  Packet for dee: 1 file
    lab/kelp/ (1 file)
    Why, for project kelp (1 of 1 file):
      - leads the project
      - may already read all of it, so it stays together

  Packet for mia: 1 file
    ann/budget/ (1 file)
    Why, for branch ann (1 of 2 files):
      - is the leaver's nearest remaining manager
      - may already read the most of it

  Personal, for the sealed holding area: 1 file
    ann/coral/Personal/ (1 file)

  Held in place, as the listing doesn't say who may read it: 1 file
    ann/new.txt

  Held in place, as no suitable colleague may read it: 1 file
    ann/reviews/ (1 file)

  """

// Starts with the plan saved in plan.json, and with the folders out and vault to move things to.
pub fn with_plan(scene: fn()) {
  with_department(() => {
    expect run_command("{plan_command} --out plan.json") == CommandResult { stdout: full_preview }
    on_disk(() => {
      for person in ["cy", "dee", "mia"] { io.make_folders("out/{person}") }
      io.make_private_folders("vault")
    })

    scene()
  })
}

pub const apply_all = "{apply_command} --accept cy --accept dee --accept mia --to out --seal vault"

// Returns the folders that a file of the tree is now below.
pub fn homes_of(path: Str) -> List<Text> {
  ["tree", "vault/personal-ann", "out/cy/from-ann", "out/dee/from-ann", "out/mia/from-ann"]
    .filter(home => read_file("{home}/{path}") == path)
    .map(home => "{home.trim_prefix("out/").cut('/').0}")
}

pub fn whereabouts() -> Text { tree_files.map(path => homes_of(path).join("+")).join(" ") }

pub const unmoved = "tree tree tree tree tree tree tree tree tree"
pub const all_moved = "mia vault cy cy cy tree tree dee tree"

pub fn expect_refusal(reason: Str) {
  expect run_command(apply_all) == refused(reason)
  expect whereabouts() == unmoved
}

pub const coral_note = """
  ann has left, and some of what was in this folder has moved.
  plan.txt is now kept by cy, at /here/out/cy/from-ann/ann/coral/plan.txt
  dives is now kept by cy, at /here/out/cy/from-ann/ann/coral/dives
  Personal material was moved to the sealed holding area. Ask central IT.

  """
