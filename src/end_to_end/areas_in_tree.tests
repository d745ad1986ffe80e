// Handovers whose --to and --seal folders are in the tree, as when a successor leaves too.
import file_details
import io
import server/scenarios { CommandResult, read_file, run_command, write_file }
import ./helpers/commands { all_refused, apply_command, note_heading, records, refused }
import ./helpers/machine {
  contents_of, fate_sealed, fate_to, on_disk, saved_file, saved_folder, write_listing, write_plan,
}
import ./helpers/shares { coral_rosters, coral_rows, plan_share, with_share }

// Moved files keep their owners, so a fresh listing shows them as the leaver's again.
test "what was moved to an area in the tree isn't handed over a second time" with scenarios {
  with_share(
    "{coral_rows}own,ann,*,,,,\nown/tax.txt,ann,*,,personal,,\n",
    ["coral/a.txt", "own/tax.txt"],
    () => {
      for person in ["bob", "mia"] { write_file("tree/to/{person}/keep", "") }
      on_disk(() => io.make_private_folders("tree/vault"))
      expect run_command(plan_share).exit_code == 0
      expect run_command("{apply_command} --accept bob --to tree/to --seal tree/vault").exit_code
        == 0

      // The personal mark is gone too.
      write_listing("""
        to/bob/from-ann/coral,ann,*,,,,
        to/bob/from-ann/coral/a.txt,ann,*,,,,
        vault/personal-ann/own,ann,*,,,,
        vault/personal-ann/own/tax.txt,ann,*,,,,
        """)
      expect run_command(plan_share).stdout.lines()[1]
        == "2 files: 1 in 1 packet, 1 to seal, 0 held"
      expect run_command("{apply_command} --accept mia --to tree/to --seal tree/vault")
        == all_refused([
          "to/bob/from-ann/coral: it has been moved once already",
          "vault/personal-ann/own: it has been moved once already",
        ])
    },
  )
}

const plan_for_bob = "plan tree --leaver bob {records} --as-of 2026-01-05 --out plan.json"
const hand_over_to_cy = "{apply_command} --accept cy --to tree/handover"

fn with_bob_gone(rows: Str, files: [Text], scene: fn()) {
  with_share(rows, files, () => {
    write_file(
      "staff.csv",
      "person,manager,left\nann,mia,2025-06-30\nbob,mia,2025-12-31\ncy,mia,\nmia,,\n",
    )
    write_file("rosters.csv", coral_rosters)
    scene()
  })
}

test "a successor's own folder in --to is handed over when they leave" with scenarios {
  rows = """
    handover/bob,bob,@coral,,,,
    handover/bob/from-ann/coral,bob,@coral,coral,,,
    handover/bob/from-ann/coral/a.txt,bob,@coral,,,,
    handover/cy,cy,,,,,
    handover/cy/keep,cy,,,,,
    """
  with_bob_gone(rows, ["handover/bob/from-ann/coral/a.txt", "handover/cy/keep"], () => {
    expect run_command(plan_for_bob) == CommandResult {
      stdout: """
        Handover of bob's folders, planned on 2026-01-05
        1 file: 1 in 1 packet, 0 to seal, 0 held

        Packet for cy: 1 file
          handover/bob/ (1 file)
          Why, for project coral (1 of 1 file):
            - is on the project's roster
            - has the same manager as the leaver
            - may already read all of it, so it stays together

        """,
    }

    new_path = "tree/handover/cy/from-bob/handover/bob"
    for verb in ["moved", "already moved"] {
      expect run_command(hand_over_to_cy)
        == CommandResult { stdout: "{verb} handover/bob to {new_path}\n" }
      expect read_file("{new_path}/from-ann/coral/a.txt") == "handover/bob/from-ann/coral/a.txt"
      expect read_file("tree/handover/FORWARDED-bob.txt")
        == "{note_heading.replace("ann", "bob")}bob is now kept by cy, at /here/{new_path}\n"
    }
  })
}

test "what a successor was given by the same leaver stays with them" with scenarios {
  rows = """
    handover/cy,cy,*,,,,
    handover/cy/from-bob/coral,bob,@coral,coral,,,
    handover/cy/from-bob/coral/a.txt,bob,@coral,,,,
    """
  with_bob_gone(rows, ["handover/cy/from-bob/coral/a.txt"], () => {
    expect run_command(plan_for_bob).exit_code == 0
    expect run_command(hand_over_to_cy)
      == refused("handover/cy/from-bob/coral: it has been moved once already")
  })
}

table AreaName | text: Str {
  leaver       | "bob"
  longer       | "bobby"
  capital      | "Bob"
  successor    | "cy"
  his_packet   | "from-bob"
  her_packet   | "from-ann"
}

type AreaNames = List<AreaName> where it.size <= 3

// It's Bob's by the listing, and is somewhere in one of the areas.
data InArea { is_in_vault: Bool, below: AreaNames, is_folder: Bool, is_personal: Bool }

test "just the leaver's own folder in --to can leave an area, with anything in it" (thing: InArea)
    with scenarios {
  set_time_limit(120s)
  (to, first) = (each("handover", "bob/out"), each(AreaName.all))
  area = if thing.is_in_vault { "vault" } else { to }
  path = ([Text(area)] + ([first] + thing.below).map(name => Text(name.text))).join("/")
  file = if thing.is_folder { "{path}/a.txt" } else { path }
  (kind, fate, home) = if thing.is_personal {
    ("personal", Text(fate_sealed), "vault/personal-bob")
  } else {
    ("", fate_to("cy"), "{to}/cy/from-bob")
  }

  var rows = "spare.txt,bob,*,,,,\n{path},bob,*,,{kind},,\n"
  if thing.is_folder { rows.add("{file},ann,*,,,,\n") }
  with_bob_gone(rows, [file, "spare.txt", "{to}/keep", "vault/keep"], () => {
    on_disk(() => file_details.chmod("tree/vault", 0o700))
    write_plan("bob", [saved_file("spare.txt", fate_to("cy")), saved_folder(path, fate)])

    before = contents_of(".")
    run = run_command("{apply_command} --accept cy --to tree/{to} --seal tree/vault")
    is_own_folder = first is :leaver and (thing.is_folder or not thing.below.is_empty())
    if is_own_folder and not thing.is_in_vault {
      expect run.exit_code == 0
      expect read_file("tree/{home}/{file}") == file
      expect read_file("tree/{path.cut_last('/').0}/FORWARDED-bob.txt") is not none
    } else {
      expect run.exit_code == 1
      expect run.stderr.contains("can't move {path}: ")
      expect contents_of(".") == before
    }
  })
}
