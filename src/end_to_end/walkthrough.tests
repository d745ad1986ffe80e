// One handover from start to finish, as IT would run it.
import server/scenarios { CommandResult, run_command, write_file }
import /src/main { with_machine }
import ./helpers/commands { no_folder_for, stopped }
import ./helpers/shares { accept_bob, coral_rosters, plan_share, share_staff }

const rows = """
  coral,ann,@coral,coral,,,
  coral/data/a.txt,ann,bob,,,,
  coral/data/b.txt,ann,bob,,,,
  coral/private-sector,ann,*,,work,,
  coral/private-sector/c.txt,ann,*,,,,
  coral/ethics/d.txt,ann,cy,,,,
  ann,ann,*,,,,
  ann/admin/e.txt,ann,*,,,dee,2025-12-20
  ann/admin/f.txt,ann,*,,,dee,2025-12-20
  ann/teaching/g.txt,ann,*,,,cy,2025-06-01
  """

const files: List<Text> = [
  "coral/data/a.txt",
  "coral/data/b.txt",
  "coral/private-sector/c.txt",
  "coral/ethics/d.txt",
  "ann/admin/e.txt",
  "ann/admin/f.txt",
  "ann/teaching/g.txt",
]

test "part of a plan is accepted, and the rest is planned again" with scenarios {
  with_machine("{share_staff}dee,mia,\n", coral_rosters, rows, files, () => {
    write_file("to/bob/keep.txt", "")
    expect run_command("{plan_share} --max-keepers 1") == CommandResult {
      stdout: """
        Handover of ann's folders, planned on 2026-01-05
        7 files: 6 in 3 packets, 0 to seal, 1 held

        Packet for bob: 3 files
          coral/data/ (2 files)
          coral/private-sector/ (1 file)
          Why, for project coral (3 of 4 files):
            - leads the project
            - has the same manager as the leaver
            - may already read the most of it

        Packet for cy: 1 file
          ann/teaching/ (1 file)
          Why, for branch ann/teaching (1 of 1 file):
            - edited 1 file here 3 to 12 months ago
            - reported to the leaver
            - may already read all of it, so it stays together

        Packet for dee: 2 files
          ann/admin/ (2 files)
          Why, for branch ann (2 of 2 files):
            - edited 2 files here in the last 90 days
            - has the same manager as the leaver
            - may already read all of it, so it stays together

        Held in place, as one more keeper would scatter the work: 1 file
          coral/ethics/ (1 file)

        """,
    }

    expect run_command("show plan.json --for Cy") == CommandResult {
      stdout: """
        Handover of ann's folders, planned on 2026-01-05

        Packet for cy: 1 file
          ann/teaching/ (1 file)
          Why, for branch ann/teaching (1 of 1 file):
            - edited 1 file here 3 to 12 months ago
            - reported to the leaver
            - may already read all of it, so it stays together

        """,
    }

    expect run_command("{accept_bob} --except coral/data/a.txt")
      == stopped(2, "--except coral/data/a.txt is inside coral/data, which moves as a whole")
    expect run_command("{accept_bob} --accept dee --except coral/data") == CommandResult {
      stdout: """
        moved ann/admin to to/dee/from-ann/ann/admin
        moved coral/private-sector to to/bob/from-ann/coral/private-sector

        """,
      stderr: no_folder_for("dee"),
    }

    expect run_command(plan_share) == CommandResult {
      stdout: """
        Handover of ann's folders, planned on 2026-01-05
        6 files: 4 in 2 packets, 0 to seal, 2 held

        Packet for bob: 2 files
          coral/data/ (2 files)
          Why, for project coral (2 of 3 files):
            - leads the project
            - has the same manager as the leaver
            - may already read the most of it

        Packet for cy: 2 files
          ann/teaching/ (1 file)
          coral/ethics/ (1 file)
          Why, for project coral (1 of 3 files):
            - is on the project's roster
            - reported to the leaver
            - may already read parts that bob may not
          Why, for branch ann (1 of 1 file):
            - edited 1 file here 3 to 12 months ago
            - reported to the leaver
            - may already read all of it, so it stays together

        Held in place, as it's a forwarding note: 2 files
          ann/FORWARDED-ann.txt
          coral/FORWARDED-ann.txt

        """,
    }
  })
}
