// What `plan` and `show` print: the packets, the limit on keepers and the reasons.
import server/scenarios { CommandResult, run_command, write_file }
import ./helpers/commands { decided, plan_command, stopped }
import ./helpers/department { full_preview, with_department, with_plan }
import ./helpers/machine { write_decisions, write_listing }
import ./helpers/shares { plan_share, with_coral }

test "plan previews each packet, with its reasons" with scenarios {
  with_department(() => {
    expect run_command(plan_command) == CommandResult { stdout: full_preview }
  })
}

test "show prints a saved plan, or one packet of it" with scenarios {
  with_plan(() => {
    expect run_command("show plan.json") == CommandResult { stdout: full_preview }
    expect run_command("show plan.json --for Dee").stdout == """
      Handover of ann's folders, planned on 2027-03-01

      Packet for dee: 1 file
        lab/kelp/ (1 file)
        Why, for project kelp (1 of 1 file):
          - leads the project
          - may already read all of it, so it stays together

      """
    expect run_command("show plan.json --for bob") == stopped(2, "the plan has no packet for bob")
  })
}

test "--as-of moves the day that activity is counted from" with scenarios {
  with_department(() => {
    expect run_command("{plan_command} --as-of 2027-09-01").stdout.contains("3 to 12 months ago")
  })
}

test "a file's name can't forge a line of the preview" with scenarios {
  with_department(() => {
    write_file("tree/ann/x\nPacket for eve", "")
    expect run_command(plan_command).stdout.contains("  ann/x\u{fffd}Packet for eve\n")
  })
}

// Each folder has one reader, and by their points they come in the order dee, bob, cy and
// then the manager.
const scattered_rows = """
  reef,ann,*,coral,,,
  reef/a/1.txt,ann,bob,,,,
  reef/b/1.txt,ann,cy,,,,
  reef/c/1.txt,dee,,,,,
  reef/d/1.txt,ann,mia,,,,
  """

fn with_scattered_project(scene: fn()) {
  with_department(() => {
    write_listing(scattered_rows)
    for name in ["a", "b", "c", "d"] { write_file("tree/reef/{name}/1.txt", "") }
    scene()
  })
}

test "--max-keepers limits a project's keepers, and is 3 if it's left out" with scenarios {
  (option, summary) = each(
    ("--max-keepers 1", "4 files: 1 in 1 packet, 0 to seal, 3 held"),
    ("--max-keepers 2", "4 files: 2 in 2 packets, 0 to seal, 2 held"),
    ("", "4 files: 3 in 3 packets, 0 to seal, 1 held"),
    ("--max-keepers 4", "4 files: 4 in 4 packets, 0 to seal, 0 held"),
    ("--max-keepers 9223372036854775807", "4 files: 4 in 4 packets, 0 to seal, 0 held"),
  )

  with_scattered_project(() => {
    run = run_command("{plan_command} {option}")
    expect (run.exit_code, run.stderr) == (0, "")
    expect run.stdout.lines()[1] == summary
  })
}

test "the preview says what --max-keepers holds back" with scenarios {
  with_scattered_project(() => {
    expect run_command("{plan_command} --max-keepers 2").stdout.ends_with("""
      Held in place, as one more keeper would scatter the work: 2 files
        reef/b/ (1 file)
        reef/d/ (1 file)

      """)
  })
}

test "--max-keepers limits a branch's keepers too" with scenarios {
  with_department(() => {
    write_listing("reef,ann,*,,,,\nreef/1.txt,bob,,,,,\nreef/2.txt,cy,,,,,\nreef/3.txt,mia,,,,,")
    for name in 1..=3 { write_file("tree/reef/{name}.txt", "") }
    expect run_command("{plan_command} --max-keepers 2").stdout.lines()[1]
      == "3 files: 2 in 2 packets, 0 to seal, 1 held"
  })
}

test "--max-keepers counts each project apart" with scenarios {
  with_department(() => {
    expect run_command("{plan_command} --max-keepers 1") == CommandResult { stdout: full_preview }
  })
}

test "a second keeper's work is counted over the whole project" with scenarios {
  rows = """
    coral,ann,@coral,coral,,,
    coral/a/1,ann,bob,,,,
    coral/a/2,ann,bob,,,cy,2025-06-01
    coral/b/1,cy,bob,,,cy,2026-01-01
    coral/b/2,ann,bob;cy,,,cy,2026-01-01
    coral/b/3,ann,cy,,,cy,2026-01-01
    """
  with_coral(rows, ["a/1", "a/2", "b/1", "b/2", "b/3"], () => {
    expect run_command(plan_share) == CommandResult {
      stdout: """
        Handover of ann's folders, planned on 2026-01-05
        5 files: 5 in 2 packets, 0 to seal, 0 held

        Packet for bob: 2 files
          coral/a/ (2 files)
          Why, for project coral (2 of 5 files):
            - leads the project
            - has the same manager as the leaver
            - may already read the most of it

        Packet for cy: 3 files
          coral/b/ (3 files)
          Why, for project coral (3 of 5 files):
            - is on the project's roster
            - edited 3 files here in the last 90 days
            - edited 1 file here 3 to 12 months ago
            - owns 1 file here
            - reported to the leaver
            - may already read parts that bob may not

        """,
    }
  })
}

test "a keeper isn't said to read the most if the manager may take more" with scenarios {
  rows = """
    coral,ann,*,coral,,,
    coral/a,ann,cy;mia,,,,
    coral/x/b,ann,mia,,,,
    coral/x/c,ann,mia,,,,
    """
  packet = """
    Packet for cy: 1 file
      coral/a
      Why, for project coral (1 of 3 files):
        - is on the project's roster
        - reported to the leaver
    """
  with_coral(rows, ["a", "x/b", "x/c"], () => {
    write_decisions("decline,coral/x,,mia")
    write_file("rosters.csv", "project,person,role\ncoral,cy,member\n")
    expect run_command(plan_share) == CommandResult {
      stdout: """
        Handover of ann's folders, planned on 2026-01-05
        3 files: 3 in 2 packets, 0 to seal, 0 held

        {packet}
            - may already read the most of it, apart from the manager

        Packet for mia: 2 files
          coral/x/ (2 files)
          Why, for project coral (2 of 3 files):
            - is the leaver's nearest remaining manager
            - may already read parts that cy may not

        """,
    }

    expect run_command("{plan_share} {decided}") == CommandResult {
      stdout: """
        Handover of ann's folders, planned on 2026-01-05
        3 files: 1 in 1 packet, 0 to seal, 2 held

        {packet}
            - may already read the most of it

        Held in place, as those who may read it declined: 2 files
          coral/x/ (2 files)

        """,
    }
  })
}
