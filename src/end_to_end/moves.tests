// What `apply` moves when nothing is in its way, and who can open it afterwards.
import system
import server/scenarios { CommandResult, read_file, run_command }
import ./helpers/commands { apply_command, note_heading }
import ./helpers/department { all_moved, apply_all, whereabouts, with_plan }
import ./helpers/drawn_shares { Spot, Thing, Things, Top, with_drawn_share }
import ./helpers/machine { contents_of, mode_of, set_umask }
import ./helpers/outcomes { expect_complete_handover, plan_everything }
import ./helpers/shares {
  coral_line, coral_rows, kelp_line, kelp_rows, plan_share, top_note, with_share,
}

test "apply moves each accepted packet, and seals what's personal" with scenarios {
  with_plan(() => {
    expect run_command(apply_all) == CommandResult {
      stdout: """
        moved ann/budget to out/mia/from-ann/ann/budget
        moved ann/coral/plan.txt to out/cy/from-ann/ann/coral/plan.txt
        moved ann/coral/dives to out/cy/from-ann/ann/coral/dives
        moved ann/coral/Personal to vault/personal-ann/ann/coral/Personal
        moved lab/kelp to out/dee/from-ann/lab/kelp

        """,
    }

    expect whereabouts() == all_moved
  })
}

test "packets can be accepted a part at a time" with scenarios {
  with_plan(() => {
    expect run_command("{apply_command} --accept cy --to out --except ann/coral/dives/").exit_code
      == 0
    expect whereabouts() == "tree tree tree tree cy tree tree tree tree"
    expect run_command(apply_all).stdout.contains("already moved ann/coral/plan.txt")
    expect whereabouts() == all_moved
  })
}

test "a folder in the top is handed over, with a note in the top" with scenarios {
  with_share(coral_rows, ["coral/a.txt"], () => {
    expect run_command(plan_share) == CommandResult {
      stdout: """
        Handover of ann's folders, planned on 2026-01-05
        1 file: 1 in 1 packet, 0 to seal, 0 held

        Packet for bob: 1 file
          coral/ (1 file)
          Why, for project coral (1 of 1 file):
            - leads the project
            - has the same manager as the leaver
            - may already read all of it, so it stays together

        """,
    }

    for verb in ["moved", "already moved"] {
      expect run_command("{apply_command} --accept bob --to to")
        == CommandResult { stdout: "{verb} coral to to/bob/from-ann/coral\n" }
      expect read_file("to/bob/from-ann/coral/a.txt") == "coral/a.txt"
      expect read_file(top_note) == "{note_heading}{coral_line}"
    }
  })
}

test "folders in the top move along with those further down" with scenarios {
  reef_rows = "lab,mia,*,,,,\nlab/reef,ann,@reef,reef,,,\nlab/reef/c.txt,ann,@reef,,,,\n"
  rows = "{coral_rows}{kelp_rows}{reef_rows}"
  with_share(rows, ["coral/a.txt", "kelp/b.txt", "lab/reef/c.txt"], () => {
    expect run_command(plan_share) == CommandResult {
      stdout: """
        Handover of ann's folders, planned on 2026-01-05
        3 files: 3 in 2 packets, 0 to seal, 0 held

        Packet for bob: 1 file
          coral/ (1 file)
          Why, for project coral (1 of 1 file):
            - leads the project
            - has the same manager as the leaver
            - may already read all of it, so it stays together

        Packet for cy: 2 files
          kelp/ (1 file)
          lab/reef/ (1 file)
          Why, for project kelp (1 of 1 file):
            - leads the project
            - reported to the leaver
            - may already read all of it, so it stays together
          Why, for project reef (1 of 1 file):
            - is on the project's roster
            - reported to the leaver
            - may already read all of it, so it stays together

        """,
    }

    expect run_command("{apply_command} --accept bob --accept cy --to to") == CommandResult {
      stdout: """
        moved coral to to/bob/from-ann/coral
        moved kelp to to/cy/from-ann/kelp
        moved lab/reef to to/cy/from-ann/lab/reef

        """,
    }

    expect read_file(top_note) == "{note_heading}{coral_line}{kelp_line}"
  })
}

test "a file in the top is handed over" with scenarios {
  rows = ".,ann,*,,,,\nbudget.csv,ann,mia,,,,\nreview.txt,ann,,,,,\n"
  with_share(rows, ["budget.csv", "review.txt"], () => {
    expect run_command(plan_share) == CommandResult {
      stdout: """
        Handover of ann's folders, planned on 2026-01-05
        2 files: 1 in 1 packet, 0 to seal, 1 held

        Packet for mia: 1 file
          budget.csv
          Why, for the top of the tree (1 of 2 files):
            - is the leaver's nearest remaining manager
            - may already read the most of it

        Held in place, as no suitable colleague may read it: 1 file
          review.txt

        """,
    }

    expect run_command("{apply_command} --accept mia --to to")
      == CommandResult { stdout: "moved budget.csv to to/mia/from-ann/budget.csv\n" }
    expect read_file(top_note)
      == "{note_heading}budget.csv is now kept by mia, at /here/to/mia/from-ann/budget.csv\n"
  })
}

test "whatever the tree's shape, apply moves all that was accepted and leaves its notes" (
  top: Top,
  things: Things,
) with scenarios {
  set_time_limit(120s)
  with_drawn_share(top, things, () => {
    expect_complete_handover()
    expect_complete_handover()  // This plan finds the first one's notes in the tree.
  })
}

// Says where a thing has to end up from how it was drawn, without the plan or the rules' code.
fn allowed_homes(top: Top, spot: Spot, thing: Thing) -> List<Text> {
  is_in_anns_folder = top is :the_leavers | :personal or spot is not :top | :lab
  if not is_in_anns_folder { return ["tree"] }
  if top is :personal or spot is :diary { return ["vault/personal-ann"] }

  everyone: List<Text> = ["to/bob/from-ann", "to/cy/from-ann", "to/mia/from-ann"]
  match thing {
    :private_file => ["vault/personal-ann"]
    :closed_file => ["tree"]
    :bobs_file => ["to/bob/from-ann"]
    :open_file | :link => everyone
    :empty_folder => everyone + ["tree"]
  }
}

test "each drawn thing ends up in one place, and one where it may be" (top: Top, things: Things)
    with scenarios {
  set_time_limit(120s)
  with_drawn_share(top, things, () => {
    (command, _) = plan_everything()
    expect run_command(command).exit_code == 0

    paths = contents_of(".").keys()
    for at, (spot, thing) in things {
      homes = paths.filter_map(path => Text(try path.strip_suffix("/{spot.prefix}{at}")))
      expect homes.size == 1
      expect allowed_homes(top, spot, thing).has(homes[0])
    }
  })
}

// Returns the mode of everything on the disk after a whole handover.
fn modes_after_handover(top: Top, things: Things, umask: Int) -> Map<Text, Int?> {
  var modes = Map<Text, Int?>()
  with_drawn_share(top, things, () => {
    set_umask(umask)
    (command, _) = plan_everything()
    expect run_command(command).exit_code == 0
    for path, _ in contents_of(".") { modes[path] = mode_of(system.any_path(path)) }
  })

  modes
}

test "the caller's umask has no say in who can open anything" (top: Top, things: Things)
    with scenarios {
  set_time_limit(120s)
  expect modes_after_handover(top, things, each(0, 0o027, 0o077))
    == modes_after_handover(top, things, 0o022)
}
