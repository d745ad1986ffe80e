// Forwarding notes, and other things that have a note's name.
import file_details
import io
import server/scenarios { CommandResult, read_file, remove_file, run_command, write_file }
import ./helpers/commands {
  apply_command, decided, note_heading, plan_command, refused, seal_only, sealing_line,
}
import ./helpers/department { apply_all, coral_note, expect_refusal, listing_rows, with_plan }
import ./helpers/drawn_shares { Spot, Thing, Things, Top, with_drawn_share }
import ./helpers/machine {
  contents_of, mode_of, on_disk, put_obstacle, set_umask, write_decisions, write_listing,
}
import ./helpers/outcomes { expect_complete_handover, plan_everything }
import ./helpers/shares { coral_rows, plan_share, top_note, with_coral, with_share }

test "a note says where things went, however many runs it took" with scenarios {
  with_plan(() => {
    expect run_command("{apply_command} --accept cy --to out").exit_code == 0
    expect read_file("tree/lab/FORWARDED-ann.txt") is none
    for _ in 0..2 {
      expect run_command(apply_all).exit_code == 0
      expect read_file("tree/ann/coral/FORWARDED-ann.txt") == coral_note
    }
  })
}

test "a later plan leaves the notes where they are" with scenarios {
  with_plan(() => {
    expect run_command(apply_all).exit_code == 0
    write_listing("{listing_rows}ann/FORWARDED-ann.txt,root,*,,,,")
    expect run_command(plan_command).stdout
      .ends_with("forwarding note: 2 files\n  ann/FORWARDED-ann.txt\n  ann/coral/ (1 file)\n")
  })
}

test "the top's note is private if the top's names are" with scenarios {
  (top_mode, note_mode) = each((0o755, 0o644), (0o711, 0o600))
  with_share(coral_rows, ["coral/a.txt"], () => {
    on_disk(() => file_details.chmod("tree", top_mode))
    expect run_command(plan_share).exit_code == 0
    expect run_command("{apply_command} --accept bob --to to").exit_code == 0
    expect mode_of(top_note) == note_mode
  })
}

test "colleagues can read a note even if apply is run with a strict umask" with scenarios {
  with_plan(() => {
    set_umask(0o077)
    expect run_command(apply_all).exit_code == 0
    expect mode_of("tree/lab/FORWARDED-ann.txt") == 0o644
  })
}

// Something of the note's name that stays.

test "a file that has the note's name keeps what it had" with scenarios {
  with_plan(() => {
    write_file("tree/ann/coral/FORWARDED-ann.txt", "Ask Mia.")
    expect run_command(apply_all).exit_code == 0
    expect read_file("tree/ann/coral/FORWARDED-ann.txt") == "Ask Mia.\n{coral_note}"
  })
}

test "a held file of the note's name stays, and gets the note's lines" with scenarios {
  with_coral(coral_rows, ["a.txt", "FORWARDED-ann.txt"], () => {
    write_decisions("hold,coral/FORWARDED-ann.txt,,")
    expect run_command("{plan_share} {decided}").exit_code == 0
    expect run_command("{apply_command} --accept bob --to to {decided}").exit_code == 0
    expect read_file("tree/coral/FORWARDED-ann.txt")
      == "coral/FORWARDED-ann.txt\n{note_heading}"
        + "a.txt is now kept by bob, at /here/to/bob/from-ann/coral/a.txt\n"
  })
}

test "a colleague's personal file of the note's name stays, and is treated like any file there"
    with scenarios {
  rows = "lab,ann,*,,,,\nlab/a.csv,ann,mia,,,,\nlab/FORWARDED-ann.txt,bob,,,personal,,\n"
  with_share(rows, ["lab/a.csv", "lab/FORWARDED-ann.txt"], () => {
    if each(false, true) {
      put_obstacle("tree/lab/FORWARDED-ann.txt", :strangers_file)
      (command, _) = plan_everything()
      expect run_command(command)
        == refused("lab/a.csv: lab/FORWARDED-ann.txt is in the way of its forwarding note")
    } else {
      expect_complete_handover()
    }

    expect contents_of("vault").is_empty()
  })
}

test "a link that has the note's name isn't written through" with scenarios {
  with_plan(() => {
    on_disk(() => file_details.make_symlink("rota.txt", "tree/lab/FORWARDED-ann.txt"))

    expect_refusal("lab/kelp: lab/FORWARDED-ann.txt is in the way of its forwarding note")
  })
}

test "nothing moves out of the top if a folder has the note's name" with scenarios {
  with_share(coral_rows, ["coral/a.txt", "FORWARDED-ann.txt/b.txt"], () => {
    expect run_command(plan_share).exit_code == 0
    expect run_command("{apply_command} --accept bob --to to")
      == refused("coral: FORWARDED-ann.txt is in the way of its forwarding note")
    expect read_file("tree/coral/a.txt") == "coral/a.txt"
  })
}

test "nothing moves if a stranger's file has the note's name in a drop folder" with scenarios {
  with_plan(() => {
    write_file("tree/lab/FORWARDED-ann.txt", "")
    on_disk(() => {
      file_details.chown("tree/lab/FORWARDED-ann.txt", 1002, none)
      file_details.chmod("tree/lab", 0o1777)
    })

    expect_refusal("lab/kelp: lab/FORWARDED-ann.txt is in the way of its forwarding note")
  })
}

// A file of the note's name that's sealed.

test "a personal file that has the note's name doesn't take the note with it" with scenarios {
  rows = ".,ann,*,,,,\nBudget.csv,ann,mia,,,,\nFORWARDED-ann.txt,ann,,,personal,,\n"
  with_share(rows, ["Budget.csv", "FORWARDED-ann.txt"], () => {
    expect run_command(plan_share).exit_code == 0
    expect run_command("{apply_command} --accept mia --to to --seal vault").exit_code == 0
    expect read_file("vault/personal-ann/FORWARDED-ann.txt") == "FORWARDED-ann.txt"
    expect read_file(top_note)
      == "{note_heading}{sealing_line}Budget.csv is now kept by mia, at /here/to/mia/from-ann/Budget.csv\n"
  })
}

test "a stranger's file of the note's name in a drop folder makes way if it's sealed"
    with scenarios {
  rows = "lab,ann,*,,,,\nlab/a.csv,ann,mia,,,,\nlab/FORWARDED-ann.txt,guest,,,personal,,\n"
  with_share(rows, ["lab/a.csv", "lab/FORWARDED-ann.txt"], () => {
    put_obstacle("tree/lab/FORWARDED-ann.txt", :strangers_file)
    expect_complete_handover()
  })
}

test "wherever a personal file has the note's name, it's sealed and the note is whole" (
  top: Top,
  things: Things,
  spot: Spot,
) with scenarios {
  set_time_limit(120s)
  with_drawn_share(top, things, () => {
    path = "{spot.prefix}FORWARDED-ann.txt"
    rows = read_file("listing.csv") else panic("it was written")
    write_file("listing.csv", "{rows}{path},{Thing.private_file.cells}\n")
    write_file("tree/{path}", path)
    expect_complete_handover()
  })
}

// Everything in a personal top is planned for sealing, even the note that an earlier run left.
test "a note that's sealed isn't mistaken for the one that replaces it" with scenarios {
  with_share(".,ann,*,,personal,,\n", ["diary.txt", "tax.txt"], () => {
    seal = "{apply_command} --seal vault"
    expect run_command(plan_share).exit_code == 0
    expect run_command("{seal} --except tax.txt").exit_code == 0
    expect run_command(plan_share).exit_code == 0

    for verb in ["moved", "already moved"] {
      expect run_command(seal) == CommandResult {
        stdout: "{verb} FORWARDED-ann.txt to vault/personal-ann/FORWARDED-ann.txt\n"
          + "{verb} tax.txt to vault/personal-ann/tax.txt\n",
      }

      expect read_file(top_note) == "{note_heading}{sealing_line}"
    }

    // Anything that someone has added hasn't been sealed.
    write_file(top_note, "{note_heading}Dear diary\n")
    expect run_command(seal).exit_code == 1
  })
}

// A file of the note's name that's sealed after a handover.

// The handover adds its line to the personal file, and the file is only sealed by a later run.
const hand_over_budget = "{apply_command} --accept mia --to to"

const budget_line = "Budget.csv is now kept by mia, at /here/to/mia/from-ann/Budget.csv\n"
const sealed_note = "vault/personal-ann/FORWARDED-ann.txt"
const personal_note_text = "FORWARDED-ann.txt\n{note_heading}{budget_line}"

fn with_unsealed_personal_note(scene: fn()) {
  rows = ".,ann,*,,,,\nBudget.csv,ann,mia,,,,\nFORWARDED-ann.txt,ann,,,personal,,\n"
  with_share(rows, ["Budget.csv", "FORWARDED-ann.txt"], () => {
    on_disk(() => file_details.chmod(top_note, 0o600))
    expect run_command(plan_share).exit_code == 0
    expect run_command(hand_over_budget).exit_code == 0
    expect read_file(top_note) == personal_note_text
    scene()
  })
}

test "lines that are sealed with a personal file are written back by the earlier apply"
    with scenarios {
  with_unsealed_personal_note(() => {
    expect run_command(seal_only)
      == CommandResult { stdout: "moved FORWARDED-ann.txt to {sealed_note}\n" }
    expect read_file(top_note) == "{note_heading}{sealing_line}"

    for _ in 0..2 {
      expect run_command(hand_over_budget)
        == CommandResult { stdout: "already moved Budget.csv to to/mia/from-ann/Budget.csv\n" }
      expect read_file(top_note) == "{note_heading}{sealing_line}{budget_line}"
      expect run_command(seal_only)
        == CommandResult { stdout: "already moved FORWARDED-ann.txt to {sealed_note}\n" }
    }

    expect read_file(top_note) == "{note_heading}{sealing_line}{budget_line}"
    expect read_file(sealed_note) == personal_note_text
  })
}

test "a personal file isn't opened up by getting a note's lines" with scenarios {
  with_unsealed_personal_note(() => {
    expect mode_of(top_note) == 0o600
    expect run_command(seal_only).exit_code == 0
    expect (mode_of(sealed_note), mode_of(top_note)) == (some(0o600), some(0o644))
  })
}

test "whatever fails in the later sealing, running both again restores the note" with scenarios {
  set_time_limit(120s)
  with_unsealed_personal_note(() => {
    _ = simulate(() => run_command(seal_only))
    expect run_command(seal_only).exit_code == 0
    expect run_command(hand_over_budget).exit_code == 0
    expect read_file(top_note) == "{note_heading}{sealing_line}{budget_line}"
    expect read_file(sealed_note) == personal_note_text
  })
}

// Saving the note parts the file's two names, and then neither is known to be spare.
test "a handover that comes between a cut-off sealing and its rerun loses nothing" with scenarios {
  with_unsealed_personal_note(() => {
    on_disk(() => {
      io.make_folders("vault/personal-ann")
      file_details.make_hard_link(top_note, sealed_note)
    })

    expect run_command(hand_over_budget).exit_code == 0
    expect run_command(seal_only) == refused("FORWARDED-ann.txt: {sealed_note} already exists")
    expect read_file(each(top_note, sealed_note)) == personal_note_text

    remove_file(sealed_note)
    expect run_command(seal_only).exit_code == 0
    expect read_file(sealed_note) == personal_note_text
  })
}
