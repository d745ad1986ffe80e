// Runs of `apply` that fail, are cut off, are repeated or overlap.
import file_details
import io
import system
import server/scenarios {
  CommandResult, check_concurrent, main_host, read_file, run_command, write_file,
}
import ./helpers/commands { apply_command, decided, note_heading, refused }
import ./helpers/department {
  all_moved, apply_all, coral_note, homes_of, tree_files, whereabouts, with_plan,
}
import ./helpers/drawn_shares { with_drawn_share }
import ./helpers/machine {
  contents_of, fate_to, on_disk, saved_folder, write_decisions, write_plan,
}
import ./helpers/outcomes { expect_carried_out, note_for, old_path_of, plan_everything }
import ./helpers/shares {
  coral_line, coral_rows, kelp_line, kelp_rows, plan_share, top_note, with_share,
}

test "whatever fails, no file is lost, and a second run finishes the work" with scenarios {
  set_time_limit(120s)
  with_plan(() => {
    first = simulate(() => run_command(apply_all))
    if first.exit_code == 0 { expect whereabouts() == all_moved }
    for at, goal in all_moved.words().list() {
      expect ["tree", "{goal}", "tree+{goal}"].has(homes_of(tree_files[at]).join("+"))
    }

    expect run_command(apply_all).exit_code == 0
    scenarios.power_loss()
    main_host().start()
    expect whereabouts() == all_moved
    expect read_file("tree/ann/coral/FORWARDED-ann.txt") == coral_note
  })
}

test "whatever fails while things leave the top, a second run finishes the work" with scenarios {
  set_time_limit(120s)
  with_drawn_share(
    :the_leavers,
    [(:top, :open_file), (:top, :private_file), (:coral, :open_file)],
    () => {
      (command, moves) = plan_everything()
      before = contents_of(".")
      _ = simulate(() => run_command(command))
      expect run_command(command).exit_code == 0
      scenarios.power_loss()
      main_host().start()
      expect_carried_out(moves, before, contents_of("."))
    },
  )
}

test "whatever fails, and whichever move is then refused, a rerun tells of all that has left"
    with scenarios {
  set_time_limit(120s)
  with_drawn_share(
    :the_leavers,
    [(:top, :open_file), (:top, :private_file), (:coral, :open_file)],
    () => {
      (command, moves) = plan_everything()
      _ = simulate(() => run_command(command))

      // Something new takes one of the old names, so that move is refused unless it may be sealed.
      taken = old_path_of(moves[each(0..moves.size)])
      on_disk(() => {
        io.remove_tree(system.any_path(taken))
        io.make_folders(system.any_path("{taken}/new"))
        io.save(system.any_path("{taken}/new/late.txt"), "")
      })

      expect run_command(command).exit_code <= 1
      after = contents_of(".")
      for move in moves {
        (note, line) = note_for(move)
        if not after.has(old_path_of(move)) { expect (read_file(note) else "").contains(line) }
      }
    },
  )
}

table Concurrent | arguments: Str {
  to_cy          | "--accept cy --to out"
  sealing        | "--seal vault"
}

test "two runs at once act as if one ran after the other" (first: Concurrent, second: Concurrent)
    with scenarios {
  set_time_limit(120s)
  with_plan(() => {
    check_concurrent(
      "{apply_command} {first.arguments}",
      "{apply_command} {second.arguments}",
      busy: ["busy"],
    )
  })
}

test "a move that was cut off with both names is finished" with scenarios {
  with_plan(() => {
    on_disk(() => {
      io.make_folders("out/cy/from-ann/ann/coral")
      file_details.make_hard_link("tree/ann/coral/plan.txt", "out/cy/from-ann/ann/coral/plan.txt")
    })

    expect run_command(apply_all).exit_code == 0
    expect whereabouts() == all_moved
  })
}

test "a held file keeps its old name, even if a move that was cut off gave it a new one"
    with scenarios {
  with_plan(() => {
    on_disk(() => {
      io.make_folders("out/cy/from-ann/ann/coral")
      file_details.make_hard_link("tree/ann/coral/plan.txt", "out/cy/from-ann/ann/coral/plan.txt")
    })

    write_decisions("hold,ann/coral/plan.txt,,")
    before = contents_of(".")
    expect run_command("{apply_all} {decided}")
      == refused("ann/coral/plan.txt: IT has put a hold on it")
    expect contents_of(".") == before
  })
}

test "a parcel that's gone counts as moved, whatever has its new path" with scenarios {
  with_plan(() => {
    on_disk(() => io.remove_tree("tree/lab/kelp"))
    write_file("out/dee/from-ann/lab/kelp", "something else")
    expect run_command("{apply_command} --accept dee --to out")
      == CommandResult { stdout: "already moved lab/kelp to out/dee/from-ann/lab/kelp\n" }
    expect read_file("tree/lab/FORWARDED-ann.txt")
      == "{note_heading}kelp is now kept by dee, at /here/out/dee/from-ann/lab/kelp\n"
  })
}

test "a handover that stopped before the top had its note is finished" with scenarios {
  with_share("{coral_rows}{kelp_rows}", ["kelp/b.txt"], () => {
    write_file("to/bob/from-ann/coral/a.txt", "coral/a.txt")
    write_plan("ann", [saved_folder("coral", fate_to("bob")), saved_folder("kelp", fate_to("cy"))])

    expect run_command("{apply_command} --accept bob --accept cy --to to") == CommandResult {
      stdout: "already moved coral to to/bob/from-ann/coral\nmoved kelp to to/cy/from-ann/kelp\n",
    }

    expect read_file(top_note) == "{note_heading}{coral_line}{kelp_line}"
  })
}

test "a move that was cut off before its note gets one, even if the rerun is refused"
    with scenarios {
  with_share("{coral_rows}{kelp_rows}", ["coral/a.txt", "kelp/b.txt"], () => {
    expect run_command(plan_share).exit_code == 0
    on_disk(() => {
      io.make_folders("to/bob/from-ann")
      io.rename("tree/coral", "to/bob/from-ann/coral")
    })

    write_file("tree/kelp/late.txt", "")
    run = run_command("{apply_command} --accept bob --accept cy --to to")
    expect read_file(top_note) == "{note_heading}{coral_line}"
    expect (run.exit_code, run.stdout) == (1, "already moved coral to to/bob/from-ann/coral\n")
  })
}
