// The command line. README.md describes the commands and the files that they read.
import cli
import file_details
import io
import time
import unix { ProcessControl }
import ./acceptance { Acceptance }
import ./areas { Areas }
import ./forwarding
import ./inputs { BadInput, Sources, has_decisions_as_read }
import ./keepers { KeeperLimit }
import ./moving { Interrupted, Mover, NotStarted }
import ./places
import ./plan_file
import ./planner
import ./preview
import ./sheets
import ./shortfalls
import ./tree
import ./warnings { warn }

// The one call that moves anything is checked and replaces nothing, and the one that removes
// anything drops a spare name. Apart from those, only folders, notes and the plan are written.
claim never uses io.Folder.rename_new except [moving.Mover.move_one]
claim never uses io.Folder.remove except [moving.Mover.drop_old_name]
claim never uses io.Folder.save except [forwarding.leave_note]

// There's no way to those two calls that goes around the claims of `run_apply` and `carry_out`.
claim never uses moving.Mover.move_one except [moving.Mover.carry_out]
claim never uses moving.Mover.drop_old_name except [moving.Mover.carry_out]
claim never uses moving.Mover.carry_out except [run_apply]

// Nor is there a way to a note that goes around the syncs.
claim never uses forwarding.leave_note except [moving.Mover.finish_batch]

claim never uses files except [
  files.read,
  io.Folder.open_to_edit,
  io.Folder.lock,
  io.Folder.make_folders,
  io.Folder.rename_new,
  io.Folder.remove,
  io.Folder.sync,
  file_details.set_metadata,
  io.Folder.save,
  io.save_private,
]

// Divides a departed employee's folders among successors.
type Command =
  | plan(tree: cli.File, PlanOptions)  // preview a packet for each successor; nothing moves
  | show(plan: cli.File, ShowOptions)  // print a saved plan again
  | apply(tree: cli.File, plan: cli.File, ApplyOptions)  // move what has been accepted

data PlanOptions {
  leaver: Text,                  // the account name of the person who left
  listing: cli.File,             // the ownership listing
  rosters: cli.File,             // the project rosters
  staff: cli.File,               // the reporting lines and leaving dates
  decisions: cli.File?,          // what IT holds or gives, and what people decline
  max_keepers: KeeperLimit = 3,  // the most people that one project or branch is split among
  as_of: time.Date?,             // the day that recent activity is counted from, if not today
  out: cli.File?,                // where to save the plan
}

data ShowOptions {
  successor: Text?,  // print only this person's packet
}

data ApplyOptions {
  listing: cli.File,       // the ownership listing, as it is now
  rosters: cli.File,       // the project rosters, as they are now
  staff: cli.File,         // the reporting lines and leaving dates, as they are now
  decisions: cli.File?,    // what IT holds and what people decline, as they are now
  accept: List<Text>,      // move this successor's packet
  to: cli.File?,           // where packets go, each in PERSON/from-LEAVER
  seal: cli.File?,         // move personal material to this sealed holding area
  exceptions: List<Text>,  // leave this part of the plan where it is
}
  where accept.is_empty() == (to is none), "--accept and --to go together",
    not accept.is_empty() or seal is not none, "give --accept, --seal or both"

Command is cli.Cli

PlanOptions is cli.Cli {
  leaver as "--leaver PERSON",
  listing as "--listing CSV",
  rosters as "--rosters CSV",
  staff as "--staff CSV",
  decisions as "--decisions CSV",
  max_keepers as "--max-keepers N",
  as_of as "--as-of DATE",
  out as "--out PLAN"
}

ShowOptions is cli.Cli { successor as "--for PERSON" }

ApplyOptions is cli.Cli {
  listing as "--listing CSV",
  rosters as "--rosters CSV",
  staff as "--staff CSV",
  decisions as "--decisions CSV",
  accept as "--accept PERSON",
  to as "--to FOLDER",
  seal as "--seal FOLDER",
  exceptions as "--except PATH"
}

fn PlanOptions.sources(self) -> Sources {
  Sources {
    listing: @listing.path(),
    rosters: @rosters.path(),
    staff: @staff.path(),
    decisions: @decisions?.path(),
  }
}

fn ApplyOptions.sources(self) -> Sources {
  Sources {
    listing: @listing.path(),
    rosters: @rosters.path(),
    staff: @staff.path(),
    decisions: @decisions?.path(),
  }
}

fn run_plan(tree_path: Path, options: PlanOptions) {
  claim never uses files except [files.read, io.save_private]

  // The plan is made from the whole survey, with the limit that was asked for.
  claim before planner.make_plan(_, leaves, limit) {
    limit == options.max_keepers and last tree.survey returned found and leaves == found.leaves
  }

  claim before planner.make_plan(departure, _, _) { has_decisions_as_read(departure) }

  // That same plan is the one that's saved and shown.
  claim before plan_file.encode(saved) {
    last planner.make_plan returned made and identical(saved, made)
  }

  claim before preview.whole(shown) {
    last planner.make_plan returned made and identical(shown, made)
  }

  sources = options.sources()
  out = options.out?.path()
  if out is some(path) { check_out_path(path, sources, tree_path) }

  partial = sources.load(sheets.normalized(options.leaver))
  top = io.Folder.open_to_read(tree_path)
  departure = partial.finish(top, options.as_of else time.date(Clock.now()))

  survey = tree.survey(top, departure.records.listing, departure.leaver)
  warnings.warn_of_survey(survey, departure.leaver)
  if survey.folders == 0 {
    fail BadInput { message: "the tree has no folder of {departure.leaver}'s" }
  }

  if sources.decisions is some(path) {
    warnings.warn_of_decisions(path, shortfalls.find(departure, survey.leaves))
  }

  plan = planner.make_plan(departure, survey.leaves, options.max_keepers)

  // The plan names personal material, so others mustn't read it.
  if out is some(path) { io.save_private(path, plan_file.encode(plan)) }
  io.with_stdout(add => add(preview.whole(plan)))
}

fn check_out_path(out: Path, sources: Sources, tree_path: Path) {
  if sources.includes(out) or io.is_within(out, tree_path) {
    fail BadInput { message: "--out can't be one of the records, or be in the tree" }
  }

  // A save would follow such a link, but `is_within` can't tell where it leads.
  if io.exists(out) and io.stat(out) is none {
    fail BadInput { message: "--out can't be a link that leads to nothing" }
  }
}

fn run_show(plan_path: Path, options: ShowOptions) {
  claim never uses files except [files.read]

  plan = plan_file.decode(io.read(plan_path))
  text = match options.successor {
    some(name) => preview.packet(plan, inputs.successor_in(plan, name))
    none => preview.whole(plan)
  }

  io.with_stdout(add => add(text))
}

fn run_apply(tree_path: Path, plan_path: Path, options: ApplyOptions) {
  // Each folder that the mover has is the one that its own option names.
  claim before Mover.carry_out(mover, _) {
    areas.was_opened_at(mover.top, tree_path)
      and (if mover.areas.packets is some(area) {
        options.to is some(to) and areas.was_opened_at(area.folder, to.path())
      })
      and (if mover.areas.sealed is some(area) {
        options.seal is some(seal) and areas.was_opened_at(area.folder, seal.path())
      })
  }

  // Its moves are the saved plan's that the options accept.
  claim before Mover.carry_out(mover, moves) {
    last acceptance.accepted_moves(plan, accepted) returned picked
      and picked == moves
      and last plan_file.decode returned saved
      and identical(plan, saved)
      and mover.departure.leaver == plan.leaver
      and accepted.seals == (options.seal is not none)
      and accepted.successors.size == options.accept.size
      and (every at, name in options.accept { accepted.successors[at] == sheets.normalized(name) })
      and accepted.exceptions.size == options.exceptions.size
      and every at, path in options.exceptions { places.parse(path) == accepted.exceptions[at] }
  }

  claim before Mover.carry_out(mover, _) { has_decisions_as_read(mover.departure) }
  claim if succeeds { Mover.carry_out returned _ }

  plan = plan_file.decode(io.read(plan_path))
  successors = options.accept.map(name => inputs.successor_in(plan, name))
  moves = acceptance.accepted_moves(plan, Acceptance {
    successors,
    seals: options.seal is not none,
    exceptions: options.exceptions.map(path => {
      places.parse(path) else fail BadInput { message: "--except {path} isn't a path in the tree" }
    }),
  })

  partial = options.sources().load(plan.leaver)
  today = time.date(Clock.now())
  if partial.leaving_date > today {
    fail BadInput { message: "{plan.leaver} doesn't leave until {partial.leaving_date}" }
  }

  // All that's made is given its mode, and a stricter umask would hide the notes from colleagues.
  _ = ProcessControl.umask(0o022)

  top = io.Folder.open_to_edit(tree_path)
  departure = partial.finish(top, today)

  areas = Areas.open(departure, tree_path, options.to?.path(), options.seal?.path())
  warnings.warn_of_missing_folders(areas, successors)

  mover = Mover { departure, top, areas }
  mover.carry_out(moves)
  if moves.is_empty() { Console.print("nothing to move") }
}

fn report(exit_code: u8, message: Str) -> u8 {
  warn(message)
  exit_code
}

fn run(command: Command) {
  match command {
    :plan(tree_folder, options) => run_plan(tree_folder.path(), options)
    :show(plan, options) => run_show(plan.path(), options)
    :apply(tree_folder, plan, options) => run_apply(tree_folder.path(), plan.path(), options)
  }
}

fn main() -> u8 {
  command = cli.read<Command>("handover", reject_repeats: true) catch e { return cli.report(e) }
  run(command) catch e {
    return match e {
      NotStarted(stop) => {
        for refusal in stop.refusals { warn(refusal.reason) }
        report(1, "nothing was moved; make a new plan, or leave those out with --except")
      }
      BadInput(bad) => report(2, bad.message)
      io.Error(failure) => report(2, "{failure.unquoted()}")
      Interrupted(stop) => report(3, "stopped partway, and can be run again: {stop.cause}")
    }
  }

  0
}
