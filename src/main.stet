// The command line. README.md describes the commands and the files that they read.
import cli
import io
import printf
import time
import ./inputs { BadInput, Sources }
import ./keepers { KeeperLimit }
import ./plan_file
import ./planner
import ./preview
import ./sheets
import ./ties { Departure }
import ./tree

// Divides a departed employee's folders among successors.
type Command =
  | plan(tree: cli.File, PlanOptions)  // preview a packet for each successor; nothing moves
  | show(plan: cli.File, ShowOptions)  // print a saved plan again

data PlanOptions {
  leaver: Text,                  // the account name of the person who left
  listing: cli.File,             // the ownership listing
  rosters: cli.File,             // the project rosters
  staff: cli.File,               // the reporting lines and leaving dates
  max_keepers: KeeperLimit = 3,  // the most people that one project or branch is split among
  as_of: time.Date?,             // the day that recent activity is counted from, if not today
  out: cli.File?,                // where to save the plan
}

data ShowOptions {
  successor: Text?,  // print only this person's packet
}

Command is cli.Cli

PlanOptions is cli.Cli {
  leaver as "--leaver PERSON",
  listing as "--listing CSV",
  rosters as "--rosters CSV",
  staff as "--staff CSV",
  max_keepers as "--max-keepers N",
  as_of as "--as-of DATE",
  out as "--out PLAN"
}

ShowOptions is cli.Cli { successor as "--for PERSON" }

fn run_plan(tree_path: Path, options: PlanOptions) {
  claim never uses files except [files.read, io.save_private]

  sources = Sources {
    listing: options.listing.path(),
    rosters: options.rosters.path(),
    staff: options.staff.path(),
  }

  out = options.out?.path()
  if out is some(path) and (sources.includes(path) or io.is_within(path, tree_path)) {
    fail BadInput { message: "--out can't be one of the records, or be in the tree" }
  }

  departure = Departure {
    records: sources.load(),
    leaver: sheets.normalized(options.leaver),
    today: options.as_of else time.date(Clock.now()),
  }

  leaver = departure.leaver
  _ = inputs.leaving_date(departure.records.staff, leaver)

  survey = tree.survey(io.Folder.open_to_read(tree_path), departure.records.listing, leaver)
  if survey.missing > 0 {
    warn("listed as {leaver}'s, but not in the tree: {survey.missing.with_noun("path", "paths")}")
  }

  if survey.stray_files > 0 {
    warn("{leaver}'s, but left in other people's folders: {ties.files(survey.stray_files)}")
  }

  if survey.folders == 0 {
    fail BadInput { message: "the tree has no folder of {leaver}'s" }
  }

  plan = planner.make_plan(departure, survey.leaves, options.max_keepers)

  // The plan names personal material, so others mustn't read it.
  if out is some(path) { io.save_private(path, plan_file.encode(plan)) }
  io.with_stdout(add => add(preview.whole(plan)))
}

fn run_show(plan_path: Path, options: ShowOptions) {
  claim never uses files except [files.read]

  plan = plan_file.decode(io.read(plan_path))
  text = match options.successor {
    some(name) => preview.packet(plan, inputs.successor_in(plan, name))
    none => preview.whole(plan)
  }

  io.with_stdout(add => add(text))
}

fn warn(message: Str) {
  io.print_error("handover: {printf.replace_control_chars(message)}")
}

fn run(command: Command) {
  match command {
    :plan(tree_folder, options) => run_plan(tree_folder.path(), options)
    :show(plan, options) => run_show(plan.path(), options)
  }
}

fn main() -> u8 {
  command = cli.read<Command>("handover") catch e { return cli.report(e) }
  run(command) catch e {
    match e {
      BadInput(bad) => warn(bad.message)
      io.Error(failure) => warn("{failure.unquoted()}")
    }

    return 2
  }

  0
}
