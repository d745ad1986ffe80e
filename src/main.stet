// The command line. README.md describes the commands and the files that they read.
import cli
import io
import printf
import time
import ./inputs { BadInput, Sources }
import ./keepers { KeeperLimit }
import ./planner
import ./preview
import ./sheets
import ./ties { Departure }
import ./tree

// Divides a departed employee's folders among successors.
type Command =
  | plan(tree: cli.File, PlanOptions)  // preview a packet for each successor; nothing moves

data PlanOptions {
  leaver: Text,                  // the account name of the person who left
  listing: cli.File,             // the ownership listing
  rosters: cli.File,             // the project rosters
  staff: cli.File,               // the reporting lines and leaving dates
  max_keepers: KeeperLimit = 3,  // the most people that one project or branch is split among
  as_of: time.Date?,             // the day that recent activity is counted from, if not today
}

Command is cli.Cli

PlanOptions is cli.Cli {
  leaver as "--leaver PERSON",
  listing as "--listing CSV",
  rosters as "--rosters CSV",
  staff as "--staff CSV",
  max_keepers as "--max-keepers N",
  as_of as "--as-of DATE"
}

fn run_plan(tree_path: Path, options: PlanOptions) {
  claim never uses files except [files.read]

  sources = Sources {
    listing: options.listing.path(),
    rosters: options.rosters.path(),
    staff: options.staff.path(),
  }

  departure = Departure {
    records: sources.load(),
    leaver: sheets.normalized(options.leaver),
    today: options.as_of else time.date(Clock.now()),
  }

  leaver = departure.leaver
  _ = inputs.leaving_date(departure.records.staff, leaver)

  survey = tree.survey(io.Folder.open_to_read(tree_path), departure.records.listing, leaver)
  if survey.missing > 0 {
    warn("listed as {leaver}'s, but not in the tree: {survey.missing.with_noun("path", "paths")}")
  }

  if survey.stray_files > 0 {
    warn("{leaver}'s, but left in other people's folders: {ties.files(survey.stray_files)}")
  }

  if survey.folders == 0 {
    fail BadInput { message: "the tree has no folder of {leaver}'s" }
  }

  plan = planner.make_plan(departure, survey.leaves, options.max_keepers)
  io.with_stdout(add => add(preview.whole(plan)))
}

fn warn(message: Str) {
  io.print_error("handover: {printf.replace_control_chars(message)}")
}

fn run(command: Command) {
  match command {
    :plan(tree_folder, options) => run_plan(tree_folder.path(), options)
  }
}

fn main() -> u8 {
  command = cli.read<Command>("handover") catch e { return cli.report(e) }
  run(command) catch e {
    match e {
      BadInput(bad) => warn(bad.message)
      io.Error(failure) => warn("{failure.unquoted()}")
    }

    return 2
  }

  0
}
