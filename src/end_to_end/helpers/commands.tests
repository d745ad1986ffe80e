// The command lines that many tests run, and the program's words that many expect.
import server/scenarios { CommandResult }

pub const records = "--listing listing.csv --rosters rosters.csv --staff staff.csv"
pub const decided = "--decisions decisions.csv"
pub const plan_command = "plan tree --leaver ann {records}"
pub const apply_command = "apply tree plan.json {records}"
pub const seal_only = "{apply_command} --seal vault"

pub fn stopped(exit_code: Int, message: Str) -> CommandResult {
  CommandResult { exit_code, stderr: "handover: {message}\n" }
}

pub fn refused(reason: Str) -> CommandResult { all_refused([reason]) }

pub fn all_refused(reasons: [Str]) -> CommandResult {
  CommandResult {
    exit_code: 1,
    stderr: reasons.map(reason => "handover: can't move {reason}\n").join("")
      + "handover: nothing was moved; make a new plan, or leave those out with --except\n",
  }
}

pub fn marked(path: Str) -> Text { "handover: marked personal, but not in the tree: {path}\n" }
pub fn restricted(path: Str) -> Text { "handover: restricted, but not in the tree: {path}\n" }

pub fn about_row(line: Int, problem: Str) -> Text {
  "handover: decisions.csv, line {line}: {problem}\n"
}

pub fn no_folder_for(person: Str) -> Text {
  "handover: {person} has no folder in --to, so the packet will be private to you and not to them\n"
}

pub const note_heading = "ann has left, and some of what was in this folder has moved.\n"
pub const sealing_line = "Personal material was moved to the sealed holding area. Ask central IT.\n"
