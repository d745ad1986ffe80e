// Reads the files of records that the command line names.
import io
import time
import ./decisions { Decisions }
import ./listing { Listing }
import ./planner { Plan }
import ./people { Person, Rosters, Staff }
import ./safety { Records }
import ./sheets { BadLine }
import ./tree

// Something that the command was given can't be used, and nothing has been changed.
pub data BadInput { message: Text }

pub data Sources { listing: Path, rosters: Path, staff: Path, decisions: Path? }

// This leaves out the decisions, which are checked against these records and the tree.
pub fn Sources.load(self) -> Records {
  Records {
    staff: parse_file(@staff, text => Staff.parse(text)),
    rosters: parse_file(@rosters, text => Rosters.parse(text)),
    listing: parse_file(@listing, text => Listing.parse(text)),
    decisions: Decisions.new(),
  }
}

pub fn Sources.load_decisions(self, records: Records, top: io.Folder) -> Decisions {
  path = @decisions else return Decisions.new()
  var names = tree.NamesByFolder()
  parse_file(path, text => {
    Decisions.parse(
      text,
      records.staff,
      records.listing,
      place => tree.is_there(top, place, edit names) == true,
    )
  })
}

pub fn Sources.includes(self, path: Path) -> Bool {
  io.is_same_file(path, @staff)
    or io.is_same_file(path, @rosters)
    or io.is_same_file(path, @listing)
    or (@decisions is some(decisions) and io.is_same_file(path, decisions))
}

fn parse_file<T: Owned>(path: Path, parse: fn(Str) -> T fails BadLine) -> T {
  text = io.read_text(path)
  parse(text) catch e {
    fail BadInput { message: "{path.text()}, line {e.line}: {e.problem}" }
  }
}

// This keeps a slip in a name from dividing up the folders of someone who's staying.
pub fn leaving_date(staff: Staff, leaver: Str) -> time.Date {
  employee = staff.employees.get(leaver)
    else fail BadInput { message: "{leaver} isn't in the staff list" }
  employee.left else fail BadInput { message: "{leaver} has no leaving date in the staff list" }
}

// Returns the account name of a successor whom the command line names.
pub fn successor_in(plan: Plan, name: Str) -> Person {
  claim if succeeds { result == sheets.normalized(name) }

  person = sheets.normalized(name)
  if not plan.successors().has(person) {
    fail BadInput { message: "the plan has no packet for {person}" }
  }

  person
}
