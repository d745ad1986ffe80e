// Reads the files of records that the command line names.
import io
import time
import ./decisions { Decisions }
import ./departures { Departure }
import ./listing { Listing }
import ./people { Person, Rosters, Staff }
import ./planner { Plan }
import ./safety { Records }
import ./sheets { BadLine }
import ./tree

// Something that the command was given can't be used, and nothing has been changed.
pub data BadInput { message: Text }

pub data Sources { listing: Path, rosters: Path, staff: Path, decisions: Path? }

// A departure that still lacks IT's decisions, since those are checked against the tree. Its
// records are private, so that nothing can be planned or moved until `finish` has read the holds.
pub type PartialDeparture {
  staff: Staff,
  rosters: Rosters,
  listing: Listing,
  decisions_file: Path?,
  pub readonly leaver: Person,
  pub readonly leaving_date: time.Date,
}

pub fn Sources.load(self, leaver: Person) -> PartialDeparture {
  claim if succeeds { result.leaver == leaver }

  staff = parse_file(@staff, text => Staff.parse(text))
  rosters = parse_file(@rosters, text => Rosters.parse(text))
  listing = parse_file(@listing, text => Listing.parse(text))
  leaving_date = leaving_date_of(staff, leaver)
  PartialDeparture { staff, rosters, listing, decisions_file: @decisions, leaver, leaving_date }
}

pub spec fn has_decisions_as_read(departure: Departure) -> Bool {
  last PartialDeparture.load_decisions returned loaded
    and identical(departure.records.decisions, loaded)
}

pub fn PartialDeparture.finish(take self, top: io.Folder, today: time.Date) -> Departure {
  claim if succeeds {
    has_decisions_as_read(result) and result.leaver == old @leaver
  }

  decisions = @load_decisions(top)
  PartialDeparture { staff, rosters, listing, leaver, .. } = take self
  Departure { records: Records { staff, rosters, listing, decisions }, leaver, today }
}

fn PartialDeparture.load_decisions(self, top: io.Folder) -> Decisions {
  path = @decisions_file else return Decisions.new()
  var names = tree.NamesByFolder()
  parse_file(path, text => {
    Decisions.parse(text, @staff, @listing, place => tree.is_there(top, place, edit names) == true)
  })
}

pub fn Sources.includes(self, path: Path) -> Bool {
  io.is_same_file(path, @staff)
    or io.is_same_file(path, @rosters)
    or io.is_same_file(path, @listing)
    or (@decisions is some(decisions) and io.is_same_file(path, decisions))
}

fn parse_file<T: Owned>(path: Path, parse: fn(Str) -> T fails BadLine) -> T {
  text = io.read_text(path)
  parse(text) catch e {
    fail BadInput { message: "{path.text()}, line {e.line}: {e.problem}" }
  }
}

// This keeps a slip in a name from dividing up the folders of someone who's staying.
fn leaving_date_of(staff: Staff, leaver: Str) -> time.Date {
  employee = staff.employees.get(leaver)
    else fail BadInput { message: "{leaver} isn't in the staff list" }
  employee.left else fail BadInput { message: "{leaver} has no leaving date in the staff list" }
}

// Returns the account name of a successor whom the command line names.
pub fn successor_in(plan: Plan, name: Str) -> Person {
  claim if succeeds { result == sheets.normalized(name) }

  person = sheets.normalized(name)
  if not plan.successors().has(person) {
    fail BadInput { message: "the plan has no packet for {person}" }
  }

  person
}
