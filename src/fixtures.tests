// A small department for the tests. Ann is the one who has left.
import time
import ./decisions { Decisions }
import ./departures { Departure }
import ./listing { Listing }
import ./people { Rosters, Staff }
import ./places { Place }
import ./safety { Leaf, Records }

pub const staff_csv = """
  person,manager,left
  head,,
  mia,head,
  ann,mia,2026-12-31
  bob,mia,
  cy,head,
  dee,head,
  eve,head,
  gus,mia,2026-06-30
  """

pub const rosters_csv = """
  project,person,role
  coral,gus,lead
  coral,ann,member
  coral,bob,member
  coral,cy,member
  kelp,dee,lead
  kelp,cy,member
  """

pub const listing_header = "path,owner,readers,project,kind,edited_by,edited_on\n"
pub const decisions_header = "decision,path,project,person\n"

pub fn records_of(listing_rows: Str, decision_rows: Str = "") -> Records {
  staff = Staff.parse(staff_csv)
  listing = Listing.parse("{listing_header}{listing_rows}")
  Records {
    staff,
    rosters: Rosters.parse(rosters_csv),
    listing,
    decisions: Decisions.parse("{decisions_header}{decision_rows}", staff, listing, _ => true),
  }
}

pub fn place_of(path: Str) -> Place { places.parse(path) else panic("a test's path is valid") }

pub fn departure_of(listing_rows: Str, decision_rows: Str = "") -> Departure {
  today = time.Date.of(2027, 1, 7) else panic("that's a date")
  Departure { records: records_of(listing_rows, decision_rows), leaver: "ann", today }
}

// Takes each row whose name has a dot for a file, and lists them as a survey would.
pub fn listed_files(departure: Departure) -> List<Leaf> {
  var files = departure.records.listing.rows.keys().filter(place => places.path(place).has('.'))
  files.sort_with((a, b) => places.is_before(a, b))
  files.map(place => Leaf { place })
}
