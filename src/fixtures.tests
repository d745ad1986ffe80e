// A small department for the tests. Ann is the one who has left.
import ./listing { Listing }
import ./people { Rosters, Staff }
import ./places { Place }
import ./safety { Records }

pub const staff_csv = """
  person,manager,left
  head,,
  mia,head,
  ann,mia,2026-12-31
  bob,mia,
  cy,head,
  dee,head,
  eve,head,
  gus,mia,2026-06-30
  """

pub const rosters_csv = """
  project,person,role
  coral,gus,lead
  coral,ann,member
  coral,bob,member
  coral,cy,member
  kelp,dee,lead
  kelp,cy,member
  """

pub const listing_header = "path,owner,readers,project,kind,edited_by,edited_on\n"

pub fn records_of(listing_rows: Str) -> Records {
  Records {
    staff: Staff.parse(staff_csv),
    rosters: Rosters.parse(rosters_csv),
    listing: Listing.parse("{listing_header}{listing_rows}"),
  }
}

pub fn place_of(path: Str) -> Place { places.parse(path) else panic("a test's path is valid") }
