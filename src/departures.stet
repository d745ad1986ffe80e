// Who is leaving, with all the records that their handover goes by.
import time
import ./people { Person }
import ./safety { Leaf, Records }

pub data Departure { records: Records, leaver: Person, today: time.Date }

// Returns the depth of the outermost of the leaver's folders that a surveyed leaf is in.
pub fn Departure.outermost_depth(self, leaf: Leaf) -> Size {
  @records.listing.owned_depth(@leaver, leaf.place)
    else panic("a survey has only what's in the leaver's folders")
}
