// Tells the work, which may be given or divided, from personal material, notes and unlisted files.
import ./departures { Departure }
import ./fates { Fate }
import ./forwarding
import ./safety { Leaf }

pub spec fn is_listed_work(departure: Departure, leaf: Leaf) -> Bool {
  not safety.is_personal_material(departure.records.listing, leaf.place)
    and not (leaf.place.last() is some(name) and name == "FORWARDED-{departure.leaver}.txt")
    and (leaf.is_folder or departure.records.listing.rows.has(leaf.place))
}

// Returns the fate of a leaf that's kept out of the handover, and none for work.
pub fn fate_unless_work(departure: Departure, leaf: Leaf) -> Fate? {
  claim (result is none) == is_listed_work(departure, leaf)

  if departure.records.is_personal(leaf.place) {
    is_colleagues = departure.records.is_colleagues(departure.leaver, leaf)
    return if is_colleagues { :stay(:colleagues) } else { :seal }
  }

  if forwarding.has_note_name(departure.leaver, leaf.place) { return :stay(:note) }
  if departure.records.is_unlisted(leaf) { return :stay(:unlisted) }
  none
}

pub fn is_work_file(departure: Departure, leaf: Leaf) -> Bool {
  not leaf.is_folder and fate_unless_work(departure, leaf) is none
}
