// Works out what IT's `give` rows hand to whom.
import ./decisions { Gift }
import ./departures { Departure }
import ./safety { Leaf }
import ./work_files { is_work_file }

// The row at this line covers the leaf, and the rules let its person have it.
pub spec fn could_give(departure: Departure, gift: Gift, leaf: Leaf) -> Bool {
  departure.records.decisions.has_gift_of(departure.records.listing, gift, leaf.place)
    and safety.may_go(departure.records, departure.leaver, leaf, :successor(gift.person))
}

pub spec fn is_given(departure: Departure, leaf: Leaf) -> Bool {
  any gift: Gift { could_give(departure, gift, leaf) }
}

pub spec fn is_last_to_give(departure: Departure, gift: Gift, leaf: Leaf) -> Bool {
  could_give(departure, gift, leaf) and every other: Gift {
    if could_give(departure, other, leaf) { other.line <= gift.line }
  }
}

// Returns the last of the rows that could give this leaf.
pub fn winner(departure: Departure, leaf: Leaf) -> Gift? {
  claim (result is not none) == is_given(departure, leaf)
  claim if result is some(gift) { is_last_to_give(departure, gift, leaf) }

  records = departure.records
  records.decisions.gifts_of(records.listing, leaf.place)
    .filter(gift => records.refusal(departure.leaver, leaf, :successor(gift.person)) is none)
    .max_by(gift => gift.line)
}

// Of the work files that a row covers and no hold does, some are given by it, and some are ones
// that its person may not read.
pub data Count { offered: Int = 0, given: Int = 0, unreadable: Int = 0 }

// Has each row that offers a file.
pub fn count(departure: Departure, leaves: [Leaf]) -> Map<Gift, Count> {
  records = departure.records
  var counts = Map<Gift, Count>()
  for leaf in leaves {
    offers = records.decisions.gifts_of(records.listing, leaf.place)
    if offers.is_empty() or records.is_on_hold(leaf.place) { continue }
    if not is_work_file(departure, leaf) { continue }

    chosen = winner(departure, leaf)
    for gift in offers {
      edit so_far = counts.get_or_insert(gift, Count {})
      so_far.offered += 1
      if chosen == gift {
        so_far.given += 1
      } else if not records.may_read(gift.person, leaf) {
        so_far.unreadable += 1
      }
    }
  }

  counts
}
