// Draws the boundaries. A parcel is a file, or a folder with all that's in it, and moves in one
// piece.
import ./fates { Fate, Verdict }
import ./places { Place }
import ./safety { Leaf }
import ./ties { Departure }

pub data Parcel { is_folder: Bool, files: Int, fate: Fate }
pub type Parcels = Map<Place, Parcel>

// Makes each parcel as large as it can be. The verdicts have to cover a whole survey, in its order.
pub fn wrap(departure: Departure, verdicts: [Verdict]) -> Parcels {
  var parcels = Parcels()
  wrap_contents(departure, verdicts, 0, edit parcels)
  parcels
}

// The verdicts are those for all that's in one folder, which is at this depth.
fn wrap_contents(departure: Departure, verdicts: [Verdict], depth: Size, edit parcels: Parcels) {
  for group in verdicts.chunks_by(verdict => places.subfolder_name(verdict.leaf.place, depth)) {
    Verdict { leaf, fate } = group[0]
    if places.subfolder_name(leaf.place, depth) is none {
      for single in group {
        parcels[single.leaf.place] = parcel_of([single], single.leaf.is_folder)
      }
    } else if departure.outermost_depth(leaf) <= depth + 1
        and group.all(other => other.fate == fate) {
      parcels[leaf.place[..depth + 1]] = parcel_of(group, true)
    } else {
      wrap_contents(departure, group, depth + 1, edit parcels)
    }
  }
}

fn parcel_of(verdicts: [Verdict], is_folder: Bool) -> Parcel {
  files = verdicts.count(verdict => not verdict.leaf.is_folder)
  Parcel { is_folder, files, fate: verdicts[0].fate }
}

// The leaf is in the parcel at this depth and in no other, and may go where that parcel goes.
// It isn't held if it may be sealed.
spec fn lands_at(departure: Departure, parcels: Parcels, leaf: Leaf, depth: Int) -> Bool {
  0 <= depth <= leaf.place.size
    and (every other in 0..leaf.place.size + 1 {
      parcels.has(leaf.place[..other]) == (other == depth)
    })
    and match parcels[leaf.place[..depth]].fate {
      :hand_over(person) =>
        safety.may_go(departure.records, departure.leaver, leaf, :successor(person))
      :seal => safety.may_go(departure.records, departure.leaver, leaf, :sealed)
      :hold(_) => not safety.may_go(departure.records, departure.leaver, leaf, :sealed)
    }
}

pub spec fn lands_once(departure: Departure, parcels: Parcels, leaf: Leaf) -> Bool {
  any depth in 0..leaf.place.size + 1 { lands_at(departure, parcels, leaf, depth) }
}

// Judges the finished boundaries by the leaves' own paths, and trusts nothing that chose them.
pub fn is_sound(departure: Departure, parcels: Parcels, leaves: [Leaf]) -> Bool {
  claim if result {
    every leaf in leaves { lands_once(departure, parcels, leaf) }
  }

  for leaf in leaves {
    if not is_sound_for(departure, parcels, leaf) { return false }
  }

  true
}

fn is_sound_for(departure: Departure, parcels: Parcels, leaf: Leaf) -> Bool {
  claim if result { lands_once(departure, parcels, leaf) }

  depth = only_depth(parcels, leaf.place) else return false
  is_allowed = match parcels[leaf.place[..depth]].fate.destination() {
    some(destination) => departure.records.refusal(departure.leaver, leaf, destination) is none
    none => departure.records.refusal(departure.leaver, leaf, :sealed) is not none
  }

  prove if is_allowed { lands_at(departure, parcels, leaf, depth) }
  is_allowed
}

pub spec fn has_fate(parcels: Parcels, leaf: Leaf, fate: Fate) -> Bool {
  (any depth in 0..leaf.place.size + 1 { parcels.has(leaf.place[..depth]) })
    and every depth in 0..leaf.place.size + 1 {
      if parcels.get(leaf.place[..depth]) is some(parcel) { parcel.fate == fate }
    }
}

// Makes sure that drawing the boundaries changed no leaf's fate.
pub fn is_faithful(parcels: Parcels, verdicts: [Verdict]) -> Bool {
  claim if result {
    every verdict in verdicts { has_fate(parcels, verdict.leaf, verdict.fate) }
  }

  for Verdict { leaf, fate } in verdicts {
    depth = only_depth(parcels, leaf.place) else return false
    if parcels[leaf.place[..depth]].fate != fate { return false }
  }

  true
}

// Returns the depth of the parcel that a place is in, or none unless there's exactly one.
pub fn only_depth(parcels: Parcels, place: [Text]) -> Size? {
  claim if result is some(depth) {
    depth <= place.size
      and every other in 0..place.size + 1 { parcels.has(place[..other]) == (other == depth) }
  }

  var found: Size? = none
  for depth in 0..place.size + 1 {
    invariant if found is some(earlier) { earlier < depth }
    invariant every other in 0..depth { parcels.has(place[..other]) == (found == other) }

    if not parcels.has(place[..depth]) { continue }
    if found is not none { return none }
    found = depth
  }

  found
}
