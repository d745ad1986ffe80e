// Draws the boundaries. A parcel is a file, or a folder with all that's in it, and moves in one
// piece.
import ./departures { Departure }
import ./fates { Fate, Verdict }
import ./forwarding
import ./places { Place }
import ./safety { Leaf }

pub data Parcel { is_folder: Bool, files: Int, fate: Fate }
pub type Parcels = Map<Place, Parcel>

// Makes each parcel as large as it can be. The verdicts have to cover a whole survey, in its order.
pub fn wrap(departure: Departure, verdicts: [Verdict]) -> Parcels {
  var parcels = Parcels()
  wrap_contents(departure, verdicts, 0, edit parcels)
  parcels
}

// The verdicts are those for all that's in one folder, which is at this depth.
fn wrap_contents(departure: Departure, verdicts: [Verdict], depth: Size, edit parcels: Parcels) {
  for group in verdicts.chunks_by(verdict => places.subfolder_name(verdict.leaf.place, depth)) {
    leaf = group[0].leaf
    if places.subfolder_name(leaf.place, depth) is none {
      for single in group {
        parcels[single.leaf.place] = parcel_of([single], single.leaf.is_folder, single.fate)
      }
    } else if departure.outermost_depth(leaf) <= depth + 1
        and shared_fate(departure, group) is some(fate)
        and not (fate is :seal and may_be_partly_sealed(departure.leaver, group)) {
      parcels[leaf.place[..depth + 1]] = parcel_of(group, true, fate)
    } else {
      wrap_contents(departure, group, depth + 1, edit parcels)
    }
  }
}

// Returns the fate that all of a folder can share. Clutter goes along with the rest, if the rules
// let it go there.
fn shared_fate(departure: Departure, verdicts: [Verdict]) -> Fate? {
  records = departure.records
  fate =
    (verdicts.first_where(verdict => not records.is_clutter(verdict.leaf)) else verdicts[0]).fate
  for verdict in verdicts {
    if verdict.fate == fate { continue }
    if not records.is_clutter(verdict.leaf) { return none }
    if records.refusal(departure.leaver, verdict.leaf, try fate.destination()) is not none {
      return none
    }
  }

  fate
}

// A note shows that part of this folder may have been sealed, which took the folder's own new name.
// A link or a folder of the note's name shows no such thing. Splitting the folder around one would
// call for a note there, which it would block.
fn may_be_partly_sealed(leaver: Str, verdicts: [Verdict]) -> Bool {
  verdicts.any(verdict => forwarding.may_be_note(leaver, verdict.leaf))
}

fn parcel_of(verdicts: [Verdict], is_folder: Bool, fate: Fate) -> Parcel {
  files = verdicts.count(verdict => not verdict.leaf.is_folder)
  Parcel { is_folder, files, fate }
}

// The leaf is in the parcel at this depth and in no other, and may go where that parcel goes.
// It doesn't stay if it may be sealed.
spec fn lands_at(departure: Departure, parcels: Parcels, leaf: Leaf, depth: Int) -> Bool {
  0 <= depth <= leaf.place.size
    and (every other in 0..leaf.place.size + 1 {
      parcels.has(leaf.place[..other]) == (other == depth)
    })
    and match parcels[leaf.place[..depth]].fate {
      :hand_over(person) =>
        safety.may_go(departure.records, departure.leaver, leaf, :successor(person))
      :seal => safety.may_go(departure.records, departure.leaver, leaf, :sealed)
      :stay(_) => not safety.may_go(departure.records, departure.leaver, leaf, :sealed)
    }
}

pub spec fn lands_once(departure: Departure, parcels: Parcels, leaf: Leaf) -> Bool {
  any depth in 0..leaf.place.size + 1 { lands_at(departure, parcels, leaf, depth) }
}

// Judges the finished boundaries by the leaves' own paths, and trusts nothing that chose them.
pub fn is_sound(departure: Departure, parcels: Parcels, leaves: [Leaf]) -> Bool {
  claim if result {
    every leaf in leaves { lands_once(departure, parcels, leaf) }
  }

  for leaf in leaves {
    if not is_sound_for(departure, parcels, leaf) { return false }
  }

  true
}

fn is_sound_for(departure: Departure, parcels: Parcels, leaf: Leaf) -> Bool {
  claim if result { lands_once(departure, parcels, leaf) }

  depth = only_depth(parcels, leaf.place) else return false
  is_allowed = match parcels[leaf.place[..depth]].fate.destination() {
    some(destination) => departure.records.refusal(departure.leaver, leaf, destination) is none
    none => departure.records.refusal(departure.leaver, leaf, :sealed) is not none
  }

  prove if is_allowed { lands_at(departure, parcels, leaf, depth) }
  is_allowed
}

pub spec fn has_fate(parcels: Parcels, leaf: Leaf, fate: Fate) -> Bool {
  (any depth in 0..leaf.place.size + 1 { parcels.has(leaf.place[..depth]) })
    and every depth in 0..leaf.place.size + 1 {
      if parcels.get(leaf.place[..depth]) is some(parcel) { parcel.fate == fate }
    }
}

// The leaf is clutter, and is handed over inside a folder.
pub spec fn goes_along(departure: Departure, parcels: Parcels, leaf: Leaf) -> Bool {
  safety.is_desktop_clutter(departure.records.listing, leaf) and any depth in 0..leaf.place.size {
    parcels.get(leaf.place[..depth]) is some(parcel) and parcel.fate is :hand_over(_)
  }
}

// Makes sure that drawing the boundaries changed no leaf's fate, but for clutter that goes along.
pub fn is_faithful(departure: Departure, parcels: Parcels, verdicts: [Verdict]) -> Bool {
  claim if result {
    every verdict in verdicts {
      has_fate(parcels, verdict.leaf, verdict.fate) or goes_along(departure, parcels, verdict.leaf)
    }
  }

  for Verdict { leaf, fate } in verdicts {
    depth = only_depth(parcels, leaf.place) else return false
    planned = parcels[leaf.place[..depth]].fate
    if planned == fate { continue }

    is_in_handed_folder = depth < leaf.place.size and planned is :hand_over(_)
    if not (is_in_handed_folder and departure.records.is_clutter(leaf)) { return false }
  }

  true
}

// Returns the depth of the parcel that a place is in, or none unless there's exactly one.
pub fn only_depth(parcels: Parcels, place: [Text]) -> Size? {
  claim if result is some(depth) {
    depth <= place.size
      and every other in 0..place.size + 1 { parcels.has(place[..other]) == (other == depth) }
  }

  var found: Size? = none
  for depth in 0..place.size + 1 {
    invariant if found is some(earlier) { earlier < depth }
    invariant every other in 0..depth { parcels.has(place[..other]) == (found == other) }

    if not parcels.has(place[..depth]) { continue }
    if found is not none { return none }
    found = depth
  }

  found
}
