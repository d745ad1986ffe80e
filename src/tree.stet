// Finds what's really in the tree, which may differ from the listing. No link is followed.
import io
import ./listing { Listing }
import ./places { Place }
import ./safety { Leaf }

pub data Survey {
  // all that's in the leaver's folders, in the order of `places.is_before`
  leaves: List<Leaf> = [],
  folders: Int = 0,      // the leaver's outermost folders
  stray_files: Int = 0,  // the leaver's files in other people's folders
  missing: MissingRows = MissingRows {},
}

// The paths of the rows that match nothing in the tree, and so protect nothing.
pub data MissingRows {
  owned: List<Text> = [],       // the leaver's outermost rows
  personal: List<Text> = [],    // all that are marked personal, in the listing's order
  restricted: List<Text> = [],  // the outermost that keep someone out, sorted
}

pub fn survey(top: io.Folder, listing: Listing, leaver: Str) -> Survey {
  var found = Survey {}, names = NamesByFolder()
  for place, row in listing.rows {
    if row.kind == :personal {
      // A mark that can't be looked up only stops the survey if it's in the leaver's folders.
      if listing.owned_depth(leaver, place) is not none { _ = top.exists(places.path(place)) }
      if is_there(top, place, edit names) == false {
        found.missing.personal.push(places.path(place))
      }
    }

    if row.access.owner != leaver or listing.owned_depth(leaver, place) != place.size { continue }

    match top.stat(places.path(place))?.kind {
      none => found.missing.owned.push(places.path(place))
      some(:folder) => {
        found.folders += 1
        found.leaves.append(leaves_in(top, place))
      }
      some(_) => found.stray_files += 1
    }
  }

  found.missing.restricted = missing_restricted(top, listing, edit names)
  found.leaves.sort_with((a, b) => places.is_before(a.place, b.place))
  found
}

// Returns the sorted paths of the rows that keep someone out and match nothing in the tree, apart
// from those below another.
fn missing_restricted(top: io.Folder, listing: Listing, edit names: NamesByFolder) -> List<Text> {
  var missing = Set<Place>()
  for place, row in listing.rows {
    if not row.access.readers.has(:everyone) and is_there(top, place, edit names) == false {
      missing.add(place)
    }
  }

  outermost = missing.keys().filter(place => not is_below_any(place, missing))
  outermost.map(place => places.path(place)).sorted()
}

fn is_below_any(place: [Text], folders: Set<Place>) -> Bool {
  for depth in 0..place.size {
    if folders.has(place[..depth]) { return true }
  }

  false
}

// The folders that have been listed so far, with none for one that couldn't be.
pub type NamesByFolder = Map<Place, Set<Text>?>

// Returns none for what can't be looked up. The folders' own lists come first, because a disk that
// ignores case finds a path that no row of that spelling applies to.
pub fn is_there(top: io.Folder, place: [Text], edit names: NamesByFolder) -> Bool? {
  is_spelled = is_spelled_so(top, place, edit names)
  if is_spelled == true { return true }

  exists = top.exists(places.path(place)) catch _ { return none }
  exists and is_spelled != false
}

// Returns none if a folder on the way can't be listed, and the others all have their names.
fn is_spelled_so(top: io.Folder, place: [Text], edit names: NamesByFolder) -> Bool? {
  // A folder that has been listed was found by its spelling, so those above it needn't be asked.
  var known = max(place.size - 1, 0)
  while known > 0 and not names.has(place[..known]) { known -= 1 }

  var answer: Bool? = true
  for depth in known..place.size {
    folder = place[..depth]
    if not names.has(folder) {
      names[folder] = Set.of(top.list_names(places.path(folder))) catch _ { none }
    }

    match names[folder] {
      some(listed) => if not listed.has(place[depth]) { return false }
      none => answer = none
    }
  }

  answer
}

// Returns the leaves that would move along with this place, or none if nothing is there.
pub fn leaves_at(top: io.Folder, place: [Text]) -> List<Leaf>? {
  stat = try top.stat(places.path(place))
  if stat.kind is :folder { leaves_in(top, place) } else { [leaf_of(place, stat)] }
}

fn leaf_of(take place: Place, stat: io.Stat) -> Leaf {
  Leaf { place, is_folder: stat.kind is :folder, is_special: stat.kind is not :file | :folder }
}

// The place made of the first `depth` names of another, and what's there.
pub data Nearest { depth: Size, stat: io.Stat }

// Returns what's at this place, or else the nearest thing above it, which may be a file or a link.
pub fn nearest(top: io.Folder, place: [Text]) -> Nearest {
  for depth in reverse 0..place.size + 1 {
    found = top.stat(places.path(place[..depth])) catch io.Error { reason: :link, .. } { none }
    if found is some(stat) { return Nearest { depth, stat } }
  }

  fail top.error("", :missing)
}

fn leaves_in(top: io.Folder, folder: [Text]) -> List<Leaf> {
  entries = top.walk(places.path(folder), _ => true)
  if entries.is_empty() and folder.size > 0 { return [Leaf { place: folder, is_folder: true }] }

  var parents = Set<Text>()
  for entry in entries {
    if entry.name.cut_last('/') is (parent, some(_)) { parents.add(parent) }
  }

  var leaves = List<Leaf>()
  for entry in entries {
    if entry.stat.kind is :folder and parents.has(entry.name) { continue }

    var place = copy folder
    for name in entry.name.split('/') { place.push(name) }
    leaves.push(leaf_of(place, entry.stat))
  }

  leaves
}
