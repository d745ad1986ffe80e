// The folders that things move into: one that has the packets, and the sealed holding area.
import file_details
import io
import ./departures { Departure }
import ./inputs { BadInput }
import ./places { Place }
import ./safety { Destination }

pub type Area {
  pub readonly folder: io.Folder,
  pub readonly full_path: Text,
  pub readonly place_in_tree: Place?,
}

pub type Areas { pub readonly packets: Area?, pub readonly sealed: Area? }

// The spec functions say where a move has to land, apart from the code that works it out.

pub spec fn is_area_for(areas: Areas, destination: Destination, folder: io.Folder) -> Bool {
  match destination {
    :successor(_) => areas.packets is some(area) and identical(area.folder, folder)
    :sealed => areas.sealed is some(area) and identical(area.folder, folder)
  }
}

pub spec fn is_target_for(leaver: Str, destination: Destination, place: [Text], path: Str) -> Bool {
  match destination {
    :successor(person) => path == ([person, "from-{leaver}"] + place).join("/")
    :sealed => path == (["personal-{leaver}"] + place).join("/")
  }
}

// The place is in the sealed area, or is in the area for packets and not under the leaver's name.
pub spec fn is_settled(areas: Areas, leaver: Str, place: [Text]) -> Bool {
  (areas.sealed?.place_in_tree is some(top) and place.starts_with(top))
    or (areas.packets?.place_in_tree is some(top)
      and place.starts_with(top)
      and (place.size == top.size or place[top.size] != leaver))
}

pub spec fn was_opened_at(folder: io.Folder, path: Path) -> Bool {
  any io.Folder.open_to_edit(named) returned opened {
    identical(named, path) and identical(opened, folder)
  }
}

pub fn Areas.open(departure: Departure, tree: Path, packets: Path?, sealed: Path?) -> Areas {
  claim if succeeds and result.packets is some(area) {
    packets is some(path) and was_opened_at(area.folder, path)
  }

  claim if succeeds and result.sealed is some(area) {
    sealed is some(path) and was_opened_at(area.folder, path)
  }

  if packets is some(first)
      and sealed is some(second)
      and (io.is_within(first, second) or io.is_within(second, first)) {
    fail BadInput { message: "--to and --seal have to be apart" }
  }

  var areas = Areas { packets: none, sealed: none }
  if packets is some(path) {
    area = open_area(departure, tree, path, "--to")

    // Whoever could make a folder here could put their own in a successor's name.
    if (area.mode() & 0o022) != 0 {
      fail BadInput { message: "others can write to the --to folder (chmod go-w mends that)" }
    }

    areas.packets = area
  }

  if sealed is some(path) {
    area = open_area(departure, tree, path, "--seal")
    if (area.mode() & 0o077) != 0 {
      fail BadInput { message: "others can open the --seal folder (chmod 700 mends that)" }
    }

    areas.sealed = area
  }

  areas
}

// An area may be in the tree, as it has to be if the tree is a whole disk.
fn open_area(departure: Departure, tree: Path, path: Path, option: Str) -> Area {
  folder = io.Folder.open_to_edit(path)
  if io.is_within(tree, path) {
    fail BadInput { message: "the tree can't be in the {option} folder" }
  }

  full_path = io.real_path(path)
  tree_path = io.real_path(tree)
  place_in_tree = full_path.strip_prefix("{tree_path.trim_suffix("/")}/")
    .map(below => places.parse(below) else panic("a real path has only plain names"))
  if place_in_tree is some(place)
      and departure.records.listing.owned_depth(departure.leaver, place) is not none {
    fail BadInput { message: "the {option} folder can't be in a folder of {departure.leaver}'s" }
  }

  Area { folder, full_path, place_in_tree }
}

fn Area.mode(self) -> Int { file_details.metadata_of(@folder).mode }

pub fn Areas.of(self, destination: Destination) -> read Area {
  match destination {
    :successor(_) => @packets else panic("--accept comes with --to")
    :sealed => @sealed else panic("only --seal accepts the sealing")
  }
}

pub fn Areas.has_folder_for(self, person: Str) -> Bool {
  @of(:successor(person)).folder.exists(person)
}

// What has been handed over or sealed is no longer the leaver's to divide, even if it's in the
// tree. But their own folder of packets, which has what others left to them, is.
pub fn Areas.keeps(self, leaver: Str, place: [Text], is_folder: Bool) -> Bool {
  if below(@sealed, place) is not none { return true }

  inside = below(@packets, place) else return false
  is_own_folder = inside.first() == leaver and (is_folder or inside.size > 1)
  not is_own_folder
}

// Returns the rest of a place's names if it's in this area.
fn below(area: Area?, place: [Text]) -> List<Text>? {
  top = try area?.place_in_tree
  if place.starts_with(top) { place[top.size..] } else { none }
}

// Returns the folder in an area that stands for the top of the tree.
pub fn base_of(leaver: Str, destination: Destination) -> Place {
  match destination {
    :successor(person) => [person, "from-{leaver}"]
    :sealed => ["personal-{leaver}"]
  }
}

// Returns where in its area a place moves to. It keeps its whole path, so no two can collide.
pub fn target_of(leaver: Str, destination: Destination, place: [Text]) -> Text {
  claim is_target_for(leaver, destination, place, result)

  places.path(base_of(leaver, destination) + place)
}

// Makes the folder that stands for `parent`, and those above it. Only the owner of the successor's
// own folder can get in, because the folders that used to keep others out are left behind.
pub fn Area.prepare(self, leaver: Str, destination: Destination, parent: [Text]) {
  base = base_of(leaver, destination)
  @folder.make_folders(target_of(leaver, destination, parent), mode: 0o700)
  file_details.set_metadata(@folder, places.path(base), mode: 0o700)

  :successor(person) = destination else return
  owner = file_details.metadata_of(@folder.subfolder(person)).user
  for depth in 0..parent.size + 1 {
    made = @folder.subfolder(target_of(leaver, destination, parent[..depth]))
    if file_details.metadata_of(made).user != owner { file_details.set_metadata(made, user: owner) }
  }
}
