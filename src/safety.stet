// The rules about where a file may go. Planning and moving both ask this module.
import ./decisions { Decisions }
import ./listing { Access, Listing, Reader }
import ./people { Person, Rosters, Staff }
import ./personal_names
import ./places { Place }

pub data Records { staff: Staff, rosters: Rosters, listing: Listing, decisions: Decisions }

// A file, a link or an empty folder. Any other folder is judged by the leaves below it.
pub data Leaf {
  place: Place,
  is_folder: Bool = false,
  is_special: Bool = false,  // a link, a pipe or the like
}

pub type Destination = successor(Person) | sealed

pub table Refusal | message: Str {
  on_hold         | "IT has put a hold on it"
  has_left        | "its successor isn't on the staff, or has a leaving date"
  personal        | "it's personal"
  unlisted        | "the listing has no row for it"
  unreadable      | "its successor isn't allowed to read it"
  declined        | "its successor declined it"
  not_personal    | "it isn't personal"
  colleagues      | "it's a colleague's personal material"
}

// The spec functions state the rules for the claims, apart from the code that applies them.

pub spec fn is_on_roster(rosters: Rosters, project: Str, person: Str) -> Bool {
  rosters.projects.get(project) is some(roster) and roster.has(person)
}

pub spec fn lets_in(access: Access, records: Records, person: Str) -> Bool {
  access.owner == person or any reader in access.readers {
    match reader {
      :everyone => true
      :named(list) => records.listing.name_lists.get(Int(list)) is some(names) and names.has(person)
      :project(project) => is_on_roster(records.rosters, project, person)
    }
  }
}

pub spec fn is_desktop_clutter(listing: Listing, leaf: Leaf) -> Bool {
  not leaf.is_folder
    and not listing.rows.has(leaf.place)
    and leaf.place.last() is some(name)
    and (name == ".DS_Store" or name == "Thumbs.db" or name == "desktop.ini")
}

pub spec fn could_already_read(records: Records, person: Str, leaf: Leaf) -> Bool {
  (leaf.is_folder
      or records.listing.rows.has(leaf.place)
      or is_desktop_clutter(records.listing, leaf))
    and every depth in 0..leaf.place.size + 1 {
      if records.listing.rows.get(leaf.place[..depth]) is some(row) {
        lets_in(row.access, records, person)
      }
    }
}

// The person could already read the leaf, and hasn't declined it.
pub spec fn could_take(records: Records, person: Str, leaf: Leaf) -> Bool {
  could_already_read(records, person, leaf)
    and not records.decisions.has_decline_by(records.listing, person, leaf.place)
}

spec fn starts_personal_material(listing: Listing, place: [Text]) -> Bool {
  if listing.rows.get(place) is some(row) and row.kind is some(kind) {
    kind is :personal
  } else {
    place.size > 0 and personal_names.is_personal_name(place[place.size - 1])
  }
}

pub spec fn is_personal_material(listing: Listing, place: [Text]) -> Bool {
  any depth in 0..place.size + 1 { starts_personal_material(listing, place[..depth]) }
}

// The leaver's outermost folder around this leaf is personal, or lies in a personal folder.
spec fn is_in_personal_home(listing: Listing, leaver: Str, leaf: Leaf) -> Bool {
  any depth in 0..leaf.place.size + 1 {
    (depth < leaf.place.size or leaf.is_folder)
      and listing.is_listed_as(leaf.place[..depth], leaver)
      and (every above in 0..depth { not listing.is_listed_as(leaf.place[..above], leaver) })
      and is_personal_material(listing, leaf.place[..depth])
  }
}

// Someone else on the staff list owns the outermost personal folder or file that the leaf is in.
pub spec fn belongs_to_colleague(records: Records, leaver: Str, leaf: Leaf) -> Bool {
  not is_in_personal_home(records.listing, leaver, leaf) and any depth in 0..leaf.place.size + 1 {
    starts_personal_material(records.listing, leaf.place[..depth])
      and (every above in 0..depth {
        not starts_personal_material(records.listing, leaf.place[..above])
      })
      and any person, _ in records.staff.employees {
        person != leaver and records.listing.is_owned_by(leaf.place[..depth], person)
      }
  }
}

pub spec fn is_still_here(staff: Staff, person: Str) -> Bool {
  staff.employees.has(person) and staff.employees[person].left is none
}

pub spec fn may_go(records: Records, leaver: Str, leaf: Leaf, destination: Destination) -> Bool {
  not records.decisions.has_hold_on(records.listing, leaf.place) and match destination {
    :successor(person) => is_still_here(records.staff, person)
      and could_take(records, person, leaf)
      and not is_personal_material(records.listing, leaf.place)
    :sealed => is_personal_material(records.listing, leaf.place)
      and not belongs_to_colleague(records, leaver, leaf)
  }
}

fn Records.admits(self, access: Access, person: Str) -> Bool {
  claim result == lets_in(access, self, person)

  access.owner == person or access.readers.any(reader => @includes(reader, person))
}

pub fn Records.includes(self, reader: Reader, person: Str) -> Bool {
  match reader {
    :everyone => true
    :named(list) => @listing.name_lists.get(Int(list)) is some(names) and names.has(person)
    :project(project) => @rosters.role_of(project, person) is not none
  }
}

pub fn Records.is_unlisted(self, leaf: Leaf) -> Bool {
  not leaf.is_folder and not @listing.rows.has(leaf.place)
}

// Desktops drop these files into any folder that someone browses, and the listing skips them.
pub fn Records.is_clutter(self, leaf: Leaf) -> Bool {
  claim result == is_desktop_clutter(@listing, leaf)

  leaf.place.last() is some(".DS_Store" | "Thumbs.db" | "desktop.ini") and @is_unlisted(leaf)
}

// Clutter is as open as its folder. Nothing is known of who may read any other file with no row.
pub fn Records.has_unknown_readers(self, leaf: Leaf) -> Bool {
  @is_unlisted(leaf) and not @is_clutter(leaf)
}

pub fn Records.may_read(self, person: Str, leaf: Leaf) -> Bool {
  claim result == could_already_read(self, person, leaf)

  if @has_unknown_readers(leaf) { return false }
  for depth in 0..leaf.place.size + 1 {
    row = @listing.rows.get(leaf.place[..depth]) else continue
    if not @admits(row.access, person) { return false }
  }

  true
}

pub fn Records.has_declined(self, person: Str, place: [Text]) -> Bool {
  claim result == @decisions.has_decline_by(@listing, person, place)

  @decisions.is_decliner(person, @decisions.declined_scopes(@listing, place))
}

pub fn Records.may_take(self, person: Str, leaf: Leaf) -> Bool {
  claim result == could_take(self, person, leaf)

  @may_read(person, leaf) and not @has_declined(person, leaf.place)
}

pub proof fn same_gates_admit_alike(
  records: Records,
  person: Str,
  gates: [Access],
  first: Leaf,
  second: Leaf,
) {
  claim if listing.are_gates_to(records.listing, first.place, gates)
      and listing.are_gates_to(records.listing, second.place, gates)
      and could_already_read(records, person, first)
      and (second.is_folder or records.listing.rows.has(second.place)) {
    could_already_read(records, person, second)
  }
}

pub fn Records.is_personal(self, place: [Text]) -> Bool {
  claim result == is_personal_material(@listing, place)

  @personal_depth(place) is not none
}

// Returns the depth of the outermost personal folder or file that a place is in. A row's kind
// overrules its own name, but nothing overrules a personal folder above it.
fn Records.personal_depth(self, place: [Text]) -> Size? {
  for depth in 0..place.size + 1 {
    if @is_personal_itself(place[..depth]) { return depth }
  }

  none
}

// Says whether a leaf is the personal material of someone on the staff list other than the leaver.
pub fn Records.is_colleagues(self, leaver: Str, leaf: Leaf) -> Bool {
  claim result == belongs_to_colleague(self, leaver, leaf)

  start = @personal_depth(leaf.place) else return false
  is_all_the_leavers = @listing.owned_depth(leaver, leaf.place) is some(outermost)
    and outermost >= start
    and (outermost < leaf.place.size or leaf.is_folder)
  if is_all_the_leavers { return false }

  owner = @listing.owner_of(leaf.place[..start]) else return false
  owner != leaver and @staff.employees.has(owner)
}

// Goes by the kind on this place's row, or else by its name, and not by the folders above it.
fn Records.is_personal_itself(self, place: [Text]) -> Bool {
  claim result == starts_personal_material(@listing, place)

  if @listing.rows.get(place) is some(row) and row.kind is some(kind) { return kind is :personal }
  place.last() is some(name) and personal_names.sounds_personal(name)
}

pub fn Records.is_on_hold(self, place: [Text]) -> Bool { @decisions.holds(@listing, place) }

pub fn Records.refusal(self, leaver: Str, leaf: Leaf, destination: Destination) -> Refusal? {
  claim (result is none) == may_go(self, leaver, leaf, destination)

  // Whatever else the records say, a successor never gets what's inside a folder that's marked
  // personal, or anything, even clutter, at or below what its owner has shared with nobody.
  claim if result is none and destination is :successor(_) {
    every depth in 0..leaf.place.size + 1 {
      if @listing.rows.get(leaf.place[..depth]) is some(row) { row.kind != :personal }
    }
  }

  claim if result is none and destination is :successor(person) {
    every depth in 0..leaf.place.size + 1 {
      if @listing.rows.get(leaf.place[..depth]) is some(row) and row.access.readers.is_empty() {
        row.access.owner == person
      }
    }
  }

  // Nothing in a colleague's own personal folder or file goes anywhere, if it's in a work folder
  // of the leaver's. And what's in the leaver's own can always be sealed, unless IT holds it.
  claim every depth in 1..leaf.place.size + 1 {
    if @listing.rows.get(leaf.place[..depth]) is some(row)
        and row.kind == :personal
        and not is_personal_material(@listing, leaf.place[..depth - 1]) {
      if row.access.owner == leaver {
        if destination is :sealed {
          (result is none) != @decisions.has_hold_on(@listing, leaf.place)
        }
      } else if @staff.employees.has(row.access.owner)
          and any above in 0..depth { @listing.is_listed_as(leaf.place[..above], leaver) } {
        result is not none
      }
    }
  }

  // Whatever the other rows say, nothing at or below a held path goes anywhere, and nothing at or
  // below a declined one goes to whoever declined it.
  claim every row in @decisions.rows {
    if row.scope is :path(top) and leaf.place.starts_with(top) and result is none {
      row.ruling is not :hold
        and if destination is :successor(person) { row.ruling != :decline(person) }
    }
  }

  if @is_on_hold(leaf.place) { return :on_hold }

  is_personal = @is_personal(leaf.place)
  :successor(person) = destination else {
    if not is_personal { return :not_personal }
    return if @is_colleagues(leaver, leaf) { :colleagues } else { none }
  }

  if not @staff.is_staying(person) { return :has_left }
  if is_personal { return :personal }
  if @has_unknown_readers(leaf) { return :unlisted }
  if not @may_read(person, leaf) { return :unreadable }
  if @has_declined(person, leaf.place) { return :declined }
  none
}
