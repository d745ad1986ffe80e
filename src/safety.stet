// The rules about where a file may go. Planning and moving both ask this module.
import ./listing { Access, Listing, Reader }
import ./people { Person, Rosters, Staff }
import ./personal_names
import ./places { Place }

pub data Records { staff: Staff, rosters: Rosters, listing: Listing }

// A file, a link or an empty folder. Any other folder is judged by the leaves below it.
pub data Leaf { place: Place, is_folder: Bool = false }

pub type Destination = successor(Person) | sealed

pub table Refusal | message: Str {
  has_left        | "its successor isn't on the staff, or has a leaving date"
  personal        | "it's personal"
  unlisted        | "the listing has no row for it"
  unreadable      | "its successor isn't allowed to read it"
  not_personal    | "it isn't personal"
}

// The spec functions state the rules for the claims, apart from the code that applies them.

pub spec fn is_on_roster(rosters: Rosters, project: Str, person: Str) -> Bool {
  rosters.projects.get(project) is some(roster) and roster.has(person)
}

pub spec fn lets_in(access: Access, rosters: Rosters, person: Str) -> Bool {
  access.owner == person or any reader in access.readers {
    match reader {
      :everyone => true
      :person(name) => name == person
      :project(project) => is_on_roster(rosters, project, person)
    }
  }
}

pub spec fn could_already_read(records: Records, person: Str, leaf: Leaf) -> Bool {
  (leaf.is_folder or records.listing.rows.has(leaf.place))
    and every depth in 0..leaf.place.size + 1 {
      if records.listing.rows.get(leaf.place[..depth]) is some(row) {
        lets_in(row.access, records.rosters, person)
      }
    }
}

spec fn starts_personal_material(listing: Listing, place: [Text]) -> Bool {
  if listing.rows.get(place) is some(row) and row.kind is some(kind) {
    kind is :personal
  } else {
    place.size > 0 and personal_names.is_personal_name(place[place.size - 1])
  }
}

pub spec fn is_personal_material(listing: Listing, place: [Text]) -> Bool {
  any depth in 0..place.size + 1 { starts_personal_material(listing, place[..depth]) }
}

pub spec fn is_still_here(staff: Staff, person: Str) -> Bool {
  staff.employees.has(person) and staff.employees[person].left is none
}

pub spec fn may_go(records: Records, leaf: Leaf, destination: Destination) -> Bool {
  match destination {
    :successor(person) => is_still_here(records.staff, person)
      and could_already_read(records, person, leaf)
      and not is_personal_material(records.listing, leaf.place)
    :sealed => is_personal_material(records.listing, leaf.place)
  }
}

fn Records.admits(self, access: Access, person: Str) -> Bool {
  claim result == lets_in(access, @rosters, person)

  access.owner == person or access.readers.any(reader => @includes(reader, person))
}

pub fn Records.includes(self, reader: Reader, person: Str) -> Bool {
  match reader {
    :everyone => true
    :person(name) => name == person
    :project(project) => @rosters.role_of(project, person) is not none
  }
}

// Nothing is known of who may read a file that the listing leaves out.
pub fn Records.is_unlisted(self, leaf: Leaf) -> Bool {
  not leaf.is_folder and not @listing.rows.has(leaf.place)
}

pub fn Records.may_read(self, person: Str, leaf: Leaf) -> Bool {
  claim result == could_already_read(self, person, leaf)

  if @is_unlisted(leaf) { return false }
  for depth in 0..leaf.place.size + 1 {
    row = @listing.rows.get(leaf.place[..depth]) else continue
    if not @admits(row.access, person) { return false }
  }

  true
}

pub proof fn same_gates_admit_alike(
  records: Records,
  person: Str,
  gates: [Access],
  first: Leaf,
  second: Leaf,
) {
  claim if listing.are_gates_to(records.listing, first.place, gates)
      and listing.are_gates_to(records.listing, second.place, gates)
      and could_already_read(records, person, first)
      and (second.is_folder or records.listing.rows.has(second.place)) {
    could_already_read(records, person, second)
  }
}

// A row's kind overrules its own name, but nothing overrules a personal folder above it.
pub fn Records.is_personal(self, place: [Text]) -> Bool {
  claim result == is_personal_material(@listing, place)

  for depth in 0..place.size + 1 {
    if @is_marked_personal(place[..depth]) { return true }
  }

  false
}

fn Records.is_marked_personal(self, place: [Text]) -> Bool {
  claim result == starts_personal_material(@listing, place)

  if @listing.rows.get(place) is some(row) and row.kind is some(kind) { return kind is :personal }
  place.last() is some(name) and personal_names.sounds_personal(name)
}

pub fn Records.refusal(self, leaf: Leaf, destination: Destination) -> Refusal? {
  claim (result is none) == may_go(self, leaf, destination)

  // Whatever else the records say, a successor never gets what's inside a folder that's marked
  // personal, or a file that its owner has shared with nobody.
  claim if result is none and destination is :successor(_) {
    every depth in 0..leaf.place.size + 1 {
      if @listing.rows.get(leaf.place[..depth]) is some(row) { row.kind != :personal }
    }
  }

  claim if result is none and destination is :successor(person) {
    if @listing.rows.get(leaf.place) is some(row) and row.access.readers.is_empty() {
      row.access.owner == person
    }
  }

  is_personal = @is_personal(leaf.place)
  :successor(person) = destination else return if is_personal { none } else { :not_personal }

  if not @staff.is_staying(person) { return :has_left }
  if is_personal { return :personal }
  if @is_unlisted(leaf) { return :unlisted }
  if not @may_read(person, leaf) { return :unreadable }
  none
}
