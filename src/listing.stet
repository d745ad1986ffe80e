// The ownership listing, which has a row for each file and folder.
import csv
import time
import ./people { Person }
import ./places { Place }
import ./sheets { BadRow }

// The people that a row names. There may be thousands, so they're kept once and not with each row.
pub type NameList = index of Listing.name_lists

pub type Reader = everyone | named(NameList) | project(Text)
pub data Access { owner: Person, readers: List<Reader> }
pub data Edit { person: Person, date: time.Date }
pub type Kind = personal | work

pub data Row { access: Access, project: Text?, kind: Kind?, last_edit: Edit? }
pub data Listing { rows: Map<Place, Row>, name_lists: List<Set<Person>> }

data Cells {
  path: Text,
  owner: Text,
  readers: Text,
  project: Text,
  kind: Text,
  edited_by: Text,
  edited_on: time.Date?,
}

Cells is csv.Csv

pub fn Listing.parse(text: Str) -> Listing {
  var listing = Listing { rows: Map(), name_lists: [] }
  var readers_by_cell = Map<Text, List<Reader>>()
  sheets.each_row<Cells>(text, cells => {
    place = places.parse(cells.path)
      else fail BadRow { problem: "\"{cells.path}\" isn't a path inside the tree" }
    if listing.rows.has(place) { fail BadRow { problem: "{cells.path} is listed twice" } }

    project = sheets.normalized(cells.project)
    owner = people.parse_person(cells.owner)
    readers =
      readers_by_cell.get_or_insert_by(cells.readers, () => listing.parse_readers(cells.readers))
    listing.rows[place] = Row {
      access: Access { owner, readers },
      project: if project.is_empty() { none } else { project },
      kind: parse_kind(cells.kind),
      last_edit: parse_edit(cells),
    }
  })

  listing
}

// All of the names make one reader, so that `audiences.spell_out` can take them out together.
fn Listing.parse_readers(edit self, cell: Str) -> List<Reader> {
  var readers = List<Reader>(), names = Set<Person>()
  for part in cell.split(';') {
    name = sheets.normalized(part)
    if name == "*" {
      readers.push(:everyone)
    } else if name.strip_prefix("@") is some(project) {
      readers.push(:project(project))
    } else if not name.is_empty() {
      names.add(people.parse_person(name))
    }
  }

  if not names.is_empty() {
    @name_lists.push(names)
    readers.push(:named(NameList.at(@name_lists, @name_lists.size - 1)))
  }

  readers
}

fn parse_kind(cell: Str) -> Kind? {
  if cell.is_blank() { return none }
  Kind.from_name(sheets.normalized(cell))
    else fail BadRow { problem: "the kind has to be personal, work or blank" }
}

// A file server may know when a file changed and not who changed it, which says nothing of use.
fn parse_edit(cells: Cells) -> Edit? {
  Edit { person: try people.parse_optional_person(cells.edited_by), date: try cells.edited_on }
}

pub fn Listing.projects(self) -> Set<Text> { Set.of(@rows.filter_map((_, row) => row.project)) }

pub spec fn is_in_project(listing: Listing, place: [Text], project: Str) -> Bool {
  any depth in 0..place.size + 1 {
    listing.rows.get(place[..depth]) is some(row)
      and row.project is some(name)
      and name == project
      and every below in depth + 1..place.size + 1 {
        listing.rows.get(place[..below])?.project is none
      }
  }
}

// Returns the project on this place's row, or else on that of the nearest folder above it.
pub fn Listing.project_of(self, place: [Text]) -> Text? {
  claim every project: Text { (result == project) == is_in_project(self, place, project) }

  for depth in reverse 0..place.size + 1 {
    if @rows.get(place[..depth]) is some(row) and row.project is some(project) { return project }
  }

  none
}

pub spec fn Listing.is_listed_as(self, place: [Text], owner: Str) -> Bool {
  @rows.get(place) is some(row) and row.access.owner == owner
}

pub spec fn Listing.is_owned_by(self, place: [Text], person: Str) -> Bool {
  any depth in 0..place.size + 1 {
    @is_listed_as(place[..depth], person)
      and every below in depth + 1..place.size + 1 { not @rows.has(place[..below]) }
  }
}

// Returns the owner on this place's row, or else on that of the nearest listed folder above it.
pub fn Listing.owner_of(self, place: [Text]) -> Person? {
  claim every person: Text { (result == person) == @is_owned_by(place, person) }

  for depth in reverse 0..place.size + 1 {
    invariant every below in depth..place.size + 1 { not @rows.has(place[..below]) }

    if @rows.get(place[..depth]) is some(row) { return row.access.owner }
  }

  none
}

// Returns the depth of the outermost place that the person owns, among this one and those above it.
pub fn Listing.owned_depth(self, person: Str, place: [Text]) -> Size? {
  for depth in 0..place.size + 1 {
    if @rows.get(place[..depth]) is some(row) and row.access.owner == person { return depth }
  }

  none
}

pub spec fn are_gates_to(listing: Listing, place: [Text], gates: [Access]) -> Bool {
  (every gate in gates {
    any depth in 0..place.size + 1 {
      listing.rows.get(place[..depth]) is some(row) and row.access == gate
    }
  })
    and every depth in 0..place.size + 1 {
      if listing.rows.get(place[..depth]) is some(row) { gates.has(row.access) }
    }
}

// Returns the different rules that a reader has to pass to reach this place.
pub fn Listing.gates_to(self, place: [Text]) -> List<Access> {
  claim are_gates_to(self, place, result)

  var gates = List<Access>()
  for depth in 0..place.size + 1 {
    if @rows.get(place[..depth]) is some(row) { gates.push_unique(row.access) }
  }

  gates
}
