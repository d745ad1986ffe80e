// The decisions by which IT overrules a plan.
import csv
import ./listing { Listing }
import ./people { Person, Staff }
import ./places { Place }
import ./sheets { BadRow }

// What a row is about.
pub type Scope = path(Place) | project(Text)

pub fn Scope.title(self) -> Text {
  match self {
    :path([]) => "path ."
    :path(place) => "path {places.path(place)}"
    :project(name) => "project {name}"
  }
}

pub type Ruling = hold | give(Person) | decline(Person)
pub data Decision { line: Int, scope: Scope, ruling: Ruling }

// A `give` row, apart from its scope.
pub data Gift { line: Int, person: Person }

pub fn Decision.gift(self) -> Gift? {
  if @ruling is :give(person) { Gift { line: @line, person } } else { none }
}

// The rows are also kept by their scopes, so that a file isn't compared with every one.
pub type Decisions {
  pub readonly rows: List<Decision>,
  held: Set<Scope>,
  gifts: Map<Scope, List<Gift>>,
  decliners: Map<Scope, Set<Person>>,
}
  claim every scope: Scope {
    @held.has(scope) == any row in @rows { row.scope == scope and row.ruling is :hold }
  }

  claim every scope: Scope {
    every gift: Gift {
      (@gifts.get(scope) is some(gifts) and gifts.has(gift))
        == any row in @rows { row.scope == scope and row.gift() == gift }
    }
  }

  claim every scope: Scope {
    every person: Text {
      (@decliners.get(scope) is some(people) and people.has(person))
        == any row in @rows { row.scope == scope and row.ruling == :decline(person) }
    }
  }

pub fn Decisions.new() -> Decisions {
  Decisions { rows: [], held: Set(), gifts: Map(), decliners: Map() }
}

fn Decisions.add(edit self, row: Decision) {
  match row.ruling {
    :hold => @held.add(row.scope)
    :give(person) => @gifts.get_or_insert(row.scope, []).push(Gift { line: row.line, person })
    :decline(person) => @decliners.get_or_insert(row.scope, Set()).add(person)
  }

  @rows.push(row)
}

data Cells { decision: Text, path: Text, project: Text, person: Text }
Cells is csv.Csv

pub fn Decisions.parse(
  text: Str,
  staff: Staff,
  listing: Listing,
  is_in_tree: fn([Text]) -> Bool,
) -> Decisions {
  projects = listing.projects()
  var decisions = Decisions.new()
  sheets.each_numbered_row<Cells>(text, (line, cells) => {
    row = Decision { line, ruling: parse_ruling(cells, staff), scope: parse_scope(cells) }

    // A misspelled hold would let what it meant move.
    if row.ruling is :hold {
      match row.scope {
        :path(place) => if not is_in_tree(place) {
          fail BadRow { problem: "{cells.path} wasn't found in the tree" }
        }
        :project(name) => if not projects.has(name) {
          fail BadRow { problem: "project {name} isn't in the listing" }
        }
      }
    }

    decisions.add(row)
  })

  decisions
}

fn parse_ruling(cells: Cells, staff: Staff) -> Ruling {
  match sheets.normalized(cells.decision) {
    "hold" => {
      if not cells.person.is_blank() { fail BadRow { problem: "a hold can't have a person" } }
      :hold
    }
    "give" => {
      person = parse_employee(cells.person, staff)
      if not staff.is_staying(person) { fail BadRow { problem: "{person} has a leaving date" } }
      :give(person)
    }
    "decline" => :decline(parse_employee(cells.person, staff))
    else => fail BadRow { problem: "the decision has to be hold, give or decline" }
  }
}

fn parse_employee(cell: Str, staff: Staff) -> Person {
  person = people.parse_person(cell)
  if not staff.employees.has(person) { fail BadRow { problem: "{person} isn't in the staff list" } }
  person
}

fn parse_scope(cells: Cells) -> Scope {
  project = sheets.normalized(cells.project)
  if cells.path.is_blank() == project.is_empty() {
    fail BadRow { problem: "a row has to have a path or a project, and not both" }
  }

  if not project.is_empty() { return :project(project) }
  place = places.parse(cells.path)
    else fail BadRow { problem: "\"{cells.path}\" isn't a path inside the tree" }
  :path(place)
}

// The spec functions go by the rows alone.

pub spec fn covers(rows: Listing, scope: Scope, place: [Text]) -> Bool {
  match scope {
    :path(top) => place.starts_with(top)
    :project(name) => listing.is_in_project(rows, place, name)
  }
}

pub spec fn Decisions.has_hold_on(self, listing: Listing, place: [Text]) -> Bool {
  any row in @rows { row.ruling is :hold and covers(listing, row.scope, place) }
}

pub spec fn Decisions.has_gift_of(self, listing: Listing, gift: Gift, place: [Text]) -> Bool {
  any row in @rows { row.gift() == gift and covers(listing, row.scope, place) }
}

pub spec fn Decisions.has_decline_by(self, listing: Listing, person: Str, place: [Text]) -> Bool {
  any row in @rows {
    row.ruling == :decline(person) and covers(listing, row.scope, place)
  }
}

// Returns every scope that a row could name to cover this place.
pub fn scopes_of(listing: Listing, place: [Text]) -> List<Scope> {
  claim every scope: Scope { result.has(scope) == covers(listing, scope, place) }

  var scopes = List<Scope>()
  for depth in 0..place.size + 1 {
    invariant every scope: Scope {
      scopes.has(scope) == (scope is :path(top) and top.size < depth and place.starts_with(top))
    }

    scopes.push(:path(place[..depth]))
  }

  if listing.project_of(place) is some(name) { scopes.push(:project(name)) }
  scopes
}

pub fn Decisions.holds(self, listing: Listing, place: [Text]) -> Bool {
  claim result == @has_hold_on(listing, place)

  not @held.is_empty() and scopes_of(listing, place).any(scope => @held.has(scope))
}

pub fn Decisions.gifts_of(self, listing: Listing, place: [Text]) -> List<Gift> {
  claim every gift: Gift { result.has(gift) == @has_gift_of(listing, gift, place) }

  if @gifts.is_empty() { return [] }

  scopes = scopes_of(listing, place)
  var found = List<Gift>()
  for at, scope in scopes {
    invariant every gift: Gift {
      found.has(gift) == any row in @rows { row.gift() == gift and scopes[..at].has(row.scope) }
    }

    if @gifts.get(scope) is some(gifts) { found.extend(gifts) }
  }

  found
}

// Returns the scopes around this place that anyone declined. They stand for the people who did,
// as there may be many of those.
pub fn Decisions.declined_scopes(self, listing: Listing, place: [Text]) -> List<Scope> {
  claim @are_declines_of(listing, place, result)

  if @decliners.is_empty() { return [] }
  scopes_of(listing, place).filter(scope => @decliners.has(scope))
}

pub spec fn Decisions.are_declines_of(
  self,
  listing: Listing,
  place: [Text],
  scopes: [Scope],
) -> Bool {
  every person: Text {
    @has_decline_by(listing, person, place) == @is_decliner(person, scopes)
  }
}

pub fn Decisions.is_decliner(self, person: Str, scopes: [Scope]) -> Bool {
  scopes.any(scope => @decliners.get(scope) is some(people) and people.has(person))
}

pub fn Decisions.decliners_of(self, listing: Listing, place: [Text]) -> Set<Person> {
  claim every person: Text {
    result.has(person) == @has_decline_by(listing, person, place)
  }

  scopes = @declined_scopes(listing, place)
  var found = Set<Person>()
  for at, scope in scopes {
    invariant every person: Text { found.has(person) == @is_decliner(person, scopes[..at]) }

    found.add_all(@decliners[scope])
  }

  found
}
