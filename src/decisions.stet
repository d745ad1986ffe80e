// The decisions by which IT overrules a plan.
import csv
import ./listing { Listing }
import ./places { Place }
import ./sheets { BadRow }

// What a row is about.
pub type Scope = path(Place) | project(Text)

pub type Ruling = hold
pub data Decision { line: Int, scope: Scope, ruling: Ruling }

// The rows are also kept by their scopes, so that a file isn't compared with every one.
pub type Decisions { pub readonly rows: List<Decision>, held: Set<Scope> }
  claim every scope: Scope {
    @held.has(scope) == any row in @rows { row.scope == scope and row.ruling is :hold }
  }

pub fn Decisions.new() -> Decisions { Decisions { rows: [], held: Set() } }

fn Decisions.add(edit self, row: Decision) {
  match row.ruling {
    :hold => @held.add(row.scope)
  }

  @rows.push(row)
}

data Cells { decision: Text, path: Text, project: Text, person: Text }
Cells is csv.Csv

pub fn Decisions.parse(text: Str, listing: Listing, is_in_tree: fn([Text]) -> Bool) -> Decisions {
  projects = listing.projects()
  var decisions = Decisions.new()
  sheets.each_numbered_row<Cells>(text, (line, cells) => {
    row = Decision { line, ruling: parse_ruling(cells), scope: parse_scope(cells) }

    // A misspelled hold would let what it meant move.
    if row.ruling is :hold {
      match row.scope {
        :path(place) => if not is_in_tree(place) {
          fail BadRow { problem: "{cells.path} wasn't found in the tree" }
        }
        :project(name) => if not projects.has(name) {
          fail BadRow { problem: "project {name} isn't in the listing" }
        }
      }
    }

    decisions.add(row)
  })

  decisions
}

fn parse_ruling(cells: Cells) -> Ruling {
  match sheets.normalized(cells.decision) {
    "hold" => {
      if not cells.person.is_blank() { fail BadRow { problem: "a hold can't have a person" } }
      :hold
    }
    else => fail BadRow { problem: "the decision has to be hold" }
  }
}

fn parse_scope(cells: Cells) -> Scope {
  project = sheets.normalized(cells.project)
  if cells.path.is_blank() == project.is_empty() {
    fail BadRow { problem: "a row has to have a path or a project, and not both" }
  }

  if not project.is_empty() { return :project(project) }
  place = places.parse(cells.path)
    else fail BadRow { problem: "\"{cells.path}\" isn't a path inside the tree" }
  :path(place)
}

// The spec functions go by the rows alone.

pub spec fn covers(rows: Listing, scope: Scope, place: [Text]) -> Bool {
  match scope {
    :path(top) => place.starts_with(top)
    :project(name) => listing.is_in_project(rows, place, name)
  }
}

pub spec fn Decisions.has_hold_on(self, listing: Listing, place: [Text]) -> Bool {
  any row in @rows { row.ruling is :hold and covers(listing, row.scope, place) }
}

// Returns every scope that a row could name to cover this place.
pub fn scopes_of(listing: Listing, place: [Text]) -> List<Scope> {
  claim every scope: Scope { result.has(scope) == covers(listing, scope, place) }

  var scopes = List<Scope>()
  for depth in 0..place.size + 1 { scopes.push(:path(place[..depth])) }
  if listing.project_of(place) is some(name) { scopes.push(:project(name)) }
  scopes
}

pub fn Decisions.holds(self, listing: Listing, place: [Text]) -> Bool {
  claim result == @has_hold_on(listing, place)

  not @held.is_empty() and scopes_of(listing, place).any(scope => @held.has(scope))
}
