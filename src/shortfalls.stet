// Finds the decisions that do less than they say.
import ./decisions { Scope }
import ./departures { Departure }
import ./display { file_count }
import ./gifts
import ./safety { Leaf }

pub data Shortfall { line: Int, problem: Text }

// The leaves have to be a whole survey. The answers are in the rows' order.
pub fn find(departure: Departure, leaves: [Leaf]) -> List<Shortfall> {
  rows = departure.records.decisions.rows
  var unused = Set.of(rows.map(row => row.scope))
  for leaf in leaves {
    if unused.is_empty() { break }
    for scope in decisions.scopes_of(departure.records.listing, leaf.place) {
      _ = unused.swap_remove(scope)
    }
  }

  counts = gifts.count(departure, leaves)
  rows.filter_map(row => {
    if unused.has(row.scope) {
      return Shortfall { line: row.line, problem: "covers nothing" }
    }

    gift = try row.gift()
    unreadable = (try counts.get(gift)).unreadable
    if unreadable == 0 { return none }
    Shortfall { line: row.line, problem: "{gift.person} may not read {file_count(unreadable)}" }
  })
}
