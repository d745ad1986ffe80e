// Picks the moves that were accepted out of a plan.
import ./inputs { BadInput }
import ./people { Person }
import ./places { Place }
import ./planner { Plan }
import ./safety { Destination }

pub data Acceptance { successors: List<Person>, seals: Bool, exceptions: List<Place> }
pub data Move { place: Place, destination: Destination }

fn Acceptance.covers(self, move: Move) -> Bool {
  is_wanted = match move.destination {
    :successor(person) => @successors.has(person)
    :sealed => @seals
  }

  is_wanted and not @exceptions.any(exception => move.place.starts_with(exception))
}

// The plan sends this place there, that was accepted, and no exception keeps it back.
pub spec fn is_accepted(plan: Plan, acceptance: Acceptance, move: Move) -> Bool {
  plan.parcels.get(move.place) is some(parcel)
    and match move.destination {
      :successor(person) => parcel.fate == :hand_over(person) and acceptance.successors.has(person)
      :sealed => parcel.fate is :seal and acceptance.seals
    }
    and every exception in acceptance.exceptions { not move.place.starts_with(exception) }
}

spec fn keeps_something_back(plan: Plan, exception: [Text]) -> Bool {
  any place, _ in plan.parcels { place.starts_with(exception) }
}

// Returns each accepted move once, and no other. Only an exception with no effect makes it fail.
pub fn accepted_moves(plan: Plan, acceptance: Acceptance) -> List<Move> {
  claim succeeds
    == every exception in acceptance.exceptions { keeps_something_back(plan, exception) }
  claim if succeeds {
    every move in result { is_accepted(plan, acceptance, move) }
  }

  claim if succeeds {
    every move: Move {
      if is_accepted(plan, acceptance, move) { result.has(move) }
    }
  }

  claim if succeeds {
    every i in 0..result.size {
      every j in 0..i { result[i].place != result[j].place }
    }
  }

  for exception in acceptance.exceptions { check_exception(plan, exception) }

  var moves = List<Move>()
  for place, parcel in plan.parcels {
    invariant every move: Move {
      if is_accepted(plan, acceptance, move) { _rest.has(move.place) or moves.has(move) }
    }

    move = Move { place, destination: parcel.fate.destination() else continue }
    if acceptance.covers(move) { moves.push(move) }
  }

  moves
}

// An exception that had no effect would let the folder that it meant move after all.
fn check_exception(plan: Plan, exception: Place) {
  claim succeeds == keeps_something_back(plan, exception)

  if plan.parcels.any((place, _) => place.starts_with(exception)) { return }

  path = places.path(exception)
  for place, _ in plan.parcels {
    if exception.starts_with(place) {
      fail BadInput {
        message: "--except {path} is inside {places.path(place)}, which moves as a whole",
      }
    }
  }

  fail BadInput { message: "--except {path} isn't in the plan" }
}
