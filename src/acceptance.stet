// Picks the moves that were accepted out of a plan.
import ./inputs { BadInput }
import ./people { Person }
import ./places { Place }
import ./planner { Plan }
import ./safety { Destination }

pub data Acceptance { successors: List<Person>, seals: Bool, exceptions: List<Place> }
pub data Move { place: Place, destination: Destination }

fn Acceptance.covers(self, move: Move) -> Bool {
  is_wanted = match move.destination {
    :successor(person) => @successors.has(person)
    :sealed => @seals
  }

  is_wanted and not @exceptions.any(exception => move.place.starts_with(exception))
}

pub fn accepted_moves(plan: Plan, acceptance: Acceptance) -> List<Move> {
  claim if succeeds {
    every move in result {
      plan.parcels.get(move.place) is some(parcel)
        and match move.destination {
          :successor(person) =>
            parcel.fate == :hand_over(person) and acceptance.successors.has(person)
          :sealed => parcel.fate is :seal and acceptance.seals
        }
        and every exception in acceptance.exceptions { not move.place.starts_with(exception) }
    }
  }

  for exception in acceptance.exceptions { check_exception(plan, exception) }

  var moves = List<Move>()
  for place, parcel in plan.parcels {
    move = Move { place, destination: parcel.fate.destination() else continue }
    if acceptance.covers(move) { moves.push(move) }
  }

  moves
}

// An exception that had no effect would let the folder that it meant move after all.
fn check_exception(plan: Plan, exception: Place) {
  if plan.parcels.any((place, _) => place.starts_with(exception)) { return }

  path = places.path(exception)
  for place, _ in plan.parcels {
    if exception.starts_with(place) {
      fail BadInput {
        message: "--except {path} is inside {places.path(place)}, which moves as a whole",
      }
    }
  }

  fail BadInput { message: "--except {path} isn't in the plan" }
}
