// What a plan decides for a file.
import ./people { Person }
import ./safety { Destination, Leaf }

pub table Hold | reason: Str {
  unlisted     | "not in the listing, so nobody is known to be allowed to read it"
  no_reader    | "no colleague with a tie to it is allowed to read it"
  over_limit   | "another keeper would scatter the work (see --max-keepers)"
  empty        | "empty, and not part of anyone's packet"
}

pub type Fate = hand_over(Person) | seal | hold(Hold)

// What's held stays where it is.
pub fn Fate.destination(self) -> Destination? {
  match self {
    :hand_over(person) => :successor(person)
    :seal => :sealed
    :hold(_) => none
  }
}

pub data Verdict { leaf: Leaf, fate: Fate }
