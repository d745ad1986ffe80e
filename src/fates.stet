// What a plan decides for a file.
import ./people { Person }
import ./safety { Destination, Leaf }

pub table Hold | reason: Str {
  decided      | "as IT decided"
  declined     | "as those who may read it declined"
  unlisted     | "as the listing doesn't say who may read it"
  no_reader    | "as no suitable colleague may read it"
  over_limit   | "as one more keeper would scatter the work"
  empty        | "as it's empty"
  note         | "as it's a forwarding note"
  colleagues   | "as it's a colleague's personal material"
}

pub type Fate = hand_over(Person) | seal | hold(Hold)

// What's held stays where it is.
pub fn Fate.destination(self) -> Destination? {
  match self {
    :hand_over(person) => :successor(person)
    :seal => :sealed
    :hold(_) => none
  }
}

pub data Verdict { leaf: Leaf, fate: Fate }
