// What a plan decides for a file.
import json { Json }
import ./people { Person }
import ./safety { Destination, Leaf }

pub table StayReason | phrase: Str {
  decided            | "as IT decided"
  declined           | "as those who may read it declined"
  unlisted           | "as the listing doesn't say who may read it"
  no_reader          | "as no suitable colleague may read it"
  over_limit         | "as one more keeper would scatter the work"
  empty              | "as it's empty"
  note               | "as it's a forwarding note"
  colleagues         | "as it's a colleague's personal material"
}

pub type Fate = hand_over(Person) | seal | stay(StayReason)

// The preview and the saved plan say that all that stays is held, whatever the reason. In the code,
// a hold is only IT's decision.
pub Fate is Json { stay as "hold" }

pub fn Fate.destination(self) -> Destination? {
  match self {
    :hand_over(person) => :successor(person)
    :seal => :sealed
    :stay(_) => none
  }
}

pub data Verdict { leaf: Leaf, fate: Fate }
