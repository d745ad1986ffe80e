// States, for the claims, that a project isn't scattered: it has few keepers, and just one if any
// of its people may read all of it and has declined none. None of this runs.
import ./departures { Departure }
import ./fates { Verdict }
import ./keepers { Division, KeeperLimit }
import ./parcels { Parcels }
import ./safety { Leaf }
import ./ties { Tie }

pub spec fn is_decided(verdicts: [Verdict], leaf: Leaf) -> Bool {
  any verdict in verdicts { verdict.leaf == leaf }
}

pub spec fn is_on_team(team: [Tie], person: Str) -> Bool {
  any tie in team { tie.person == person }
}

pub spec fn may_take_every_file(departure: Departure, person: Str, leaves: [Leaf]) -> Bool {
  every leaf in leaves {
    leaf.is_folder or safety.could_take(departure.records, person, leaf)
  }
}

spec fn can_stay_together(departure: Departure, project: Text?, work: [Leaf]) -> Bool {
  any person: Text {
    ties.is_insider(departure, project, work, person)
      and may_take_every_file(departure, person, work)
  }
}

// This is the rule for the verdicts on one project or branch.
pub spec fn is_sound_division(
  departure: Departure,
  project: Text?,
  work: [Leaf],
  limit: KeeperLimit,
  division: Division,
) -> Bool {
  (every leaf in work { is_decided(division.verdicts, leaf) })
    and division.team.size <= limit
    and (every verdict in division.verdicts {
      if verdict.fate is :hand_over(person) { is_on_team(division.team, person) }
    })
    and if can_stay_together(departure, project, work) {
      division.team.size <= 1 and every verdict in division.verdicts {
        verdict.leaf.is_folder or verdict.fate is :hand_over(_)
      }
    }
}

spec fn goes_only_to(boundaries: Parcels, work: [Leaf], team: [Tie]) -> Bool {
  every leaf in work {
    every person: Text {
      if parcels.has_fate(boundaries, leaf, :hand_over(person)) { is_on_team(team, person) }
    }
  }
}

spec fn all_goes_to(boundaries: Parcels, work: [Leaf], keeper: Text) -> Bool {
  every leaf in work {
    leaf.is_folder or parcels.has_fate(boundaries, leaf, :hand_over(keeper))
  }
}

// This is the rule for a project in the finished plan.
pub spec fn is_not_scattered(
  departure: Departure,
  project: Text,
  work: [Leaf],
  limit: KeeperLimit,
  boundaries: Parcels,
) -> Bool {
  (any team: List<Tie> { team.size <= limit and goes_only_to(boundaries, work, team) })
    and if can_stay_together(departure, project, work) {
      any keeper: Text { all_goes_to(boundaries, work, keeper) }
    }
}

// A sound division of this work is among the verdicts.
pub spec fn has_sound_division(
  departure: Departure,
  project: Text?,
  work: [Leaf],
  limit: KeeperLimit,
  verdicts: [Verdict],
) -> Bool {
  any division: Division {
    is_sound_division(departure, project, work, limit, division)
      and every verdict in division.verdicts { verdicts.has(verdict) }
  }
}

// Parcels that keep the fates of the work carry the rule from a division to the plan.
pub proof fn parcels_follow_division(
  departure: Departure,
  project: Text,
  work: [Leaf],
  limit: KeeperLimit,
  verdicts: [Verdict],
  boundaries: Parcels,
) {
  require work.is_empty() or has_sound_division(departure, project, work, limit, verdicts)
  require every verdict in verdicts {
    if work.has(verdict.leaf) { parcels.has_fate(boundaries, verdict.leaf, verdict.fate) }
  }

  claim is_not_scattered(departure, project, work, limit, boundaries)

  prove every division: Division {
    if is_sound_division(departure, project, work, limit, division)
        and every verdict in division.verdicts { verdicts.has(verdict) } {
      is_not_scattered(departure, project, work, limit, boundaries)
    }
  } by {
    prove if can_stay_together(departure, project, work) {
      all_goes_to(
        boundaries,
        work,
        if division.team.size > 0 { division.team[0].person } else { "" },
      )
    }
  }
}
