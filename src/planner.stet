// Makes the plan for a departure from a survey of the leaver's folders. This decides each fate,
// and reasons.stet puts the choices into words.
import time
import ./decisions { Gift }
import ./departures { Departure }
import ./fates { Fate, Verdict }
import ./gifts
import ./keepers { KeeperLimit }
import ./parcels { Parcels }
import ./people { Person }
import ./places
import ./reasons { Choice }
import ./safety { Leaf }
import ./scattering
import ./subjects
import ./work_files { fate_unless_work, is_listed_work }

pub data Plan { leaver: Person, date: time.Date, parcels: Parcels, choices: List<Choice> }

pub fn Plan.successors(self) -> List<Person> {
  var successors = Set<Person>()
  for _, parcel in @parcels {
    if parcel.fate is :hand_over(person) { successors.add(person) }
  }

  successors.keys().sorted()
}

// The leaf is work that IT has left to be divided.
spec fn is_left_to_divide(departure: Departure, leaf: Leaf) -> Bool {
  is_listed_work(departure, leaf)
    and not departure.records.decisions.has_hold_on(departure.records.listing, leaf.place)
    and not gifts.is_given(departure, leaf)
}

spec fn work_of(departure: Departure, project: Str, leaves: [Leaf]) -> List<Leaf> {
  subjects.of_project(
    departure.records.listing,
    project,
    leaves.filter(leaf => is_left_to_divide(departure, leaf)),
  )
}

// What a hold covers stays for that reason, and other work goes by the last row that can give it.
spec fn is_as_decided(departure: Departure, leaf: Leaf, fate: Fate) -> Bool {
  if departure.records.decisions.has_hold_on(departure.records.listing, leaf.place) {
    fate == :stay(:decided)
  } else if is_listed_work(departure, leaf) {
    any gift: Gift {
      gifts.is_last_to_give(departure, gift, leaf) and fate == :hand_over(gift.person)
    }
  } else {
    fate is not :hand_over(_)
  }
}

spec fn has_fixed_fates(departure: Departure, leaves: [Leaf], verdicts: [Verdict]) -> Bool {
  every leaf in leaves {
    is_left_to_divide(departure, leaf) or any verdict in verdicts {
      verdict.leaf == leaf and is_as_decided(departure, leaf, verdict.fate)
    }
  }
}

// The leaves have to be a whole survey, in its order.
pub fn make_plan(departure: Departure, leaves: [Leaf], limit: KeeperLimit) -> Plan {
  claim every leaf in leaves { parcels.lands_once(departure, result.parcels, leaf) }
  claim every leaf in leaves {
    is_left_to_divide(departure, leaf)
      or parcels.goes_along(departure, result.parcels, leaf)
      or any fate: Fate {
        is_as_decided(departure, leaf, fate) and parcels.has_fate(result.parcels, leaf, fate)
      }
  }

  claim every project: Text {
    scattering.is_not_scattered(
      departure,
      project,
      work_of(departure, project, leaves),
      limit,
      result.parcels,
    )
  }

  var verdicts = List<Verdict>(), work = List<Leaf>()
  for at, leaf in leaves {
    invariant work == leaves[..at].filter(earlier => is_left_to_divide(departure, earlier))
    invariant has_fixed_fates(departure, leaves[..at], verdicts)

    if fixed_fate(departure, leaf) is some(fate) {
      verdicts.push(Verdict { leaf, fate })
    } else {
      work.push(leaf)
    }
  }

  var choices = reasons.for_gifts(departure, leaves)
  reduced = reasons.projects_reduced_by(departure, verdicts)
  groups = subjects.group(departure, work)
  for subject, group in groups {
    invariant has_fixed_fates(departure, leaves, verdicts)
    invariant every done, members in groups {
      _rest.has(done)
        or scattering.has_sound_division(departure, done.project_name(), members, limit, verdicts)
    }

    division = keepers.divide(departure, subject.project_name(), group, limit)
    choices.append(reasons.for_division(departure, reasons.title_of(subject, reduced), division))
    verdicts.append(take division.verdicts)
  }

  spec decided = verdicts

  verdicts.sort_with((a, b) => places.is_before(a.leaf.place, b.leaf.place))
  boundaries = parcels.wrap(departure, verdicts)
  if not (parcels.is_sound(departure, boundaries, leaves)
      and parcels.is_faithful(departure, boundaries, verdicts)) {
    panic("the plan would break a rule of the handover")
  }

  prove every project: Text {
    scattering.is_not_scattered(
      departure,
      project,
      work_of(departure, project, leaves),
      limit,
      boundaries,
    )
  } by {
    scattering.parcels_follow_division(
      departure,
      project,
      work_of(departure, project, leaves),
      limit,
      decided,
      boundaries,
    )
  }

  Plan { leaver: departure.leaver, date: departure.today, parcels: boundaries, choices }
}

// Returns the fate of a leaf that's settled, whoever works on it.
fn fixed_fate(departure: Departure, leaf: Leaf) -> Fate? {
  claim (result is none) == is_left_to_divide(departure, leaf)
  claim if result is some(fate) { is_as_decided(departure, leaf, fate) }

  if departure.records.is_on_hold(leaf.place) { return :stay(:decided) }
  if fate_unless_work(departure, leaf) is some(fate) { return fate }
  :hand_over((try gifts.winner(departure, leaf)).person)
}
