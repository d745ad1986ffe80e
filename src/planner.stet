// Makes the plan for a departure from a survey of the leaver's folders.
import time
import ./decisions { Gift }
import ./departures { Departure }
import ./fates { Fate, Verdict }
import ./gifts
import ./keepers { KeeperLimit }
import ./parcels { Parcels }
import ./people { Person }
import ./places
import ./safety { Leaf }
import ./scattering
import ./subjects
import ./ties { Activities, Tie }
import ./work_files { fate_unless_work, is_listed_work, is_work_file }

// Why a successor gets some or all of a subject's files.
pub data Choice {
  successor: Person,
  subject: Text,
  files: Int,
  all_files: Int,
  reasons: List<Text>,
}

pub data Plan { leaver: Person, date: time.Date, parcels: Parcels, choices: List<Choice> }

pub fn Plan.successors(self) -> List<Person> {
  var successors = Set<Person>()
  for _, parcel in @parcels {
    if parcel.fate is :hand_over(person) { successors.add(person) }
  }

  successors.keys().sorted()
}

// The leaf is work that IT has left to be divided.
spec fn is_left_to_divide(departure: Departure, leaf: Leaf) -> Bool {
  is_listed_work(departure, leaf)
    and not departure.records.decisions.has_hold_on(departure.records.listing, leaf.place)
    and not gifts.is_given(departure, leaf)
}

spec fn work_of(departure: Departure, project: Str, leaves: [Leaf]) -> List<Leaf> {
  subjects.of_project(
    departure.records.listing,
    project,
    leaves.filter(leaf => is_left_to_divide(departure, leaf)),
  )
}

// What a hold covers stays for that reason, and other work goes by the last row that can give it.
spec fn is_as_decided(departure: Departure, leaf: Leaf, fate: Fate) -> Bool {
  if departure.records.decisions.has_hold_on(departure.records.listing, leaf.place) {
    fate == :stay(:decided)
  } else if is_listed_work(departure, leaf) {
    any gift: Gift {
      gifts.is_last_to_give(departure, gift, leaf) and fate == :hand_over(gift.person)
    }
  } else {
    fate is not :hand_over(_)
  }
}

spec fn has_fixed_fates(departure: Departure, leaves: [Leaf], verdicts: [Verdict]) -> Bool {
  every leaf in leaves {
    is_left_to_divide(departure, leaf) or any verdict in verdicts {
      verdict.leaf == leaf and is_as_decided(departure, leaf, verdict.fate)
    }
  }
}

// The leaves have to be a whole survey, in its order.
pub fn make_plan(departure: Departure, leaves: [Leaf], limit: KeeperLimit) -> Plan {
  claim every leaf in leaves { parcels.lands_once(departure, result.parcels, leaf) }
  claim every leaf in leaves {
    is_left_to_divide(departure, leaf)
      or parcels.goes_along(departure, result.parcels, leaf)
      or any fate: Fate {
        is_as_decided(departure, leaf, fate) and parcels.has_fate(result.parcels, leaf, fate)
      }
  }

  claim every project: Text {
    scattering.is_not_scattered(
      departure,
      project,
      work_of(departure, project, leaves),
      limit,
      result.parcels,
    )
  }

  var verdicts = List<Verdict>(), work = List<Leaf>(), choices = gifts.explain(departure, leaves)
  for at, leaf in leaves {
    invariant work == leaves[..at].filter(earlier => is_left_to_divide(departure, earlier))
    invariant has_fixed_fates(departure, leaves[..at], verdicts)

    if fixed_fate(departure, leaf) is some(fate) {
      verdicts.push(Verdict { leaf, fate })
    } else {
      work.push(leaf)
    }
  }

  reduced = projects_reduced_by(departure, verdicts)
  groups = subjects.group(departure, work)
  for subject, group in groups {
    invariant has_fixed_fates(departure, leaves, verdicts)
    invariant every done, members in groups {
      _rest.has(done)
        or scattering.has_sound_division(departure, done.project_name(), members, limit, verdicts)
    }

    division = keepers.divide(departure, subject.project_name(), group, limit)
    is_rest = subject is :project(name) and reduced.has(name)
    title = if is_rest { "the rest of {subject.title()}" } else { subject.title() }
    choices.append(explain(departure, title, division))
    verdicts.append(take division.verdicts)
  }

  spec decided = verdicts

  verdicts.sort_with((a, b) => places.is_before(a.leaf.place, b.leaf.place))
  boundaries = parcels.wrap(departure, verdicts)
  if not (parcels.is_sound(departure, boundaries, leaves)
      and parcels.is_faithful(departure, boundaries, verdicts)) {
    panic("the plan would break a rule of the handover")
  }

  prove every project: Text {
    scattering.is_not_scattered(
      departure,
      project,
      work_of(departure, project, leaves),
      limit,
      boundaries,
    )
  } by {
    scattering.parcels_follow_division(
      departure,
      project,
      work_of(departure, project, leaves),
      limit,
      decided,
      boundaries,
    )
  }

  Plan { leaver: departure.leaver, date: departure.today, parcels: boundaries, choices }
}

// Returns the fate of a leaf that's settled, whoever works on it.
fn fixed_fate(departure: Departure, leaf: Leaf) -> Fate? {
  claim (result is none) == is_left_to_divide(departure, leaf)
  claim if result is some(fate) { is_as_decided(departure, leaf, fate) }

  if departure.records.is_on_hold(leaf.place) { return :stay(:decided) }
  if fate_unless_work(departure, leaf) is some(fate) { return fate }
  :hand_over((try gifts.winner(departure, leaf)).person)
}

// Returns the projects that lose a file of work to these fixed fates.
fn projects_reduced_by(departure: Departure, fixed: [Verdict]) -> Set<Text> {
  var projects = Set<Text>()
  for Verdict { leaf, fate } in fixed {
    if fate is :stay(:decided) | :hand_over(_) and is_work_file(departure, leaf) {
      projects.add(departure.records.listing.project_of(leaf.place) else continue)
    }
  }

  projects
}

fn explain(departure: Departure, subject: Str, division: keepers.Division) -> List<Choice> {
  files = division.verdicts.filter(verdict => not verdict.leaf.is_folder)
  activities = Activities.of(departure, files.map(verdict => verdict.leaf))
  var choices = List<Choice>()
  for turn, tie in division.team {
    share = files.count(verdict => verdict.fate == :hand_over(tie.person))
    if share == 0 { continue }

    first = division.team[0].person
    takes_declined = turn > 0 and files.any(verdict => {
      verdict.fate == :hand_over(tie.person)
        and departure.records.has_declined(first, verdict.leaf.place)
    })

    // A later keeper's own tie only counts the files that were left when they were chosen.
    var reasons = Tie { ..tie, activity: activities.done_by(tie.person) }.reasons()
    if share == files.size {
      reasons.push("may already read all of it, so it stays together")
    } else if turn == 0 and manager_may_take_more(departure, tie.person, files) {
      reasons.push("may already read the most of it, apart from the manager")
    } else if turn == 0 {
      reasons.push("may already read the most of it")
    } else if takes_declined {
      reasons.push("takes parts that {first} declined")
    } else {
      reasons.push("may already read parts that {first} may not")
    }

    choices.push(Choice {
      successor: tie.person,
      subject,
      files: share,
      all_files: files.size,
      reasons,
    })
  }

  choices
}

fn manager_may_take_more(departure: Departure, keeper: Str, files: [Verdict]) -> Bool {
  records = departure.records
  manager = records.staff.staying_manager_of(departure.leaver) else return false
  files.count(file => records.may_take(manager, file.leaf))
    > files.count(file => records.may_take(keeper, file.leaf))
}
