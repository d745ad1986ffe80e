// Chooses a few keepers for one subject, and then divides its folders among them.
import ./fates { Hold, Verdict }
import ./people { Person }
import ./places
import ./safety { Leaf }
import ./ties { Activities, Departure, Tie }

pub type KeeperLimit = Int where it >= 1

// The team is in the order that it was chosen, and there's a verdict for each leaf.
pub data Division { team: List<Tie>, verdicts: List<Verdict> }

// Leaves behind the same gates. The same people may read them all, so it's enough to ask of one.
data Lot { leaves: List<Leaf>, files: Size }

fn Lot.is_open_to(self, departure: Departure, person: Str) -> Bool {
  departure.records.may_read(person, @leaves[0])
}

pub spec fn is_on_team(team: [Tie], person: Str) -> Bool {
  any tie in team { tie.person == person }
}

// The leaves have to be work, and the files among them have to be listed.
pub fn divide(
  departure: Departure,
  project: Text?,
  leaves: [Leaf],
  limit: KeeperLimit,
) -> Division {
  claim result.team.size <= limit
  claim every verdict in result.verdicts {
    if verdict.fate is :hand_over(person) { is_on_team(result.team, person) }
  }

  insiders = ties.insiders(departure, project, leaves)
  var managers = List<Person>()
  if departure.records.staff.staying_manager_of(departure.leaver) is some(manager) {
    managers.push(manager)
  }

  var open_lots = lots_of(departure, leaves), division = Division { team: [], verdicts: [] }

  // The manager has a turn of their own, so that being allowed to read everything doesn't win them
  // a folder that an insider could keep.
  division.take_turn(departure, project, insiders, limit, edit open_lots)
  division.take_turn(departure, project, managers, limit, edit open_lots)
  division.hold(departure, insiders + managers, open_lots)
  division
}

fn lots_of(departure: Departure, leaves: [Leaf]) -> List<Lot> {
  leaves
    .group_by(leaf => departure.records.listing.gates_to(leaf.place))
    .map((_, group) => Lot { leaves: group, files: group.count(leaf => not leaf.is_folder) })
}

spec fn gives_all_to_team(division: Division) -> Bool {
  every verdict in division.verdicts {
    verdict.fate is :hand_over(person) and is_on_team(division.team, person)
  }
}

// Adds candidates to the team while they may read more, and shares out the lots that they may read.
fn Division.take_turn(
  edit self,
  departure: Departure,
  project: Text?,
  candidates: [Person],
  limit: KeeperLimit,
  edit open_lots: List<Lot>,
) {
  claim @team.size <= max(limit, old @team.size)
  claim if gives_all_to_team(old self) { gives_all_to_team(self) }

  var chosen = List<Person>(), taken = List<Leaf>()
  while @team.size < limit
      and widest_reader(departure, project, open_lots, candidates) is some(tie) {
    invariant @team.size <= max(limit, old @team.size)
    invariant every person in chosen { is_on_team(@team, person) }
    invariant if gives_all_to_team(old self) { gives_all_to_team(self) }

    for lot in open_lots {
      if lot.is_open_to(departure, tie.person) { taken.extend(lot.leaves) }
    }

    open_lots.retain(lot => not lot.is_open_to(departure, tie.person))
    chosen.push(tie.person)
    @team.push(tie)
  }

  taken.sort_with((a, b) => places.is_before(a.place, b.place))
  share_out(departure, chosen, taken, 0, edit @verdicts)
}

fn Division.hold(edit self, departure: Departure, candidates: [Person], lots: [Lot]) {
  claim identical(@team, old @team)
  claim every verdict in @verdicts { (old @verdicts).has(verdict) or verdict.fate is :hold(_) }

  for lot in lots {
    has_reader = candidates.any(person => lot.is_open_to(departure, person))
    for leaf in lot.leaves {
      @verdicts.push(Verdict { leaf, fate: :hold(why_held(leaf.is_folder, has_reader)) })
    }
  }
}

table why_held(is_folder: Bool, has_reader: Bool) -> Hold {
  true  | _     => :empty
  false | true  => :over_limit
  false | false => :no_reader
}

// Returns whoever may read the most of these files, and of those the most closely tied. Putting the
// count first is what keeps a project together.
fn widest_reader(departure: Departure, project: Text?, lots: [Lot], people: [Person]) -> Tie? {
  all_files = lots.sum(lot => lot.files)
  var best: Tie? = none, best_files = 0
  for tie in ties.rank(departure, project, lots.flat_map(lot => lot.leaves), people) {
    if best_files == all_files { break }
    files = lots.sum(lot => if lot.is_open_to(departure, tie.person) { lot.files } else { 0 })
    if files > best_files { (best, best_files) = (some(tie), files) }
  }

  best
}

spec fn adds_only_for(team: [Person], before: [Verdict], after: [Verdict]) -> Bool {
  every verdict in after {
    before.has(verdict) or (verdict.fate is :hand_over(person) and team.has(person))
  }
}

// Gives the leaves of one folder, at this depth, to one of the team if any may read them all.
// Otherwise it tries each subfolder and the folder's own files, and only then single files.
fn share_out(
  departure: Departure,
  team: [Person],
  leaves: [Leaf],
  depth: Size,
  edit verdicts: List<Verdict>,
) {
  claim adds_only_for(team, old verdicts, verdicts)

  if give_whole(departure, team, leaves, edit verdicts) { return }

  for group in leaves.chunks_by(leaf => places.subfolder_name(leaf.place, depth)) {
    if places.subfolder_name(group[0].place, depth) is not none {
      share_out(departure, team, group, depth + 1, edit verdicts)
    } else if not give_whole(departure, team, group, edit verdicts) {
      for leaf in group {
        if not give_whole(departure, team, [leaf], edit verdicts) {
          panic("each leaf was taken for someone on the team")
        }
      }
    }
  }
}

// Of those who may read all the leaves, picks the first chosen who works in them, or else the first
// chosen. Picking the most active would deal a busy project's folders out evenly.
fn give_whole(
  departure: Departure,
  team: [Person],
  leaves: [Leaf],
  edit verdicts: List<Verdict>,
) -> Bool {
  claim adds_only_for(team, old verdicts, verdicts)

  able = team.filter(person => leaves.all(leaf => departure.records.may_read(person, leaf)))
  first = able.first() else return false

  activities = Activities.of(departure, leaves)
  keeper = able.first_where(person => activities.weight_of(person) > 0) else first
  for leaf in leaves { verdicts.push(Verdict { leaf, fate: :hand_over(keeper) }) }
  true
}
