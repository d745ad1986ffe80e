// Chooses a few keepers for one subject, and then divides its folders among them. To take a
// file, someone has to be allowed to read it, and not have declined it.
import ./audiences { Audience, Candidates, Tally }
import ./decisions { Scope }
import ./departures { Departure }
import ./fates { StayReason, Verdict }
import ./listing { Access }
import ./people { Person }
import ./places
import ./safety { Leaf, Records }
import ./scattering { is_decided, is_on_team, may_take_every_file }
import ./ties { Activities, Tie }

pub type KeeperLimit = Int where it >= 1

// The team is in the order that it was chosen, and there's a verdict for each leaf.
pub data Division { team: List<Tie>, verdicts: List<Verdict> }

// Leaves behind the same barriers. The same people may take them all, so it's enough to ask of one.
data Lot { leaves: List<Leaf>, files: Size }

fn Lot.is_open_to(self, departure: Departure, person: Str) -> Bool {
  departure.records.may_take(person, @leaves[0])
}

spec fn are_counted(lots: [Lot]) -> Bool {
  every lot in lots { lot.files == lot.leaves.count(leaf => not leaf.is_folder) }
}

spec fn is_in_a_lot(lots: [Lot], leaf: Leaf) -> Bool {
  any lot in lots { lot.leaves.has(leaf) }
}

spec fn has_files(lots: [Lot]) -> Bool {
  any lot in lots { lot.files > 0 }
}

// The person may take each lot that has a file in it.
spec fn covers(departure: Departure, person: Str, lots: [Lot]) -> Bool {
  every lot in lots {
    lot.files == 0
      or (lot.leaves.size > 0 and safety.could_take(departure.records, person, lot.leaves[0]))
  }
}

// The leaves have to be work, and the files among them have to be listed.
pub fn divide(
  departure: Departure,
  project: Text?,
  leaves: [Leaf],
  limit: KeeperLimit,
) -> Division {
  claim scattering.is_sound_division(departure, project, leaves, limit, result)

  insiders = ties.insiders(departure, project, leaves)
  var managers = List<Person>()
  if departure.records.staff.staying_manager_of(departure.leaver) is some(manager) {
    managers.push(manager)
  }

  var open_lots = lots_of(departure, leaves), division = Division { team: [], verdicts: [] }

  // The manager has a turn of their own, so that being allowed to read everything doesn't win them
  // a folder that an insider could keep.
  division.take_turn(departure, project, insiders, limit, edit open_lots)
  division.take_turn(departure, project, managers, limit, edit open_lots)
  division.leave_in_place(departure, insiders + managers, open_lots)
  division
}

fn lots_of(departure: Departure, leaves: [Leaf]) -> List<Lot> {
  claim are_counted(result)
  claim every person: Text {
    if may_take_every_file(departure, person, leaves) { covers(departure, person, result) }
  }

  claim every leaf in leaves { is_in_a_lot(result, leaf) }

  groups = group_by_barriers(departure.records, leaves)
  var lots = List<Lot>()
  for barriers, group in groups {
    files = group.count(leaf => not leaf.is_folder)

    // The first leaf may be an empty folder, but it's behind the same barriers as the lot's files.
    prove every person: Text {
      if files > 0 and may_take_every_file(departure, person, leaves) {
        safety.could_take(departure.records, person, group[0])
      }
    } by {
      if group.first_where(leaf => not leaf.is_folder) is some(file) {
        prove leaves.has(file) and leaves.has(group[0])
        safety.same_gates_admit_alike(departure.records, person, barriers.gates, file, group[0])
      }
    }

    lots.push(Lot { leaves: group, files })
  }

  lots
}

// All that can stand between a person and a leaf.
data Barriers { gates: List<Access>, declines: List<Scope> }

spec fn are_barriers_to(records: Records, leaf: Leaf, barriers: Barriers) -> Bool {
  listing.are_gates_to(records.listing, leaf.place, barriers.gates)
    and records.decisions.are_declines_of(records.listing, leaf.place, barriers.declines)
}

fn group_by_barriers(records: Records, leaves: [Leaf]) -> Map<Barriers, List<Leaf>> {
  claim every leaf in leaves {
    any _, group in result { group.has(leaf) }
  }

  claim every barriers, group in result {
    every leaf in group {
      leaves.has(leaf) and are_barriers_to(records, leaf, barriers)
    }
  }

  var groups = Map<Barriers, List<Leaf>>()
  for at, leaf in leaves {
    invariant every earlier in leaves[..at] {
      any _, group in groups { group.has(earlier) }
    }

    invariant every barriers, group in groups {
      every earlier in group {
        leaves.has(earlier) and are_barriers_to(records, earlier, barriers)
      }
    }

    barriers = Barriers {
      gates: records.listing.gates_to(leaf.place),
      declines: records.decisions.declined_scopes(records.listing, leaf.place),
    }

    groups.get_or_insert(barriers, []).push(leaf)
  }

  groups
}

spec fn gives_all_to_team(division: Division) -> Bool {
  every verdict in division.verdicts {
    verdict.fate is :hand_over(person) and is_on_team(division.team, person)
  }
}

// Adds candidates to the team while they may take more, and shares out the lots that they may take.
fn Division.take_turn(
  edit self,
  departure: Departure,
  project: Text?,
  candidates: [Person],
  limit: KeeperLimit,
  edit open_lots: List<Lot>,
) {
  claim @team.size <= max(limit, old @team.size)
  claim if gives_all_to_team(old self) { gives_all_to_team(self) }
  claim every lot in open_lots { (old open_lots).has(lot) }
  claim every verdict in old @verdicts { @verdicts.has(verdict) }
  claim every lot in old open_lots {
    open_lots.has(lot) or every leaf in lot.leaves { is_decided(@verdicts, leaf) }
  }

  claim if not has_files(old open_lots) { @team.size == old @team.size }
  claim if old @team.size < limit
      and any person in candidates { covers(departure, person, old open_lots) } {
    @team.size <= old @team.size + 1 and not has_files(open_lots)
  }

  var chosen = List<Person>(), taken = List<Leaf>()
  while @team.size < limit
      and widest_reader(departure, project, open_lots, candidates) is some(tie) {
    invariant if chosen.size == 0 {
      identical(open_lots, old open_lots)
    } else {
      has_files(old open_lots)
    }

    // The first choice takes all the files if any candidate could, so there's no second.
    invariant if chosen.size > 0
        and any person in candidates { covers(departure, person, old open_lots) } {
      chosen.size == 1 and not has_files(open_lots)
    }

    invariant every lot in old open_lots {
      open_lots.has(lot) or every leaf in lot.leaves { taken.has(leaf) }
    }

    invariant every person in chosen { is_on_team(@team, person) }

    take_lots(departure, tie.person, edit open_lots, edit taken)
    chosen.push(tie.person)
    @team.push(tie)
  }

  taken.sort_with((a, b) => places.is_before(a.place, b.place))
  share_out(departure, chosen, taken, 0, edit @verdicts)
}

fn take_lots(departure: Departure, person: Str, edit lots: List<Lot>, edit taken: List<Leaf>) {
  claim every lot in lots { (old lots).has(lot) }
  claim if covers(departure, person, old lots) { not has_files(lots) }
  claim every leaf in old taken { taken.has(leaf) }
  claim every lot in old lots {
    lots.has(lot) or every leaf in lot.leaves { taken.has(leaf) }
  }

  for lot in lots {
    if lot.is_open_to(departure, person) { taken.extend(lot.leaves) }
  }

  lots.retain(lot => not lot.is_open_to(departure, person))
}

fn Division.leave_in_place(edit self, departure: Departure, candidates: [Person], lots: [Lot]) {
  claim every verdict in old @verdicts { @verdicts.has(verdict) }
  claim every lot in lots {
    every leaf in lot.leaves { is_decided(@verdicts, leaf) }
  }

  claim identical(@team, old @team)
  claim every verdict in @verdicts {
    (old @verdicts).has(verdict)
      or (verdict.fate is :stay(_) and any lot in lots { lot.leaves.has(verdict.leaf) })
  }

  records = departure.records
  var people = Candidates.of(candidates)
  for lot in lots {
    audience = Audience.of(records, lot.leaves[0])
    declines = records.decisions.declined_scopes(records.listing, lot.leaves[0].place)
    has_reader = people.any_in(records, audience, _ => true)
    has_taker = has_reader
      and people.any_in(
        records,
        audience,
        person => not records.decisions.is_decliner(person, declines),
      )
    for leaf in lot.leaves {
      reason = why_it_stays(leaf.is_folder, has_reader, has_taker)
      @verdicts.push(Verdict { leaf, fate: :stay(reason) })
    }
  }
}

table why_it_stays(is_folder: Bool, has_reader: Bool, has_taker: Bool) -> StayReason {
  true  | _     | _     => :empty
  false | true  | true  => :over_limit
  false | true  | false => :declined
  false | false | _     => :no_reader
}

// Returns whoever may take the most of these files, and of those the most closely tied. Putting the
// count first is what keeps a project together.
fn widest_reader(departure: Departure, project: Text?, lots: [Lot], people: [Person]) -> Tie? {
  claim if result is not none { has_files(lots) }
  claim if has_files(lots) and any person in people { covers(departure, person, lots) } {
    result is some(tie) and covers(departure, tie.person, lots)
  }

  all_files = lots.sum(lot => lot.files)
  var tally = tally_of(departure, lots)
  var best: Tie? = none, best_files = 0
  ranked = ties.rank(departure, project, lots.flat_map(lot => lot.leaves), people)
  for at, tie in ranked {
    invariant 0 <= best_files <= all_files
    invariant (best is none) == (best_files == 0)
    invariant if best is some(leader) and best_files == all_files {
      covers(departure, leader.person, lots)
    }

    invariant every earlier in ranked[..at] {
      if covers(departure, earlier.person, lots) { best_files == all_files }
    }

    invariant every person: Text { is_counted_in(tally, departure, person, lots) }

    if best_files == all_files { break }

    // This only pays if there's more than one person to ask.
    if at == 1 { tally.spell_out_lists(departure.records, people.size) }
    files = tally.files_open_to(departure.records, tie.person)
    if files > best_files { (best, best_files) = (some(tie), files) }
  }

  best
}

spec fn is_counted_in(tally: Tally, departure: Departure, person: Str, lots: [Lot]) -> Bool {
  files = tally.count_for(departure.records, person)
  0 <= files <= lots.sum(lot => lot.files)
    and (files == lots.sum(lot => lot.files)) == covers(departure, person, lots)
}

fn tally_of(departure: Departure, lots: [Lot]) -> Tally {
  claim every person: Text { is_counted_in(result, departure, person, lots) }

  var tally = Tally.new()
  for lot in lots { tally.add(departure.records, lot.leaves[0], lot.files) }

  tally
}

// The earlier verdicts are kept, and each new one hands its leaf to one of the team.
spec fn adds_only_for(team: [Person], before: [Verdict], after: [Verdict]) -> Bool {
  (every verdict in before { after.has(verdict) }) and every verdict in after {
    before.has(verdict) or (verdict.fate is :hand_over(person) and team.has(person))
  }
}

// Gives the leaves of one folder, at this depth, to one of the team if any may take them all.
// Otherwise it tries each subfolder and the folder's own files, and only then single files.
fn share_out(
  departure: Departure,
  team: [Person],
  leaves: [Leaf],
  depth: Size,
  edit verdicts: List<Verdict>,
) {
  claim adds_only_for(team, old verdicts, verdicts)
  claim every leaf in leaves { is_decided(verdicts, leaf) }

  if give_whole(departure, team, leaves, edit verdicts) { return }

  groups = leaves.chunks_by(leaf => places.subfolder_name(leaf.place, depth))
  prove identical(groups.flat_map(group => group), leaves)
  prove every leaf in leaves {
    any group in groups { group.has(leaf) }
  }

  for at, group in groups {
    invariant every earlier in groups[..at] {
      every leaf in earlier { is_decided(verdicts, leaf) }
    }

    if places.subfolder_name(group[0].place, depth) is not none {
      share_out(departure, team, group, depth + 1, edit verdicts)
    } else if not give_whole(departure, team, group, edit verdicts) {
      for done, leaf in group {
        invariant every earlier in group[..done] { is_decided(verdicts, earlier) }

        if not give_whole(departure, team, [leaf], edit verdicts) {
          panic("each leaf was taken for someone on the team")
        }
      }
    }
  }
}

// Of those who may take all the leaves, picks the first chosen who works in them, or else the first
// chosen. Picking the most active would deal a busy project's folders out evenly.
fn give_whole(
  departure: Departure,
  team: [Person],
  leaves: [Leaf],
  edit verdicts: List<Verdict>,
) -> Bool {
  claim adds_only_for(team, old verdicts, verdicts)
  claim if result {
    every leaf in leaves { is_decided(verdicts, leaf) }
  }

  able = team.filter(person => leaves.all(leaf => departure.records.may_take(person, leaf)))
  first = able.first() else return false

  activities = Activities.of(departure, leaves)
  keeper = able.first_where(person => activities.weight_of(person) > 0) else first
  for leaf in leaves { verdicts.push(Verdict { leaf, fate: :hand_over(keeper) }) }
  true
}
