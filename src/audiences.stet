// Says who may read a file without asking every candidate about every file, which would take
// minutes in two kinds of folder.
// - Its files have thousands of owners. So an `Audience` sets the owners apart from the groups of
//   readers, which many files share, and the work is done once for each of those groups.
// - Its rows have many lists of names, or long ones, so that few files share their groups. Then
//   `spell_out` takes the lists out, innermost first, until what's left is shared again.
//
// `Candidates` uses both to find whether anyone may read a file, and `Tally` to count the files
// that each person may take.
import ./listing { NameList, Reader }
import ./people { Person }
import ./safety { Leaf, Records }

// For each gate on the way to a file, its readers, each of which may stand for many people. Someone
// is in the groups if they pass every gate, so having no gates would let everyone in.
pub type Groups = List<List<Reader>>

// This is one gate with no readers, which nobody can pass.
const nobody: Groups = [[]]

fn is_in_groups(records: Records, groups: Groups, person: Str) -> Bool {
  groups.all(readers => readers.any(reader => records.includes(reader, person)))
}

// The people that the groups let in, and the others who may read.
pub data Audience { groups: Groups, others: Set<Person> }

pub fn Audience.of(records: Records, leaf: Leaf) -> Audience {
  claim every person: Text {
    if is_in_groups(records, result.groups, person) {
      safety.could_already_read(records, person, leaf) and not result.others.has(person)
    } else {
      safety.could_already_read(records, person, leaf) == result.others.has(person)
    }
  }

  if records.has_unknown_readers(leaf) { return Audience { groups: nobody, others: Set() } }

  gates = records.listing.gates_to(leaf.place)
  var groups = Groups(), owners = Set<Person>()
  for at, gate in gates {
    invariant every person: Text {
      if is_in_groups(records, groups, person) {
        every passed in gates[..at] { safety.lets_in(passed, records, person) }
      } else {
        owners.has(person) or any shut in gates[..at] { not safety.lets_in(shut, records, person) }
      }
    }

    groups.push(gate.readers)
    owners.add(gate.owner)
  }

  owners.retain(
    person => not is_in_groups(records, groups, person) and records.may_read(person, leaf)
  )
  Audience { groups, others: owners }
}

// Takes the innermost list of names out of the groups, and returns the same people. Returns none if
// there's no list, or if it's longer than that of the candidates, who are then quicker to ask.
fn spell_out(records: Records, groups: Groups, candidates: Size) -> Audience? {
  claim if result is some(audience) {
    every person: Text {
      if is_in_groups(records, audience.groups, person) {
        is_in_groups(records, groups, person) and not audience.others.has(person)
      } else {
        is_in_groups(records, groups, person) == audience.others.has(person)
      }
    }
  }

  gate = try groups.find_last_where(readers => name_list_in(readers) is not none)
  list = name_list_in(groups[gate]) else panic("that's how the gate was found")
  names = records.listing.name_lists[list]
  if names.size > candidates { return none }

  var rest = copy groups
  rest[gate].retain(reader => reader != :named(list))
  others = names.filter(person => {
    is_in_groups(records, groups, person) and not is_in_groups(records, rest, person)
  })

  Audience { groups: rest, others }
}

fn name_list_in(readers: [Reader]) -> NameList? {
  claim if result is some(list) { readers.has(:named(list)) }

  for reader in readers {
    if reader is :named(list) { return list }
  }

  none
}

// Finds candidates in audiences, and remembers what `peel` gave for the groups that it has met.
pub type Candidates { people: Set<Person>, peeled: Map<Groups, Audience> }

pub fn Candidates.of(people: [Person]) -> Candidates {
  Candidates { people: Set.of(people), peeled: Map() }
}

pub fn Candidates.any_in(
  edit self,
  records: Records,
  audience: Audience,
  is_wanted: fn(Str) -> Bool,
) -> Bool {
  if audience.others.any(person => @people.has(person) and is_wanted(person)) { return true }

  var groups = copy audience.groups
  while groups != nobody {
    next = @peeled.get_or_insert_by(groups, () => peel(records, groups, @people))
    if next.others.any(person => is_wanted(person)) { return true }
    groups = next.groups
  }

  false
}

// Returns an audience that lets in the same of these people as the groups do. Its own groups have
// one list of names fewer, or else are `nobody`, so peeling again and again comes to an end.
fn peel(records: Records, groups: Groups, people: Set<Person>) -> Audience {
  var audience = spell_out(records, groups, people.size) else {
    others = people.filter(person => is_in_groups(records, groups, person))
    return Audience { groups: nobody, others }
  }

  audience.others.retain(person => people.has(person))
  audience
}

// Counts the files that each person may read and hasn't declined.
pub type Tally { by_person: Map<Person, Int>, by_groups: Map<Groups, Int> }

pub fn Tally.new() -> Tally { Tally { by_person: Map(), by_groups: Map() } }

spec fn through(records: Records, entries: [MapEntry<Groups, Int>], person: Str) -> Int {
  entries.sum(entry => if is_in_groups(records, entry.key, person) { entry.value } else { 0 })
}

spec fn Tally.through_groups(self, records: Records, person: Str) -> Int {
  through(records, @by_groups.entry_list(), person)
}

pub spec fn Tally.count_for(self, records: Records, person: Str) -> Int {
  (@by_person.get(person) else 0) + @through_groups(records, person)
}

// Adds some files that the same people may take as this leaf.
pub fn Tally.add(edit self, records: Records, leaf: Leaf, files: Size) {
  claim every person: Text {
    @count_for(records, person)
      == (old self).count_for(records, person)
        + if safety.could_take(records, person, leaf) { files } else { 0 }
  }

  @add_for_audience(records, Audience.of(records, leaf), files)

  var decliners = records.decisions.decliners_of(records.listing, leaf.place)
  decliners.retain(person => records.may_read(person, leaf))
  @add_for_each(decliners, -files)
}

// Counts by person in place of by list, since asking each candidate about each file's list is slow.
// Groups that only differed in an inner list merge, so an outer one isn't read again for each.
pub fn Tally.spell_out_lists(edit self, records: Records, candidates: Size) {
  claim every person: Text {
    @count_for(records, person) == (old self).count_for(records, person)
  }

  var has_changed = true
  while has_changed {
    invariant every person: Text {
      @count_for(records, person) == (old self).count_for(records, person)
    }

    has_changed = false
    entries = replace(edit @by_groups, Map()).entry_list()
    for at, entry in entries {
      invariant every person: Text {
        @count_for(records, person) + through(records, entries[at..], person)
          == (old self).count_for(records, person)
      }

      audience = spell_out(records, entry.key, candidates)
      if audience is not none { has_changed = true }
      @add_for_audience(
        records,
        audience else Audience { groups: entry.key, others: Set() },
        entry.value,
      )
    }
  }
}

fn Tally.add_for_audience(edit self, records: Records, audience: Audience, files: Int) {
  claim every person: Text {
    @count_for(records, person)
      == (old self).count_for(records, person)
        + (if is_in_groups(records, audience.groups, person) { files } else { 0 })
        + if audience.others.has(person) { files } else { 0 }
  }

  Audience { groups, others } = audience
  @by_groups.get_or_insert(groups, 0) += files
  prove every person: Text {
    @through_groups(records, person)
      == (old self).through_groups(records, person)
        + if is_in_groups(records, groups, person) { files } else { 0 }
  }

  @add_for_each(others, files)
}

fn Tally.add_for_each(edit self, people: Set<Person>, files: Int) {
  for other in people {
    invariant every person: Text {
      (@by_person.get(person) else 0)
        == ((old @by_person).get(person) else 0)
          + if people.has(person) and not _rest.has(person) { files } else { 0 }
    }

    @by_person.get_or_insert(other, 0) += files
  }
}

pub fn Tally.files_open_to(self, records: Records, person: Str) -> Int {
  claim result == @count_for(records, person)

  (@by_person.get(person) else 0) + @by_groups.entry_list().sum(entry => {
    if is_in_groups(records, entry.key, person) { entry.value } else { 0 }
  })
}
