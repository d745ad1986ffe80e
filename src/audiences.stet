// Says who may read a file in a form that many files share. If a folder's files have thousands of
// owners, asking each of those people about each file would take minutes.
import ./listing { Access, Reader }
import ./people { Person }
import ./safety { Leaf, Records }

// For each gate, the readers that stand for many people.
pub type Groups = List<List<Reader>>

pub fn is_in_groups(records: Records, groups: Groups, person: Str) -> Bool {
  groups.all(readers => readers.any(reader => records.includes(reader, person)))
}

// The people that the groups let in, and the others who may read.
pub data Audience { groups: Groups, others: Set<Person> }

pub fn Audience.of(records: Records, leaf: Leaf) -> Audience {
  claim every person: Text {
    if is_in_groups(records, result.groups, person) {
      safety.could_already_read(records, person, leaf) and not result.others.has(person)
    } else {
      safety.could_already_read(records, person, leaf) == result.others.has(person)
    }
  }

  if records.has_unknown_readers(leaf) { return Audience { groups: [[]], others: Set() } }

  gates = records.listing.gates_to(leaf.place)
  var groups = Groups(), named = Set<Person>()
  for at, gate in gates {
    invariant every person: Text {
      if is_in_groups(records, groups, person) {
        every passed in gates[..at] { safety.lets_in(passed, records.rosters, person) }
      } else {
        named.has(person)
          or any shut in gates[..at] { not safety.lets_in(shut, records.rosters, person) }
      }
    }

    groups.push(split(gate, edit named))
  }

  named.retain(
    person => not is_in_groups(records, groups, person) and records.may_read(person, leaf)
  )
  Audience { groups, others: named }
}

// Returns a gate's groups, and adds the people that it names to the set.
fn split(gate: Access, edit named: Set<Person>) -> List<Reader> {
  claim named.has(gate.owner) and every person in old named { named.has(person) }
  claim every reader in result { gate.readers.has(reader) }
  claim every reader in gate.readers {
    if reader is :person(name) { named.has(name) } else { result.has(reader) }
  }

  named.add(gate.owner)
  var groups = List<Reader>()
  for reader in gate.readers {
    if reader is :person(name) { named.add(name) } else { groups.push(reader) }
  }

  groups
}

// Counts the files that each person may read and hasn't declined.
pub type Tally { by_person: Map<Person, Int>, by_groups: Map<Groups, Int> }

pub fn Tally.new() -> Tally { Tally { by_person: Map(), by_groups: Map() } }

spec fn Tally.through_groups(self, records: Records, person: Str) -> Int {
  @by_groups.entry_list().sum(entry => {
    if is_in_groups(records, entry.key, person) { entry.value } else { 0 }
  })
}

pub spec fn Tally.count_for(self, records: Records, person: Str) -> Int {
  (@by_person.get(person) else 0) + @through_groups(records, person)
}

// Adds some files that the same people may take as this leaf.
pub fn Tally.add(edit self, records: Records, leaf: Leaf, files: Size) {
  claim every person: Text {
    @count_for(records, person)
      == (old self).count_for(records, person)
        + if safety.could_take(records, person, leaf) { files } else { 0 }
  }

  @add_for_readers(records, leaf, files)

  var decliners = records.decisions.decliners_of(records.listing, leaf.place)
  decliners.retain(person => records.may_read(person, leaf))
  @add_for_each(decliners, -files)
}

fn Tally.add_for_readers(edit self, records: Records, leaf: Leaf, files: Size) {
  claim every person: Text {
    @count_for(records, person)
      == (old self).count_for(records, person)
        + if safety.could_already_read(records, person, leaf) { files } else { 0 }
  }

  Audience { groups, others } = Audience.of(records, leaf)
  @by_groups.get_or_insert(groups, 0) += files
  prove every person: Text {
    @through_groups(records, person)
      == (old self).through_groups(records, person)
        + if is_in_groups(records, groups, person) { files } else { 0 }
  }

  @add_for_each(others, files)
}

fn Tally.add_for_each(edit self, people: Set<Person>, files: Int) {
  for other in people {
    invariant every person: Text {
      (@by_person.get(person) else 0)
        == ((old @by_person).get(person) else 0)
          + if people.has(person) and not _rest.has(person) { files } else { 0 }
    }

    @by_person.get_or_insert(other, 0) += files
  }
}

pub fn Tally.files_open_to(self, records: Records, person: Str) -> Int {
  claim result == @count_for(records, person)

  (@by_person.get(person) else 0) + @by_groups.entry_list().sum(entry => {
    if is_in_groups(records, entry.key, person) { entry.value } else { 0 }
  })
}
