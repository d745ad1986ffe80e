// Says who may read a file in a form that many files share. If a folder's files have thousands of
// owners, asking each of those people about each file would take minutes.
import ./listing { Reader }
import ./people { Person }
import ./safety { Leaf, Records }

// For each gate, its readers. Each may stand for many people.
pub type Groups = List<List<Reader>>

fn is_in_groups(records: Records, groups: Groups, person: Str) -> Bool {
  groups.all(readers => readers.any(reader => records.includes(reader, person)))
}

// The people that the groups let in, and the others who may read.
pub data Audience { groups: Groups, others: Set<Person> }

pub fn Audience.of(records: Records, leaf: Leaf) -> Audience {
  claim every person: Text {
    if is_in_groups(records, result.groups, person) {
      safety.could_already_read(records, person, leaf) and not result.others.has(person)
    } else {
      safety.could_already_read(records, person, leaf) == result.others.has(person)
    }
  }

  if records.has_unknown_readers(leaf) { return Audience { groups: [[]], others: Set() } }

  gates = records.listing.gates_to(leaf.place)
  var groups = Groups(), owners = Set<Person>()
  for at, gate in gates {
    invariant every person: Text {
      if is_in_groups(records, groups, person) {
        every passed in gates[..at] { safety.lets_in(passed, records, person) }
      } else {
        owners.has(person) or any shut in gates[..at] { not safety.lets_in(shut, records, person) }
      }
    }

    groups.push(gate.readers)
    owners.add(gate.owner)
  }

  owners.retain(
    person => not is_in_groups(records, groups, person) and records.may_read(person, leaf)
  )
  Audience { groups, others: owners }
}

// Takes the innermost list of names out of the groups, and returns the same people. Returns none if
// there's no list, or if it's longer than that of the candidates, who are then quicker to ask.
fn spell_out(records: Records, groups: Groups, candidates: Size) -> Audience? {
  claim if result is some(audience) {
    every person: Text {
      if is_in_groups(records, audience.groups, person) {
        is_in_groups(records, groups, person) and not audience.others.has(person)
      } else {
        is_in_groups(records, groups, person) == audience.others.has(person)
      }
    }
  }

  gate = try groups.find_last_where(readers => readers.last() is some(:named(_)))
  var rest = copy groups
  some(:named(list)) = rest[gate].pop() else panic("that's how the gate was found")
  names = records.listing.name_lists[list]
  if names.size > candidates { return none }

  others = names.filter(person => {
    is_in_groups(records, groups, person) and not is_in_groups(records, rest, person)
  })

  Audience { groups: rest, others }
}

// Some of the candidates that groups let in, and groups that let in the rest of them.
data Layer { members: List<Person>, rest: Groups? }

// Finds candidates in audiences, and remembers them for the groups that it has met.
pub type Candidates { people: Set<Person>, layers: Map<Groups, Layer> }

pub fn Candidates.of(people: [Person]) -> Candidates {
  Candidates { people: Set.of(people), layers: Map() }
}

pub fn Candidates.any_in(
  edit self,
  records: Records,
  audience: Audience,
  is_wanted: fn(Str) -> Bool,
) -> Bool {
  if audience.others.any(person => @people.has(person) and is_wanted(person)) { return true }

  var groups = copy audience.groups
  loop {
    layer = @layers.get_or_insert_by(groups, () => layer_of(records, groups, @people))
    if layer.members.any(person => is_wanted(person)) { return true }
    groups = layer.rest else return false
  }
}

fn layer_of(records: Records, groups: Groups, people: Set<Person>) -> Layer {
  match spell_out(records, groups, people.size) {
    some(audience) => Layer {
      members: audience.others.intersection(people).keys(),
      rest: audience.groups,
    }
    none => Layer {
      members: people.filter(person => is_in_groups(records, groups, person)).keys(),
      rest: none,
    }
  }
}

// Counts the files that each person may read and hasn't declined.
pub type Tally { by_person: Map<Person, Int>, by_groups: Map<Groups, Int> }

pub fn Tally.new() -> Tally { Tally { by_person: Map(), by_groups: Map() } }

spec fn through(records: Records, entries: [MapEntry<Groups, Int>], person: Str) -> Int {
  entries.sum(entry => if is_in_groups(records, entry.key, person) { entry.value } else { 0 })
}

spec fn Tally.through_groups(self, records: Records, person: Str) -> Int {
  through(records, @by_groups.entry_list(), person)
}

pub spec fn Tally.count_for(self, records: Records, person: Str) -> Int {
  (@by_person.get(person) else 0) + @through_groups(records, person)
}

// Adds some files that the same people may take as this leaf.
pub fn Tally.add(edit self, records: Records, leaf: Leaf, files: Size) {
  claim every person: Text {
    @count_for(records, person)
      == (old self).count_for(records, person)
        + if safety.could_take(records, person, leaf) { files } else { 0 }
  }

  @add_for_audience(records, Audience.of(records, leaf), files)

  var decliners = records.decisions.decliners_of(records.listing, leaf.place)
  decliners.retain(person => records.may_read(person, leaf))
  @add_for_each(decliners, -files)
}

// Counts by person in place of by list, since asking each candidate about each file's list is slow.
// Groups that only differed in an inner list merge, so an outer one isn't read again for each.
pub fn Tally.spell_out_lists(edit self, records: Records, candidates: Size) {
  claim every person: Text {
    @count_for(records, person) == (old self).count_for(records, person)
  }

  var has_changed = true
  while has_changed {
    invariant every person: Text {
      @count_for(records, person) == (old self).count_for(records, person)
    }

    has_changed = false
    entries = replace(edit @by_groups, Map()).entry_list()
    for at, entry in entries {
      invariant every person: Text {
        @count_for(records, person) + through(records, entries[at..], person)
          == (old self).count_for(records, person)
      }

      audience = spell_out(records, entry.key, candidates)
      if audience is not none { has_changed = true }
      @add_for_audience(
        records,
        audience else Audience { groups: entry.key, others: Set() },
        entry.value,
      )
    }
  }
}

fn Tally.add_for_audience(edit self, records: Records, audience: Audience, files: Int) {
  claim every person: Text {
    @count_for(records, person)
      == (old self).count_for(records, person)
        + (if is_in_groups(records, audience.groups, person) { files } else { 0 })
        + if audience.others.has(person) { files } else { 0 }
  }

  Audience { groups, others } = audience
  @by_groups.get_or_insert(groups, 0) += files
  prove every person: Text {
    @through_groups(records, person)
      == (old self).through_groups(records, person)
        + if is_in_groups(records, groups, person) { files } else { 0 }
  }

  @add_for_each(others, files)
}

fn Tally.add_for_each(edit self, people: Set<Person>, files: Int) {
  for other in people {
    invariant every person: Text {
      (@by_person.get(person) else 0)
        == ((old @by_person).get(person) else 0)
          + if people.has(person) and not _rest.has(person) { files } else { 0 }
    }

    @by_person.get_or_insert(other, 0) += files
  }
}

pub fn Tally.files_open_to(self, records: Records, person: Str) -> Int {
  claim result == @count_for(records, person)

  (@by_person.get(person) else 0) + @by_groups.entry_list().sum(entry => {
    if is_in_groups(records, entry.key, person) { entry.value } else { 0 }
  })
}
