// Weighs how closely each colleague is tied to some of the leaver's files.
import time
import ./departures { Departure }
import ./people { Person, Role }
import ./safety { Leaf }

// The person owns this file, or made its last edit within a year.
spec fn works_on(departure: Departure, person: Str, leaf: Leaf) -> Bool {
  not leaf.is_folder
    and departure.records.listing.rows.get(leaf.place) is some(row)
    and (row.access.owner == person
      or (row.last_edit is some(last_edit)
        and last_edit.person == person
        and 0 <= time.days_between(last_edit.date, departure.today) <= 365))
}

// The person is staying, and is on the project's roster or works in these files.
pub spec fn is_insider(departure: Departure, project: Text?, leaves: [Leaf], person: Str) -> Bool {
  safety.is_still_here(departure.records.staff, person)
    and ((project is some(name) and safety.is_on_roster(departure.records.rosters, name, person))
      or any leaf in leaves { works_on(departure, person, leaf) })
}

// What one colleague has done with the files.
pub data Activity { recent_edits: Int = 0, older_edits: Int = 0, owned: Int = 0 }

pub fn Activity.weight(self) -> Int { 4 * @recent_edits + 2 * @older_edits + @owned }

// Has only the colleagues who are staying and have done something.
pub data Activities { by_person: Map<Person, Activity> = Map() }

pub fn Activities.of(departure: Departure, leaves: [Leaf]) -> Activities {
  claim every person: Text {
    result.by_person.has(person) == is_insider(departure, none, leaves, person)
  }

  var activities = Activities {}
  for leaf in leaves { activities.add(departure, leaf) }
  activities
}

pub fn Activities.add(edit self, departure: Departure, leaf: Leaf) {
  claim every person: Text {
    @by_person.has(person)
      == ((old @by_person).has(person)
        or (safety.is_still_here(departure.records.staff, person)
          and works_on(departure, person, leaf)))
  }

  if leaf.is_folder { return }
  row = departure.records.listing.rows.get(leaf.place) else return
  staff = departure.records.staff
  if staff.is_staying(row.access.owner) {
    @by_person.get_or_insert(row.access.owner, Activity {}).owned += 1
  }

  last_edit = row.last_edit else return
  age = time.days_between(last_edit.date, departure.today)

  // A date in the future comes from a wrong clock, and would otherwise stay recent for years.
  if not (0 <= age <= 365 and staff.is_staying(last_edit.person)) { return }
  edit activity = @by_person.get_or_insert(last_edit.person, Activity {})
  if age <= 90 { activity.recent_edits += 1 } else { activity.older_edits += 1 }
}

pub fn Activities.done_by(self, person: Str) -> Activity { @by_person.get(person) else Activity {} }

pub fn Activities.weight_of(self, person: Str) -> Int { @done_by(person).weight() }

pub fn Activities.most_active(self) -> Person? {
  @by_person.keys().min_by(person => (-@weight_of(person), person[..]))
}

// How a colleague stands to the leaver in the reporting lines.
pub table Line | points: Int {
  manager      | 10
  report       | 10
  teammate     | 5
}

fn line_to(departure: Departure, person: Str) -> Line? {
  staff = departure.records.staff
  if staff.staying_manager_of(departure.leaver) == person { return :manager }
  manager = try staff.manager_of(person)
  if manager == departure.leaver { return :report }
  if staff.manager_of(departure.leaver) == manager { :teammate } else { none }
}

table role_points(role: Role?) -> Int {
  some(:lead)   => 40
  some(:member) => 20
  none          => 0
}

// These are shared out in proportion to each colleague's activity.
const activity_points = 60

pub data Tie { person: Person, role: Role?, activity: Activity, line: Line?, points: Int }

// Returns a tie for each of these people, with the closest first.
pub fn rank(departure: Departure, project: Text?, leaves: [Leaf], people: [Person]) -> List<Tie> {
  claim every person in people {
    any tie in result { tie.person == person }
  }

  activities = Activities.of(departure, leaves)
  total_weight = activities.by_person.values().sum(activity => activity.weight())

  var ties = people.map(person => {
    role = if project is some(name) {
      departure.records.rosters.role_of(name, person)
    } else {
      none
    }

    activity = activities.done_by(person)
    line = line_to(departure, person)
    share = if total_weight == 0 { 0 } else { activity_points * activity.weight() / total_weight }
    Tie { person, role, activity, line, points: role_points(role) + share + (line?.points else 0) }
  })

  ties.sort_by(tie => (-tie.points, -tie.activity.weight(), tie.person[..]))
  ties
}

// Returns those who are staying, and are on the project's roster or work in these files.
pub fn insiders(departure: Departure, project: Text?, leaves: [Leaf]) -> List<Person> {
  claim every person: Text {
    result.has(person) == is_insider(departure, project, leaves, person)
  }

  var found = Set.of(Activities.of(departure, leaves).by_person.keys())
  if project is some(name) and departure.records.rosters.projects.get(name) is some(roster) {
    found.extend(roster.keys().filter(person => departure.records.staff.is_staying(person)))
  }

  found.keys()
}
