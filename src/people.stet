// Who works here, whom they report to, and which projects they're on.
import csv
import time
import ./sheets { BadRow }

// An account name, in lower case.
pub type Person = Text

// An account name becomes the name of a folder, and is one word in a list of readers.
pub fn parse_person(cell: Str) -> Person {
  name = sheets.normalized(cell)
  if name.is_empty() { fail BadRow { problem: "an account name is blank" } }

  has_odd_char = name.char_list().any(c => c.is_space() or c is '/' | ';' | '*')
  if has_odd_char or name.starts_with(".") or name.starts_with("@") {
    fail BadRow { problem: "\"{cell}\" isn't an account name" }
  }

  name
}

pub fn parse_optional_person(cell: Str) -> Person? {
  if cell.is_blank() { none } else { parse_person(cell) }
}

pub data Employee { manager: Person?, left: time.Date? }
pub data Staff { employees: Map<Person, Employee> }

data StaffRow { person: Text, manager: Text, left: time.Date? }
StaffRow is csv.Csv

pub fn Staff.parse(text: Str) -> Staff {
  var employees = Map<Person, Employee>()
  sheets.each_row<StaffRow>(text, row => {
    person = parse_person(row.person)
    if employees.has(person) { fail BadRow { problem: "{person} is listed twice" } }
    employees[person] = Employee { manager: parse_optional_person(row.manager), left: row.left }
  })

  Staff { employees }
}

// A leaving date rules someone out even if it's still to come, since the folders would soon need
// another keeper.
pub fn Staff.is_staying(self, person: Str) -> Bool {
  @employees.get(person) is some(employee) and employee.left is none
}

pub fn Staff.manager_of(self, person: Str) -> Person? { (try @employees.get(person)).manager }

// Returns the nearest person above this one who is staying.
pub fn Staff.staying_manager_of(self, person: Str) -> Person? {
  var manager = try @manager_of(person)

  // Reporting lines can loop, as when the head reports to themselves.
  for _ in 0..@employees.size {
    if @is_staying(manager) { return manager }
    manager = try @manager_of(manager)
  }

  none
}

pub type Role = lead | member
pub data Rosters { projects: Map<Text, Map<Person, Role>> }

data RosterRow { project: Text, person: Text, role: Text }
RosterRow is csv.Csv

pub fn Rosters.parse(text: Str) -> Rosters {
  var projects = Map<Text, Map<Person, Role>>()
  sheets.each_row<RosterRow>(text, row => {
    project = sheets.normalized(row.project)
    if project.is_empty() { fail BadRow { problem: "the project is blank" } }
    person = parse_person(row.person)
    role = Role.from_name(sheets.normalized(row.role))
      else fail BadRow { problem: "the role has to be lead or member" }

    edit roster = projects.get_or_insert(project, Map())
    if role is :lead or not roster.has(person) { roster[person] = role }
  })

  Rosters { projects }
}

pub fn Rosters.role_of(self, project: Str, person: Str) -> Role? {
  try (try @projects.get(project)).get(person)
}
