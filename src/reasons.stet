// Words the reasons that the preview gives for each successor. Nothing here changes a fate.
import ./departures { Departure }
import ./display { file_count }
import ./fates { Verdict }
import ./gifts { Count }
import ./keepers { Division }
import ./people { Person, Role }
import ./safety { Leaf }
import ./subjects { Subject }
import ./ties { Activities, Activity, Line }
import ./work_files { is_work_file }

// Why a successor gets some or all of a subject's files.
pub data Choice {
  successor: Person,
  subject: Text,
  files: Int,
  all_files: Int,
  reasons: List<Text>,
}

// Explains each row that gives a file, in the rows' order.
pub fn for_gifts(departure: Departure, leaves: [Leaf]) -> List<Choice> {
  counts = gifts.count(departure, leaves)
  departure.records.decisions.rows.filter_map(row => {
    gift = try row.gift()
    Count { offered, given, .. } = try counts.get(gift)
    if given == 0 { return none }

    Choice {
      successor: gift.person,
      subject: row.scope.title(),
      files: given,
      all_files: offered,
      reasons: ["was chosen by IT"],
    }
  })
}

// Returns the projects that lose a file of work to these fixed fates.
pub fn projects_reduced_by(departure: Departure, fixed: [Verdict]) -> Set<Text> {
  var projects = Set<Text>()
  for Verdict { leaf, fate } in fixed {
    if fate is :stay(:decided) | :hand_over(_) and is_work_file(departure, leaf) {
      projects.add(departure.records.listing.project_of(leaf.place) else continue)
    }
  }

  projects
}

pub fn title_of(subject: Subject, reduced_projects: Set<Text>) -> Text {
  is_rest = subject is :project(name) and reduced_projects.has(name)
  if is_rest { "the rest of {subject.title()}" } else { subject.title() }
}

// Explains each keeper who gets a file, in the order that they were chosen.
pub fn for_division(departure: Departure, title: Str, division: Division) -> List<Choice> {
  files = division.verdicts.filter(verdict => not verdict.leaf.is_folder)

  // A later keeper's tie only counts the files that were left when they were chosen, but their
  // reasons have to be true of all the files.
  activities = Activities.of(departure, files.map(verdict => verdict.leaf))
  division.team.filter_map(tie => {
    share = files.count(verdict => verdict.fate == :hand_over(tie.person))
    if share == 0 { return none }

    var reasons = about_ties(tie.role, activities.done_by(tie.person), tie.line)
    reasons.push(
      if share == files.size {
        "may already read all of it, so it stays together"
      } else {
        about_split(departure, tie.person, division.team[0].person, files)
      }
    )

    Choice { successor: tie.person, subject: title, files: share, all_files: files.size, reasons }
  })
}

fn about_ties(role: Role?, activity: Activity, line: Line?) -> List<Text> {
  var reasons = List<Text>()
  if role is some(known) { reasons.push(about_role(known)) }

  Activity { recent_edits, older_edits, owned } = activity
  if recent_edits > 0 {
    reasons.push("edited {file_count(recent_edits)} here in the last 90 days")
  }

  if older_edits > 0 {
    reasons.push("edited {file_count(older_edits)} here 3 to 12 months ago")
  }

  if owned > 0 { reasons.push("owns {file_count(owned)} here") }
  if line is some(known) { reasons.push(about_line(known)) }
  reasons
}

table about_role(role: Role) -> Str {
  :lead   => "leads the project"
  :member => "is on the project's roster"
}

table about_line(line: Line) -> Str {
  :manager  => "is the leaver's nearest remaining manager"
  :report   => "reported to the leaver"
  :teammate => "has the same manager as the leaver"
}

// Says why a keeper gets just some of these files. They may be the first keeper themselves.
fn about_split(departure: Departure, keeper: Person, first: Person, files: [Verdict]) -> Text {
  if keeper == first {
    return if manager_may_take_more(departure, keeper, files) {
      "may already read the most of it, apart from the manager"
    } else {
      "may already read the most of it"
    }
  }

  takes_declined = files.any(verdict => {
    verdict.fate == :hand_over(keeper) and departure.records.has_declined(first, verdict.leaf.place)
  })

  if takes_declined {
    "takes parts that {first} declined"
  } else {
    "may already read parts that {first} may not"
  }
}

fn manager_may_take_more(departure: Departure, keeper: Str, files: [Verdict]) -> Bool {
  records = departure.records
  manager = records.staff.staying_manager_of(departure.leaver) else return false
  files.count(file => records.may_take(manager, file.leaf))
    > files.count(file => records.may_take(keeper, file.leaf))
}
