// Divides the work into the groups of files that ought to stay together.
import ./departures { Departure }
import ./listing { Listing }
import ./people { Person }
import ./places { Place }
import ./safety { Leaf }
import ./ties { Activities }

// A project has all the files that the listing gives it, in whichever folders they are.
pub type Subject = project(Text) | branch(Place)

pub fn Subject.project_name(self) -> Text? {
  match self {
    :project(name) => name
    :branch(_) => none
  }
}

pub fn Subject.title(self) -> Text {
  match self {
    :project(name) => "project {name}"
    :branch([]) => "the top of the tree"
    :branch(place) => "branch {places.path(place)}"
  }
}

pub spec fn of_project(rows: Listing, project: Str, leaves: [Leaf]) -> List<Leaf> {
  leaves.filter(leaf => listing.is_in_project(rows, leaf.place, project))
}

spec fn has_whole_projects(
  groups: Map<Subject, List<Leaf>>,
  rows: Listing,
  leaves: [Leaf],
) -> Bool {
  every project: Text {
    (groups.get(:project(project)) else []) == of_project(rows, project, leaves)
  }
}

// The leaves have to be in the leaver's folders. Each group keeps them in their order.
pub fn group(departure: Departure, take leaves: List<Leaf>) -> Map<Subject, List<Leaf>> {
  claim has_whole_projects(result, departure.records.listing, old leaves)

  var groups = Map<Subject, List<Leaf>>(), unlabeled = List<Leaf>()
  for at, leaf in take leaves {
    invariant has_whole_projects(groups, departure.records.listing, (old leaves)[..at])

    if departure.records.listing.project_of(leaf.place) is some(project) {
      groups.get_or_insert(:project(project), []).push(leaf)
    } else {
      unlabeled.push(leaf)
    }
  }

  workers = workers_by_folder(departure, unlabeled)
  for leaf in take unlabeled {
    invariant has_whole_projects(groups, departure.records.listing, old leaves)

    branch = branch_of(leaf, departure.outermost_depth(leaf), workers)
    groups.get_or_insert(:branch(branch), []).push(leaf)
  }

  groups
}

data Workers { activities: Activities, most_active: Person }

// Leaves out the folders where no colleague works.
fn workers_by_folder(departure: Departure, leaves: [Leaf]) -> Map<Place, Workers> {
  var by_folder = Map<Place, Activities>()
  for leaf in leaves {
    for depth in departure.outermost_depth(leaf)..leaf.place.size {
      by_folder.get_or_insert(leaf.place[..depth], Activities {}).add(departure, leaf)
    }
  }

  var workers = Map<Place, Workers>()
  for folder, activities in by_folder {
    most_active = activities.most_active() else continue
    workers[folder] = Workers { activities, most_active }
  }

  workers
}

// A subfolder starts a branch of its own only if colleagues work in it, and the most active
// colleague in the branch above isn't one of them. So a quiet folder stays with its neighbors.
fn branch_of(leaf: Leaf, outermost_depth: Size, workers: Map<Place, Workers>) -> Place {
  var branch_depth = outermost_depth
  for depth in outermost_depth + 1..leaf.place.size {
    here = workers.get(leaf.place[..depth]) else break
    above = workers.get(leaf.place[..branch_depth]) else panic("work counts in the folders above")
    if here.activities.weight_of(above.most_active) == 0 { branch_depth = depth }
  }

  leaf.place[..branch_depth]
}
