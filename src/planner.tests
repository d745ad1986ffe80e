import ./fixtures { departure_of, listed_files }

fn plan_of(rows: Str) -> Plan {
  departure = departure_of(rows)
  make_plan(departure, listed_files(departure), 3)
}

test "a folder is split around its personal material" {
  plan = plan_of("a,ann,*,coral,,,\na/data/1.x,ann,*,,,,\na/Personal/1.x,ann,*,,,cy,2027-01-01")
  expect plan.parcels.map((place, parcel) => (places.path(place), parcel.fate))
    == [("a/Personal", :seal), ("a/data", :hand_over("bob"))]
}

test "each keeper of a split project is explained" {
  expect plan_of("a,ann,*,kelp,,,\na/1.x,ann,dee,,,,\na/2.x,ann,cy,,,,").choices.map(choice => {
    "{choice.successor} {choice.files}/{choice.all_files}: {choice.reasons.join("; ")}"
  })
    == [
      "dee 1/2: leads the project; may already read the most of it",
      "cy 1/2: is on the project's roster; may already read parts that dee may not",
    ]
}

// The generated trees draw on a few folders and people, so that they overlap. The columns say what
// each choice means, and the model below uses only those.
table Folder | path: Str       | project: Str | is_personal: Bool | closed_to: Str {
  top        | "a"             | ""           | false             | ""
  notes      | "a/notes"       | ""           | false             | ""
  diary      | "a/Private"     | ""           | true              | ""
  coral      | "a/coral"       | "coral"      | false             | ""
  dives      | "a/coral/dives" | "coral"      | false             | "bob dee eve mia"
  tax        | "a/coral/tax"   | "coral"      | true              | ""
  more_coral | "lab/b"         | "coral"      | false             | ""
  kelp       | "lab/b/kelp"    | "kelp"       | false             | ""
}

const folder_rows = """
  a,ann,*,,,,
  a/coral,ann,*,coral,,,
  a/coral/dives,ann,cy;gus,,,,
  a/coral/tax,ann,*,,personal,,
  lab,mia,*,,,,
  lab/b,ann,*,coral,,,
  lab/b/kelp,ann,*,kelp,,,

  """

table Sharing | cell: Str | readers: Str {
  nobody      | ""        | ""
  everyone    | "*"       | "bob cy dee eve mia head gus"
  coral       | "@coral"  | "bob cy gus"
  kelp        | "@kelp"   | "cy dee"
  bob         | "bob"     | "bob"
  manager     | "mia;dee" | "mia dee"
  gone        | "gus"     | "gus"
}

type Editor = ann | bob | cy | eve | gus

data Sample { folder: Folder, sharing: Sharing, editor: Editor, is_listed: Bool }

fn Sample.is_open_to(self, person: Str) -> Bool {
  @is_listed and @sharing.readers.words().has(person) and not @folder.closed_to.words().has(person)
}

// Returns the fate of each sample, having made sure that exactly one parcel has it.
fn fates_of(samples: [Sample], limit: KeeperLimit) -> List<Fate> {
  paths = List.filled_by(samples.size, at => "{samples[at].folder.path}/{at}.x")
  var rows = "{folder_rows}"
  for at, sample in samples {
    if sample.is_listed {
      rows.add("{paths[at]},ann,{sample.sharing.cell},,,{sample.editor.name},2027-01-01\n")
    }
  }

  var leaves = paths.map(path => Leaf { place: fixtures.place_of(path) })
  leaves.sort_with((a, b) => places.is_before(a.place, b.place))
  plan = make_plan(departure_of(rows), leaves, limit)
  expect plan.parcels.values().sum(parcel => parcel.files) == samples.size

  paths.map(path => {
    covering = plan.parcels.filter((place, _) => "{path}/".starts_with("{places.path(place)}/"))
    expect covering.size == 1
    covering.values()[0].fate
  })
}

test "every plan keeps the rules" (samples: List<Sample>) {
  for at, fate in fates_of(samples, each(1, 3)) {
    sample = samples[at]
    expect (fate is :seal) == sample.folder.is_personal
    if fate is :hand_over(person) {
      expect sample.is_open_to(person)
      expect person != "gus" and person != "ann"
    }

    // Holding everything would keep the other rules too.
    if fate is :hold(:no_reader) {
      expect not sample.is_open_to("mia")
      if sample.folder.project != "" { expect not sample.is_open_to("cy") }
    }

    expect (fate is :hold(:unlisted)) == not (sample.is_listed or sample.folder.is_personal)
  }
}

test "a project is never scattered more than it has to be" (samples: List<Sample>) {
  limit = each(1, 2, 3)
  var keepers_of_coral = Set<Text>(), coral = List<Sample>(), held = 0
  for at, fate in fates_of(samples, limit) {
    sample = samples[at]
    if sample.folder.project != "coral" or sample.folder.is_personal or not sample.is_listed {
      continue
    }

    coral.push(sample)
    if fate is :hand_over(person) { keepers_of_coral.add(person) } else { held += 1 }
  }

  expect keepers_of_coral.size <= limit
  if ["bob", "cy"].any(member => coral.all(sample => sample.is_open_to(member))) {
    expect keepers_of_coral.size <= 1 and held == 0
  }
}

test "a project is only called the rest if it lost a file of work" {
  rows = """
    a,ann,*,coral,,,
    a/1.x,ann,*,,,,
    a/2.x,ann,*,,,,
    a/private.x,ann,*,,,,
    a/FORWARDED-ann.txt,ann,*,,,,
    b,ann,*,,,,
    b/1.x,ann,*,,,,
    b/2.x,ann,*,,,,
    """
  (path, title) = each(
    ("a/2.x", "the rest of project coral"),
    (each("a/private.x", "a/FORWARDED-ann.txt", "a/empty", "a/new.x", "b/2.x"), "project coral"),
  )

  departure = departure_of(rows, each("hold,{path},,", "give,{path},,eve"))
  unlisted = [Leaf { place: ["a", "empty"], is_folder: true }, Leaf { place: ["a", "new.x"] }]
  var leaves = listed_files(departure) + unlisted
  leaves.sort_with((a, b) => places.is_before(a.place, b.place))
  choices = make_plan(departure, leaves, 3).choices.filter(choice => choice.successor != "eve")
  expect choices.map(choice => choice.subject) == [title, "branch b"]
}
