import random
import ./fixtures { departure_of, listed_files }
import ./parcels { Parcel }
import ./shortfalls { Shortfall }

fn plan_of(rows: Str) -> Plan {
  departure = departure_of(rows)
  make_plan(departure, listed_files(departure), 3)
}

test "a folder is split around its personal material" {
  plan = plan_of("a,ann,*,coral,,,\na/data/1.x,ann,*,,,,\na/Personal/1.x,ann,*,,,cy,2027-01-01")
  expect plan.parcels.map((place, parcel) => (places.path(place), parcel.fate))
    == [("a/Personal", :seal), ("a/data", :hand_over("bob"))]
}

test "whatever has the note's name stays, but only a plain file splits a personal folder" {
  (is_folder, is_special) = each((false, false), (true, false), (false, true))
  leaves = ["Private", "work"].map(folder => {
    Leaf { place: ["a", folder, "FORWARDED-ann.txt"], is_folder, is_special }
  })

  sealed = if is_folder or is_special { "a/Private" } else { "a/Private/FORWARDED-ann.txt" }
  plan = make_plan(departure_of("a,ann,*,,,,\na/work/FORWARDED-ann.txt,ann,*,,,,"), leaves, 3)
  expect plan.parcels.map((place, parcel) => (places.path(place), parcel.fate))
    == [(sealed, :seal), ("a/work", :stay(:note))]
}

test "each keeper of a split project is explained" {
  expect plan_of("a,ann,*,kelp,,,\na/1.x,ann,dee,,,,\na/2.x,ann,cy,,,,").choices.map(choice => {
    "{choice.successor} {choice.files}/{choice.all_files}: {choice.reasons.join("; ")}"
  })
    == [
      "dee 1/2: leads the project; may already read the most of it",
      "cy 1/2: is on the project's roster; may already read parts that dee may not",
    ]
}

// Plans the listed files and these others, and returns a line for each parcel.
fn parcels_with(unlisted: [Str], rows: Str, decision_rows: Str = "") -> List<Text> {
  departure = departure_of(rows, decision_rows)
  var leaves = listed_files(departure) + unlisted.map(path => {
    Leaf { place: fixtures.place_of(path), is_folder: path.ends_with("/") }
  })

  leaves.sort_with((a, b) => places.is_before(a.place, b.place))
  make_plan(departure, leaves, 3).parcels.map((place, parcel) => {
    match parcel.fate {
      :hand_over(person) => "{places.path(place)} {person}"
      :seal => "{places.path(place)} sealed"
      :stay(why) => "{places.path(place)} {why.name}"
    }
  })
}

test "clutter that the successor mustn't get splits the folders around it, and no others" {
  (row, decision, fate) = each(
    ("a/x,ann,cy,,,,", "", "unlisted"),
    ("", "decline,a/x,,bob", "unlisted"),
    ("a/x,ann,*,kelp,,,", "decline,,kelp,bob", "unlisted"),
    ("", "hold,a/x/Thumbs.db,,", "decided"),
    ("a/x,ann,*,,personal,,", "", "sealed"),
    ("a/x,cy,*,,personal,,", "", "colleagues"),
  )

  rows = "a,ann,*,coral,,,\na/b/1.x,ann,*,,,,\n{row}"
  expect parcels_with(["a/Thumbs.db", "a/b/Thumbs.db", "a/x/Thumbs.db"], rows, decision)
    == ["a/Thumbs.db unlisted", "a/b bob", "a/x {fate}"]
}

test "clutter is only sealed with its folder if it's personal too" {
  files = ["a/Private/1.x", "a/Private/Thumbs.db", "a/tax/private.x", "a/tax/Thumbs.db"]
  expect parcels_with(files, "a,ann,*,,,,")
    == ["a/Private sealed", "a/tax/Thumbs.db unlisted", "a/tax/private.x sealed"]
}

test "clutter goes along with what's given, even an empty folder, and isn't given by itself" {
  expect parcels_with(
    ["a/Thumbs.db", "a/empty/", "b/Thumbs.db"],
    "a,ann,*,,,,\nb,ann,*,,,,",
    "give,.,,eve",
  ) == ["a eve", "b unlisted"]
}

test "the top doesn't move, so its clutter stays" {
  expect parcels_with(
    ["Thumbs.db", "a/Thumbs.db", "b/Thumbs.db"],
    ".,ann,*,coral,,,\na/1.x,ann,*,,,,",
  ) == ["Thumbs.db unlisted", "a bob", "b unlisted"]
}

// The generated trees draw on a few folders and people, so that they overlap. The columns say what
// each choice means, and the model below uses only those.
table Folder | path: Str       | project: Str | is_personal: Bool | closed_to: Str {
  top        | "a"             | ""           | false             | ""
  notes      | "a/notes"       | ""           | false             | ""
  diary      | "a/Private"     | ""           | true              | ""
  coral      | "a/coral"       | "coral"      | false             | ""
  dives      | "a/coral/dives" | "coral"      | false             | "bob dee eve mia"
  tax        | "a/coral/tax"   | "coral"      | true              | ""
  more_coral | "lab/b"         | "coral"      | false             | ""
  kelp       | "lab/b/kelp"    | "kelp"       | false             | ""
}

const folder_rows = """
  a,ann,*,,,,
  a/coral,ann,*,coral,,,
  a/coral/dives,ann,cy;gus,,,,
  a/coral/tax,ann,*,,personal,,
  lab,mia,*,,,,
  lab/b,ann,*,coral,,,
  lab/b/kelp,ann,*,kelp,,,

  """

table Sharing | cell: Str | readers: Str {
  nobody      | ""        | ""
  everyone    | "*"       | "bob cy dee eve mia head gus"
  coral       | "@coral"  | "bob cy gus"
  kelp        | "@kelp"   | "cy dee"
  bob         | "bob"     | "bob"
  manager     | "mia;dee" | "mia dee"
  gone        | "gus"     | "gus"
}

type Editor = ann | bob | cy | eve | gus

data Sample { folder: Folder, sharing: Sharing, editor: Editor, is_listed: Bool }

fn Sample.is_open_to(self, person: Str) -> Bool {
  @is_listed and @sharing.readers.words().has(person) and not @folder.closed_to.words().has(person)
}

// Returns the fate of each sample, having made sure that exactly one parcel has it.
fn fates_of(samples: [Sample], limit: KeeperLimit) -> List<Fate> {
  paths = List.filled_by(samples.size, at => "{samples[at].folder.path}/{at}.x")
  var rows = "{folder_rows}"
  for at, sample in samples {
    if sample.is_listed {
      rows.add("{paths[at]},ann,{sample.sharing.cell},,,{sample.editor.name},2027-01-01\n")
    }
  }

  var leaves = paths.map(path => Leaf { place: fixtures.place_of(path) })
  leaves.sort_with((a, b) => places.is_before(a.place, b.place))
  plan = make_plan(departure_of(rows), leaves, limit)
  expect plan.parcels.values().sum(parcel => parcel.files) == samples.size

  paths.map(path => {
    covering = plan.parcels.filter((place, _) => "{path}/".starts_with("{places.path(place)}/"))
    expect covering.size == 1
    covering.values()[0].fate
  })
}

test "every plan keeps the rules" (samples: List<Sample>) {
  for at, fate in fates_of(samples, each(1, 3)) {
    sample = samples[at]
    expect (fate is :seal) == sample.folder.is_personal
    if fate is :hand_over(person) {
      expect sample.is_open_to(person)
      expect person != "gus" and person != "ann"
    }

    // Holding everything would keep the other rules too.
    if fate is :stay(:no_reader) {
      expect not sample.is_open_to("mia")
      if sample.folder.project != "" { expect not sample.is_open_to("cy") }
    }

    expect (fate is :stay(:unlisted)) == not (sample.is_listed or sample.folder.is_personal)
  }
}

test "a project is never scattered more than it has to be" (samples: List<Sample>) {
  limit = each(1, 2, 3)
  var keepers_of_coral = Set<Text>(), coral = List<Sample>(), held = 0
  for at, fate in fates_of(samples, limit) {
    sample = samples[at]
    if sample.folder.project != "coral" or sample.folder.is_personal or not sample.is_listed {
      continue
    }

    coral.push(sample)
    if fate is :hand_over(person) { keepers_of_coral.add(person) } else { held += 1 }
  }

  expect keepers_of_coral.size <= limit
  if ["bob", "cy"].any(member => coral.all(sample => sample.is_open_to(member))) {
    expect keepers_of_coral.size <= 1 and held == 0
  }
}

test "a project is only called the rest if it lost a file of work" {
  rows = """
    a,ann,*,coral,,,
    a/1.x,ann,*,,,,
    a/2.x,ann,*,,,,
    a/private.x,ann,*,,,,
    a/FORWARDED-ann.txt,ann,*,,,,
    b,ann,*,,,,
    b/1.x,ann,*,,,,
    b/2.x,ann,*,,,,
    """
  (path, title) = each(
    ("a/2.x", "the rest of project coral"),
    (each("a/private.x", "a/FORWARDED-ann.txt", "a/empty", "a/new.x", "b/2.x"), "project coral"),
  )

  departure = departure_of(rows, each("hold,{path},,", "give,{path},,eve"))
  unlisted = [Leaf { place: ["a", "empty"], is_folder: true }, Leaf { place: ["a", "new.x"] }]
  var leaves = listed_files(departure) + unlisted
  leaves.sort_with((a, b) => places.is_before(a.place, b.place))
  choices = make_plan(departure, leaves, 3).choices.filter(choice => choice.successor != "eve")
  expect choices.map(choice => choice.subject) == [title, "branch b"]
}

// A plain model of the decisions, from how the files and the rows were drawn. It gets the division
// of the rest from a plan with no decisions, in which what's declined can't be read.

type Form = file | empty_folder | note | clutter | clutter_in_subfolder
data Item { sample: Sample, form: Form }

table Target | path: Str       | project: Str {
  tree       | "."             | ""
  own        | "a"             | ""
  prefix     | "a/co"          | ""
  notes      | "a/notes"       | ""
  in_coral   | "a/coral"       | ""
  dives      | "a/coral/dives" | ""
  tax        | "a/coral/tax"   | ""
  lab        | "lab"           | ""
  one_item   | "a/coral/0"     | ""
  coral      | ""              | "coral"
  kelp       | ""              | "kelp"
}

type Colleague = bob | cy | dee | eve | mia
type Verb = give(Colleague) | decline(Colleague) | hold
data Order { verb: Verb, target: Target }

fn Order.row(self) -> Text {
  cells = "{@target.path},{@target.project}"
  match @verb {
    :give(person) => "give,{cells},{person.name}\n"
    :decline(person) => "decline,{cells},{person.name}\n"
    :hold => "hold,{cells},\n"
  }
}

data Model { items: List<Item>, orders: List<Order> }

// Rows only meet in a tree that has plenty of work, which generated lists seldom have.
fn draw_model(seed: u64) -> Model {
  var rng = random.new(seed)
  items = List.filled_by(rng.below(24), _ => {
    sample = Sample {
      folder: pick(edit rng, Folder.all),
      sharing: pick(edit rng, Sharing.all),
      editor: pick(edit rng, Editor.all),
      is_listed: rng.below(8) > 0,
    }

    forms: [Form] = [:file, :empty_folder, :note]
    Item { sample, form: if rng.below(4) > 0 { :file } else { pick(edit rng, forms) } }
  })

  orders = List.filled_by(rng.below(8), _ => {
    who = pick(edit rng, Colleague.all)
    verb: Verb = match rng.below(8) {
      0 => :hold
      1..=3 => :give(who)
      else => :decline(who)
    }

    Order { verb, target: pick(edit rng, Target.all) }
  })

  Model { items, orders }
}

fn pick<T: Copy>(edit rng: random.Rng, choices: [T]) -> T { choices[rng.below(choices.size)] }

fn Model.path(self, at: Size) -> Text {
  Item { sample, form } = @items[at]
  match form {
    :file | :empty_folder => "{sample.folder.path}/{at}"
    :note => "{sample.folder.path}/{at}/FORWARDED-ann.txt"
    :clutter => "{sample.folder.path}/.DS_Store"
    :clutter_in_subfolder => "{sample.folder.path}/{at}/Thumbs.db"
  }
}

fn Model.leaf(self, at: Size) -> Leaf {
  Leaf { place: fixtures.place_of(@path(at)), is_folder: @items[at].form is :empty_folder }
}

fn Model.those(self, is_wanted: fn(Size) -> Bool) -> List<Size> {
  List.filled_by(@items.size, at => Size(at)).filter(at => is_wanted(at))
}

fn Model.covers(self, order: Order, at: Size) -> Bool {
  if order.target.project != "" {
    return @items[at].sample.folder.project == order.target.project
  }

  order.target is :tree or "{@path(at)}/".starts_with("{order.target.path}/")
}

fn Model.is_held(self, at: Size) -> Bool {
  @orders.any(order => order.verb is :hold and @covers(order, at))
}

fn Model.has_declined(self, person: Str, at: Size) -> Bool {
  @orders.any(order => order.verb is :decline(who) and who.name == person and @covers(order, at))
}

fn Model.has_row(self, at: Size) -> Bool {
  @items[at].sample.is_listed or @items[at].form is :empty_folder
}

fn Model.may_read(self, person: Str, at: Size) -> Bool {
  Sample { ..@items[at].sample, is_listed: @has_row(at) }.is_open_to(person)
}

fn Model.is_work(self, at: Size) -> Bool {
  @has_row(at) and not @items[at].sample.folder.is_personal and @items[at].form is not :note
}

fn Model.is_work_file(self, at: Size) -> Bool { @is_work(at) and @items[at].form is :file }

// Returns the position of the row that gives this item.
fn Model.giver(self, at: Size) -> Size? {
  if @is_held(at) or not @is_work(at) { return none }
  @orders.find_last_where(order => {
    order.verb is :give(who)
      and @covers(order, at)
      and @may_read(who.name, at)
      and not @has_declined(who.name, at)
  })
}

fn Model.is_in_rest(self, at: Size) -> Bool { not @is_held(at) and @giver(at) is none }

fn Model.listing(self, hides_declined: Bool) -> Text {
  var rows = "{folder_rows}"
  for at in @those(at => @has_row(at)) {
    sample = @items[at].sample
    readers = if hides_declined {
      sample.sharing.readers.words().filter(person => not @has_declined(person, at)).join(";")
    } else {
      Text(sample.sharing.cell)
    }

    rows.add("{@path(at)},ann,{readers},,,{sample.editor.name},2027-01-01\n")
  }

  rows
}

fn Model.survey(self, positions: [Size]) -> List<Leaf> {
  var leaves = positions.map(at => @leaf(at))
  leaves.sort_with((a, b) => places.is_before(a.place, b.place))
  leaves
}

fn Model.plan_of_rest(self, limit: KeeperLimit, hides_declined: Bool) -> Plan {
  rest = @survey(@those(at => @is_in_rest(at)))
  make_plan(departure_of(@listing(hides_declined)), rest, limit)
}

fn Model.departure(self) -> Departure {
  departure_of(@listing(false), @orders.map(order => order.row()).join(""))
}

fn Model.fate_in(self, plan: Plan, at: Size) -> Fate {
  covering = plan.parcels.filter((place, _) => "{@path(at)}/".starts_with("{places.path(place)}/"))
  expect covering.size == 1
  covering.values()[0].fate
}

fn Model.offered_by(self, order: Order) -> List<Size> {
  @those(at => @covers(order, at) and @is_work_file(at) and not @is_held(at))
}

fn Model.gift_choices(self) -> List<Choice> {
  var choices = List<Choice>()
  for position, order in @orders {
    :give(who) = order.verb else continue
    offered = @offered_by(order)
    files = offered.count(at => @giver(at) == position)
    if files == 0 { continue }

    (path, project) = (order.target.path, order.target.project)
    choices.push(Choice {
      successor: who.name,
      subject: if path == "" { "project {project}" } else { "path {path}" },
      files,
      all_files: offered.size,
      reasons: ["was chosen by IT"],
    })
  }

  choices
}

// Words a choice from the plan of the rest as it has to be in the whole plan.
fn Model.reworded(self, choice: Choice, rest: Plan) -> Choice {
  project = choice.subject.strip_prefix("project ") else ""
  members = @those(at => @is_work_file(at) and @items[at].sample.folder.project == project)
  var expected = copy choice
  if project != "" and members.any(at => not @is_in_rest(at)) {
    expected.subject = "the rest of {choice.subject}"
  }

  last = choice.reasons.size - 1
  first = choice.reasons[last].strip_prefix("may already read parts that ")?.cut(' ').0
    else return expected

  // The drawn files outside the projects are in the branch a, unless a/notes starts its own.
  has_notes_branch = rest.choices.any(other => other.subject == "branch a/notes")
  share = members.filter(at => {
    is_in_notes = has_notes_branch and @items[at].sample.folder is :notes
    is_in_notes == (choice.subject == "branch a/notes")
      and @is_in_rest(at)
      and @fate_in(rest, at) == :hand_over(choice.successor)
  })

  if share.any(at => @has_declined(first, at)) {
    expected.reasons[last] = "takes parts that {first} declined"
  }

  expected
}

test "each file's fate and each reason follow from the decisions" {
  (model, limit) = (draw_model(u64(each(0..1500))), each(1, 3))
  plan = make_plan(model.departure(), model.survey(model.those(_ => true)), limit)
  rest = model.plan_of_rest(limit, hides_declined: true)
  undeclined = model.plan_of_rest(limit, hides_declined: false)

  for at in 0..model.items.size {
    expected: Fate = if model.is_held(at) {
      :stay(:decided)
    } else if model.giver(at) is some(position) and model.orders[position].verb is :give(who) {
      :hand_over(who.name)
    } else if model.fate_in(rest, at) is :stay(:no_reader)
        and model.fate_in(undeclined, at) is not :stay(:no_reader) {
      :stay(:declined)
    } else {
      model.fate_in(rest, at)
    }

    expect model.fate_in(plan, at) == expected
    if expected is :hand_over(person) {
      expect model.is_work(at) and model.may_read(person, at) and not model.has_declined(person, at)
    }
  }

  expect plan.choices
    == model.gift_choices() + rest.choices.map(choice => model.reworded(choice, rest))
}

test "just the rows that do less than they say are warned of" {
  model = draw_model(u64(each(0..1500)))
  var expected = List<Shortfall>()
  for position, order in model.orders {
    line = position + 2
    if model.those(at => model.covers(order, at)).is_empty() {
      expected.push(Shortfall { line, problem: "covers nothing" })
    }

    :give(who) = order.verb else continue
    unreadable = model.offered_by(order).count(at => not model.may_read(who.name, at))
    if unreadable > 0 {
      problem = "{who.name} may not read {unreadable.with_noun("file", "files")}"
      expected.push(Shortfall { line, problem })
    }
  }

  expect shortfalls.find(model.departure(), model.survey(model.those(_ => true))) == expected
}

// A plain model of clutter. It gets every other fate from a plan of the tree without the clutter.

// Keeps only some of the drawn items, since a full folder seldom goes to one person.
fn draw_browsed_model(seed: u64) -> Model {
  var model = draw_model(seed), rng = random.new(~seed)
  model.items.truncate(rng.below(12))
  for folder in Folder.all {
    sample = Sample { folder, sharing: :everyone, editor: :ann, is_listed: false }
    if rng.below(2) == 0 { model.items.push(Item { sample, form: :clutter }) }
    if rng.below(4) == 0 {
      model.items.push(Item { sample, form: :clutter_in_subfolder })
    }
  }

  model
}

fn Model.is_clutter(self, at: Size) -> Bool { @items[at].form is :clutter | :clutter_in_subfolder }

// Returns an item's fate if no clutter went along.
fn Model.own_fate(self, tidy: Plan, at: Size) -> Fate {
  if not @is_clutter(at) { return @fate_in(tidy, at) }
  if @is_held(at) { return :stay(:decided) }
  if @items[at].sample.folder.is_personal { :seal } else { :stay(:unlisted) }
}

fn Model.may_go_along(self, person: Str, at: Size) -> Bool {
  folder = @items[at].sample.folder
  not (folder.is_personal
    or folder.closed_to.words().has(person)
    or @is_held(at)
    or @has_declined(person, at))
}

// Returns the parcel that a folder makes, if it's one.
fn Model.parcel_at(self, fates: [Fate], folder: Str) -> Parcel? {
  if folder == "lab" { return none }  // It's Mia's.

  inside = @those(at => @path(at).starts_with("{folder}/"))
  files = inside.count(at => @items[at].form is not :empty_folder)
  if inside.any(at => @items[at].form is :note and fates[at] is :seal) { return none }
  if inside.all(at => fates[at] == fates[inside[0]]) {
    return Parcel { is_folder: true, files, fate: fates[inside[0]] }
  }

  fate = fates[try inside.first_where(at => not @is_clutter(at))]
  :hand_over(person) = fate else return none
  is_whole =
    inside.all(at => if @is_clutter(at) { @may_go_along(person, at) } else { fates[at] == fate })
  if is_whole { Parcel { is_folder: true, files, fate } } else { none }
}

// Returns the outermost parcel that an item is in, with its path.
fn Model.parcel_around(self, fates: [Fate], at: Size) -> (Text, Parcel) {
  Leaf { place, is_folder, .. } = @leaf(at)
  for depth in 1..place.size {
    folder = place[..depth].join("/")
    if @parcel_at(fates, folder) is some(parcel) { return (folder, parcel) }
  }

  (@path(at), Parcel { is_folder, files: if is_folder { 0 } else { 1 }, fate: fates[at] })
}

test "clutter goes with each folder that it can, and changes no other fate or reason" {
  model = draw_browsed_model(u64(each(0..1500)))
  (departure, all_items) = (model.departure(), model.those(_ => true))
  plan = make_plan(departure, model.survey(all_items), 3)
  tidy = make_plan(departure, model.survey(model.those(at => not model.is_clutter(at))), 3)

  expect plan.choices == tidy.choices
  for at in all_items {
    if not model.is_clutter(at) { expect model.fate_in(plan, at) == model.fate_in(tidy, at) }
  }

  fates = all_items.map(at => model.own_fate(tidy, at))
  expect Map.of(plan.parcels.entry_list(), entry => (places.path(entry.key), entry.value))
    == Map.of(all_items, at => model.parcel_around(fates, at))
}

// A plain model of the reasons, which counts from how one project's files were drawn.

table Age | date: Str    | words: Str {
  recent  | "2027-01-01" | "in the last 90 days"
  older   | "2026-06-01" | "3 to 12 months ago"
  stale   | "2020-01-01" | ""
}

data Work {
  owner: Editor,
  readers: List<Colleague>,
  decliners: List<Colleague>,
  editor: Editor,
  age: Age,
  is_held: Bool,
}

fn draw_work(seed: u64) -> List<Work> {
  var rng = random.new(seed)
  List.filled_by(rng.below(10), _ => Work {
    owner: if rng.below(2) == 0 { :ann } else { pick(edit rng, Editor.all) },
    readers: Colleague.all.filter(who => rng.below(if who is :mia { 2 } else { 4 }) == 0),
    decliners: Colleague.all.filter(_ => rng.below(8) == 0),
    editor: pick(edit rng, Editor.all),
    age: pick(edit rng, Age.all),
    is_held: rng.below(8) == 0,
  })
}

fn Work.may_go_to(self, person: Str) -> Bool {
  (@owner.name == person or @readers.any(who => who.name == person))
    and not @decliners.any(who => who.name == person)
}

fn choices_for(drawn: [Work], limit: KeeperLimit) -> List<Choice> {
  var rows = "a,ann,*,coral,,,\n", decision_rows = ""
  for at, work in drawn {
    (path, readers) = ("a/{at % 3}/{at}.x", work.readers.map(who => Text(who.name)).join(";"))
    rows.add("{path},{work.owner.name},{readers},,,{work.editor.name},{work.age.date}\n")
    for who in work.decliners { decision_rows.add("decline,{path},,{who.name}\n") }
    if work.is_held { decision_rows.add("hold,{path},,\n") }
  }

  departure = departure_of(rows, decision_rows)
  make_plan(departure, listed_files(departure), limit).choices
}

fn work_done_by(person: Str, files: [Work]) -> List<Text> {
  var lines = List<Text>()
  for age in [Age.recent, :older] {
    edited = files.count(work => work.editor.name == person and work.age == age)
    if edited > 0 {
      lines.push("edited {edited.with_noun("file", "files")} here {age.words}")
    }
  }

  owned = files.count(work => work.owner.name == person)
  if owned > 0 { lines.push("owns {owned.with_noun("file", "files")} here") }
  lines
}

test "each keeper's reasons are true of all the files that the heading counts" {
  drawn = draw_work(u64(each(0..1000)))
  files = drawn.filter(work => not work.is_held)
  for Choice { successor, all_files, reasons, .. } in choices_for(drawn, each(1, 5)) {
    expect all_files == files.size
    expect reasons.filter(reason => reason.contains(" here")) == work_done_by(successor, files)

    ending = reasons[reasons.size - 1].strip_prefix("may already read the most of it") else continue
    own = files.count(work => work.may_go_to(successor))
    expect ["bob", "cy"].all(member => files.count(work => work.may_go_to(member)) <= own)
    is_outread = files.count(work => work.may_go_to("mia")) > own
    expect ending == if is_outread { ", apart from the manager" } else { "" }
  }
}
