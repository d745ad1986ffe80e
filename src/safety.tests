import ./fixtures { place_of, records_of }

const rows = """
  lab,ann,*,,,,
  lab/open,ann,*,,,,
  lab/team,ann,@coral,,,,
  lab/named,cy,dee,,,,
  lab/closed,ann,bob,,,,
  lab/closed/open,ann,*,,,,
  lab/tax,ann,*,,personal,,
  lab/tax/paper,ann,*,,work,,
  lab/private-sector,ann,*,,work,,
  lab/private-sector/survey,ann,*,,,,
  lab/private-sector/Personal.txt,ann,*,,,,
  """

fn refusal_of(path: Str, destination: Destination) -> Refusal? {
  records_of(rows).refusal("ann", Leaf { place: place_of(path) }, destination)
}

test "the owner, named readers and a project's people may read" {
  expect refusal_of("lab/open", :successor("eve")) is none
  expect refusal_of("lab/team", :successor("bob")) is none
  expect refusal_of("lab/named", :successor(each("cy", "dee"))) is none
  expect refusal_of(each("lab/team", "lab/named"), :successor("eve")) == :unreadable
}

test "an open file in a closed folder is closed" {
  expect refusal_of("lab/closed/open", :successor("bob")) is none
  expect refusal_of("lab/closed/open", :successor("cy")) == :unreadable
}

test "a file needs a row of its own, and an empty folder doesn't" {
  expect refusal_of("lab/new", :successor("bob")) == :unlisted
  folder = Leaf { place: place_of("lab/new"), is_folder: true }
  expect records_of(rows).refusal("ann", folder, :successor("bob")) is none
}

test "clutter is open to whoever its folders let in" {
  name = each(".DS_Store", "Thumbs.db", "desktop.ini")
  expect refusal_of("lab/closed/new/{name}", :successor("bob")) is none
  expect refusal_of("lab/closed/new/{name}", :successor("cy")) == :unreadable
}

test "only those exact names are clutter" {
  name = each("thumbs.db", "Desktop.ini", "._.DS_Store", "Thumbs.db ", "Thumbs.db/x", "DS_Store")
  expect refusal_of("lab/{name}", :successor("bob")) == :unlisted
}

test "a file that has a row isn't clutter, whatever its name" {
  records = records_of("lab,ann,*,,,,\nlab/Thumbs.db,ann,cy,,,,")
  expect records.refusal("ann", Leaf { place: ["lab", "Thumbs.db"] }, :successor("bob"))
    == :unreadable
}

test "someone who has left, or was never here, gets nothing" {
  expect refusal_of("lab/open", :successor(each("ann", "gus", "stranger"))) == :has_left
}

test "personal material can only be sealed" {
  path = each("lab/tax/paper", "lab/tax/unlisted", "lab/private-sector/Personal.txt")
  expect refusal_of(path, :successor("bob")) == :personal
  expect refusal_of(path, :sealed) is none
}

test "work can't be sealed" {
  expect refusal_of(each("lab/open", "lab/private-sector/survey"), :sealed) == :not_personal
}
