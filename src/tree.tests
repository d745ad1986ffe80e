import file_details
import system { FakeDisk }
import ./fixtures { records_of }

with Fs, Disk, FileInfo, FileControl = FakeDisk.new()

fn survey_of(files: [Str], rows: Str) -> Survey {
  for file in files { Fs.files["tree/{file}"] = [] }
  survey(io.Folder.open_to_read("tree"), records_of(rows).listing, "ann")
}

fn Survey.paths(self) -> List<Text> {
  @leaves.map(leaf => places.path(leaf.place) + if leaf.is_folder { "/" } else { "" })
}

test "all that's in the leaver's folders is found once, listed or not" {
  io.make_folders("tree/ann/empty")
  found = survey_of(
    ["ann/z", "ann/a/x", "anna/x", "bob/ann/x", "bob/y"],
    "ann,ann,,,,,\nann/a,ann,,,,,\nbob,bob,,,,,\nbob/ann,ann,,,,,\n",
  )
  expect found.paths() == ["ann/empty/", "ann/z", "ann/a/x", "bob/ann/x"]
  expect found.folders == 2
}

test "files in other people's folders and rows with no file are only reported" {
  expect survey_of(["bob/x"], "bob,bob,,,,,\nbob/x,ann,,,,,\ngone,ann,,,,,\n")
    == Survey { stray_files: 1, missing: MissingRows { owned: ["gone"], restricted: ["gone"] } }
}

test "the leaver may own the whole tree" {
  expect survey_of(["a/x", "y"], ".,ann,,,,,\n").paths() == ["y", "a/x"]
}

test "a link to a folder is a leaf" {
  io.make_folders("tree/ann")
  file_details.make_symlink("../bob", "tree/ann/link")
  expect survey_of(["bob/x"], "ann,ann,,,,,\n").paths() == ["ann/link"]
}

test "a folder that can't be opened stops the survey" {
  io.make_folders("tree/ann/locked")
  file_details.chmod("tree/ann/locked", 0)
  expect survey_of([], "ann,ann,,,,,\n") fails io.Error { reason: :denied, .. }
}

// A leaf that's overlooked would move with its folder, and no rule would be asked about it.
table Name | text: Str {
  plain    | "a"
  longer   | "a b"
  hidden   | ".git"
  dots     | "..."
  spaced   | " a "
  capital  | "A"
  accented | "é\\"
  backup   | "a~"
}

type Folders = List<Name> where it.size <= 3

test "nothing is overlooked, whatever it's called" (drawn: List<(Folders, Name, Bool)>) {
  var expected = Set<Leaf>()
  for (folders, name, is_folder) in drawn {
    // The endings keep a folder that has something in it from being drawn as a leaf too.
    parent = [Text("ann")] + folders.map(folder => Text(folder.text))
    place = parent + ["{name.text}{if is_folder { "-empty" } else { ".x" }}"]
    if is_folder {
      io.make_folders(system.any_path("tree/{place.join("/")}"))
    } else {
      Fs.files["tree/{place.join("/")}"] = []
    }

    expected.add(Leaf { place, is_folder })
  }

  io.make_folders("tree/ann")
  if drawn.is_empty() { expected.add(Leaf { place: ["ann"], is_folder: true }) }

  surveyed = survey_of([], "ann,ann,,,,,\n").leaves
  looked_at = leaves_at(io.Folder.open_to_read("tree"), ["ann"]) else panic("it was made")
  for found in [surveyed, looked_at] {
    expect Set.of(found) == expected
    expect found.size == expected.size
  }
}
