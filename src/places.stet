// Paths in the tree, as lists of names, so that a/b is never taken to be inside a/bc.

// The tree's own top is the empty list.
pub type Place = List<Text>

// Returns none for a path that starts at the root or climbs, or that's blank.
pub fn parse(path: Str) -> Place? {
  if path.is_empty() or path.starts_with("/") or path.has('\0') { return none }

  var place = List<Text>()
  for name in path.split('/') {
    if name == ".." { return none }
    if name != "" and name != "." { place.push(name) }
  }

  place
}

// The top is "", as io.Folder spells it.
pub fn path(place: [Text]) -> Text { place.join("/") }

// Returns the folder that a place is in. The top has none.
pub fn parent(place: [Text]) -> [Text] {
  require place.size > 0

  place[..place.size - 1]
}

// Puts a folder's own files before its subfolders, which keeps both kinds of group together.
pub fn is_before(a: [Text], b: [Text]) -> Bool { (parent(a), a) < (parent(b), b) }

// Returns the name of the subfolder, of the folder at this depth, that a place is in. Returns none
// if the place is directly in that folder.
pub fn subfolder_name(place: [Text], depth: Size) -> Str? {
  if place.size > depth + 1 { place[depth] } else { none }
}

test "one place can be spelled in several ways" {
  expect parse(each("a/b", "./a/b", "a//b/", "a/./b")) == ["a", "b"]
  expect parse(".") == []
}

test "a path can't leave the tree" { expect parse(each("", "/a", "..", "a/../../b")) is none }

test "a name is kept just as it's spelled" {
  name = each(".git", "...", "..a", " a ", "A", "a\\b", "~")
  expect parse("a/{name}/b") == ["a", name, "b"]
}
