import ./fixtures { departure_of, listed_files }

fn grouped(rows: Str) -> List<Text> {
  departure = departure_of(rows)
  group(departure, listed_files(departure)).map((subject, leaves) => {
    "{subject.title()}: {leaves.map(leaf => places.path(leaf.place)).join(" ")}"
  })
}

test "a project's folders are one subject, wherever they are" {
  rows = """
    a,ann,,coral,,,
    a/x.txt,ann,,,,,
    a/y.txt,ann,,kelp,,,
    b,ann,,,,,
    b/c,ann,,Coral,,,
    b/c/z.txt,ann,,,,,
    """
  expect grouped(rows) == ["project coral: a/x.txt b/c/z.txt", "project kelp: a/y.txt"]
}

test "a subfolder splits off only where other people do the work" {
  rows = """
    a,ann,,,,,
    a/data/1.txt,ann,,,,bob,2027-01-01
    a/data/2.txt,ann,,,,bob,2027-01-01
    a/joint/1.txt,ann,,,,bob,2026-02-01
    a/joint/2.txt,ann,,,,cy,2027-01-01
    a/quiet/1.txt,ann,,,,,
    a/teaching/1.txt,ann,,,,dee,2027-01-01
    a/teaching/old/1.txt,ann,,,,,
    """
  expect grouped(rows) == [
    "branch a: a/data/1.txt a/data/2.txt a/joint/1.txt a/joint/2.txt a/quiet/1.txt",
    "branch a/teaching: a/teaching/1.txt a/teaching/old/1.txt",
  ]
}

test "each outermost folder is a branch" {
  expect grouped("a,ann,,,,,\na/x.txt,ann,,,,,\nb,ann,,,,,\nb/x.txt,ann,,,,,")
    == ["branch a: a/x.txt", "branch b: b/x.txt"]
  expect grouped(".,ann,,,,,\nx.txt,ann,,,,,") == ["the top of the tree: x.txt"]
}
