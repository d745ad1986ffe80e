import ./fixtures { decisions_header, place_of, records_of }
import ./sheets { BadLine }

const listing_rows = "a,ann,*,coral,,,\na/kelp,ann,*,kelp,,,\nb/1.x,ann,*,coral,,,"

fn parsed(rows: Str) -> Decisions {
  records = records_of(listing_rows)
  Decisions.parse(
    "{decisions_header}{rows}",
    records.staff,
    records.listing,
    place => place != ["gone"],
  )
}

test "a row is read with its line, whatever the case of its names" {
  expect parsed("Hold,./a/B/,,\n\n hold , , Coral , \n").rows == [
    Decision { line: 2, scope: :path(["a", "B"]), ruling: :hold },
    Decision { line: 4, scope: :project("coral"), ruling: :hold },
  ]
}

test "another row may name something that's gone, and someone who has left may decline" {
  expect parsed("decline,gone,,Bob\ndecline,,reef,gus\nGIVE,gone,,Cy").rows == [
    Decision { line: 2, scope: :path(["gone"]), ruling: :decline("bob") },
    Decision { line: 3, scope: :project("reef"), ruling: :decline("gus") },
    Decision { line: 4, scope: :path(["gone"]), ruling: :give("cy") },
  ]
}

test "a bad row is refused, with its line" {
  (row, problem) = each(
    ("keep,a,,", "the decision has to be hold, give or decline"),
    (",a,,", "the decision has to be hold, give or decline"),
    ("hold,,,", "a row has to have a path or a project, and not both"),
    ("hold,a,coral,", "a row has to have a path or a project, and not both"),
    ("hold,a,,bob", "a hold can't have a person"),
    ("give,a,,", "an account name is blank"),
    ("give,a,,zed", "zed isn't in the staff list"),
    ("give,a,,gus", "gus has a leaving date"),
    ("give,a,coral,bob", "a row has to have a path or a project, and not both"),
    ("decline,a,,", "an account name is blank"),
    ("decline,a,,zed", "zed isn't in the staff list"),
    ("decline,/a,,bob", "\"/a\" isn't a path inside the tree"),
    ("hold,../a,,", "\"../a\" isn't a path inside the tree"),
    ("hold,gone,,", "gone wasn't found in the tree"),
    ("hold,,reef,", "project reef isn't in the listing"),
  )

  expect parsed("hold,a,,\n{row}\nwrong,,,\n") fails BadLine { line: 3, problem }
}

fn is_held(row: Str, path: Str) -> Bool {
  parsed(row).holds(records_of(listing_rows).listing, place_of(path))
}

test "a path covers what's at or below it, and no longer name" {
  expect is_held("hold,a/b,,", each("a/b", "a/b/c/1.x"))
  expect not is_held("hold,a/b,,", each("a", "a/bc", "a/B", "b"))
  expect is_held("hold,.,,", "c")
}

test "a project covers its files in any folder, and not another project inside it" {
  expect is_held("hold,,coral,", each("a/unlisted.x", "b/1.x"))
  expect not is_held("hold,,coral,", each("a/kelp/1.x", "b/2.x"))
}
