import ./sheets { BadLine }

fn listing_of(rows: Str) -> Listing {
  Listing.parse("path,owner,readers,project,kind,edited_by,edited_on\n{rows}")
}

test "a row is read in full" {
  listing = listing_of("\"./lab/a, b.txt\",Ann,Bob; @Coral Reef;*;,Kelp,Work,cy,2027-01-02\n")
  place: Place = ["lab", "a, b.txt"]
  expect listing.name_lists == [Set.of([Text("bob")])]
  bob = NameList.at(listing.name_lists, 0)
  expect listing.rows[place] == Row {
    access: Access { owner: "ann", readers: [:project("coral reef"), :everyone, :named(bob)] },
    project: "kelp",
    kind: :work,
    last_edit: Edit { person: "cy", date: time.Date.of(2027, 1, 2) else panic("that's a date") },
  }
}

test "only a star by itself lets everyone in" {
  expect listing_of("a,ann,{each("*bob", "bob*", "**")},,,,") fails BadLine { line: 2, .. }
}

test "the nearest project applies" {
  listing = listing_of("a,ann,,coral,,,\na/b/c,ann,,kelp,,,\n")
  expect listing.project_of(["a", "b", "x"]) == "coral"
  expect listing.project_of(["a", "b", "c", "x"]) == "kelp"
  expect listing.project_of(["ab"]) is none
}

test "a person's outermost folder is found" {
  listing = listing_of("a,bob,,,,,\na/b,ann,,,,,\na/b/c,ann,,,,,\n")
  expect listing.owned_depth("ann", ["a", "b", "c", "x"]) == 2
  expect listing.owned_depth("ann", ["a", "x"]) is none
}

test "a row that could be misread is refused" {
  expect listing_of("a,ann,,,,,\n./a/,ann,*,,,,\n") fails BadLine {
    line: 3,
    problem: "./a/ is listed twice",
  }

  expect listing_of("a,ann,,,persnal,,\n") fails BadLine {
    line: 2,
    problem: "the kind has to be personal, work or blank",
  }

  expect listing_of(
    each("../a,ann,,,,,", "a,,,,,,", "a,ann,bob cy,,,,", "a,ann,,,,bob,May")
  ) fails BadLine { line: 2, .. }
}

test "a damaged listing is read or refused" (position: u8, byte: u8) {
  var text = copy "a/b,ann,bob;@coral;*,coral,work,bob,2027-01-02\n".bytes
  text[Int(position) % text.size] = byte
  _ = listing_of(text.utf8_lossy()) catch e { expect e.line >= 2 }
}
