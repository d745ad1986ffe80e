import ./fixtures { departure_of, listed_files }

fn divided(project: Text?, rows: Str, limit: KeeperLimit = 3) -> Text {
  departure = departure_of(rows)
  lines = divide(departure, project, listed_files(departure), limit).verdicts.map(verdict => {
    outcome = match verdict.fate {
      :hand_over(person) => person
      :hold(hold) => "{hold.name}"
      :seal => "sealed"
    }

    "{places.path(verdict.leaf.place)}={outcome}"
  })

  lines.sorted().join(" ")
}

test "the closest of those who may read everything gets everything" {
  rows = "a/1.x,ann,*,,,cy,2027-01-01\na/2.x,ann,*,,,cy,2027-01-01\nb/1.x,ann,*,,,bob,2027-01-01"
  expect divided("coral", rows) == "a/1.x=cy a/2.x=cy b/1.x=cy"
}

test "one keeper for the whole project beats a lead who could take only part" {
  expect divided("kelp", "a/1.x,ann,@kelp,,,dee,2027-01-01\nb/1.x,ann,cy,,,,")
    == "a/1.x=cy b/1.x=cy"
}

test "a second keeper gets a whole folder, and not just what the first can't read" {
  rows = """
    a/1.x,ann,bob,,,,
    a/2.x,ann,bob,,,,
    ethics/consent.x,ann,cy,,,,
    ethics/form.x,ann,bob;cy,,,,
    """
  expect divided("coral", rows) == "a/1.x=bob a/2.x=bob ethics/consent.x=cy ethics/form.x=cy"
}

test "a folder that two keepers may read goes to the one who works in it" {
  rows = """
    a/1.x,ann,bob,,,,
    a/2.x,ann,bob,,,,
    b/1.x,ann,cy,,,,
    c/1.x,ann,bob;cy,,,cy,2027-01-01
    d/1.x,ann,bob;cy,,,,
    """
  expect divided("coral", rows) == "a/1.x=bob a/2.x=bob b/1.x=cy c/1.x=cy d/1.x=bob"
}

test "the first keeper keeps a folder that they work in, even if the second works there more" {
  rows = """
    a/1.x,ann,bob,,,,
    a/2.x,ann,bob,,,,
    b/1.x,ann,cy,,,,
    c/1.x,ann,bob;cy,,,cy,2027-01-01
    c/2.x,ann,bob;cy,,,bob,2026-03-01
    """
  expect divided("coral", rows) == "a/1.x=bob a/2.x=bob b/1.x=cy c/1.x=bob c/2.x=bob"
}

test "the manager gets only what nobody closer may read" {
  expect divided("coral", "a/1.x,ann,mia;cy,,,,\na/2.x,ann,mia,,,,") == "a/1.x=cy a/2.x=mia"
  expect divided(none, "a/1.x,ann,*,,,,") == "a/1.x=mia"
}

test "being allowed to read a file isn't a tie to it" {
  expect divided("coral", "a/1.x,ann,eve;gus;head,,,,") == "a/1.x=no_reader"
}

test "what would take one keeper too many is held" {
  rows = "a/1.x,ann,bob,,,,\nb/1.x,ann,cy,,,,\nb/2.x,ann,cy,,,,\nc/1.x,ann,,,,,"
  expect divided("coral", rows, 1) == "a/1.x=over_limit b/1.x=cy b/2.x=cy c/1.x=no_reader"
}

test "an empty folder alone doesn't make anyone a keeper" {
  leaf = Leaf { place: ["a"], is_folder: true }
  expect divide(departure_of("a,ann,*,,,,"), "coral", [leaf], 3)
    == Division { team: [], verdicts: [Verdict { leaf, fate: :hold(:empty) }] }
}
