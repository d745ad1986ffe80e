import ./fixtures { departure_of, listed_files }

fn divided(project: Text?, rows: Str, limit: KeeperLimit = 3, decisions: Str = "") -> Text {
  departure = departure_of(rows, decisions)
  lines = divide(departure, project, listed_files(departure), limit).verdicts.map(verdict => {
    outcome = match verdict.fate {
      :hand_over(person) => person
      :stay(reason) => "{reason.name}"
      :seal => "sealed"
    }

    "{places.path(verdict.leaf.place)}={outcome}"
  })

  lines.sorted().join(" ")
}

test "the closest of those who may read everything gets everything" {
  rows = "a/1.x,ann,*,,,cy,2027-01-01\na/2.x,ann,*,,,cy,2027-01-01\nb/1.x,ann,*,,,bob,2027-01-01"
  expect divided("coral", rows) == "a/1.x=cy a/2.x=cy b/1.x=cy"
}

test "one keeper for the whole project beats a lead who could take only part" {
  expect divided("kelp", "a/1.x,ann,@kelp,,,dee,2027-01-01\nb/1.x,ann,cy,,,,")
    == "a/1.x=cy b/1.x=cy"
}

test "a second keeper gets a whole folder, and not just what the first can't read" {
  rows = """
    a/1.x,ann,bob,,,,
    a/2.x,ann,bob,,,,
    ethics/consent.x,ann,cy,,,,
    ethics/form.x,ann,bob;cy,,,,
    """
  expect divided("coral", rows) == "a/1.x=bob a/2.x=bob ethics/consent.x=cy ethics/form.x=cy"
}

test "a folder that two keepers may read goes to the one who works in it" {
  rows = """
    a/1.x,ann,bob,,,,
    a/2.x,ann,bob,,,,
    b/1.x,ann,cy,,,,
    c/1.x,ann,bob;cy,,,cy,2027-01-01
    d/1.x,ann,bob;cy,,,,
    """
  expect divided("coral", rows) == "a/1.x=bob a/2.x=bob b/1.x=cy c/1.x=cy d/1.x=bob"
}

test "the first keeper keeps a folder that they work in, even if the second works there more" {
  rows = """
    a/1.x,ann,bob,,,,
    a/2.x,ann,bob,,,,
    b/1.x,ann,cy,,,,
    c/1.x,ann,bob;cy,,,cy,2027-01-01
    c/2.x,ann,bob;cy,,,bob,2026-03-01
    """
  expect divided("coral", rows) == "a/1.x=bob a/2.x=bob b/1.x=cy c/1.x=bob c/2.x=bob"
}

test "the manager gets only what nobody closer may read" {
  expect divided("coral", "a/1.x,ann,mia;cy,,,,\na/2.x,ann,mia,,,,") == "a/1.x=cy a/2.x=mia"
  expect divided(none, "a/1.x,ann,*,,,,") == "a/1.x=mia"
}

test "being allowed to read a file isn't a tie to it" {
  expect divided("coral", "a/1.x,ann,eve;gus;head,,,,") == "a/1.x=no_reader"
}

test "what would take one keeper too many is held" {
  rows = "a/1.x,ann,bob,,,,\nb/1.x,ann,cy,,,,\nb/2.x,ann,cy,,,,\nc/1.x,ann,,,,,"
  expect divided("coral", rows, 1) == "a/1.x=over_limit b/1.x=cy b/2.x=cy c/1.x=no_reader"
}

test "one keeper for the whole project beats a closer one who declined part of it" {
  rows = "a/1.x,ann,*,,,,\nb/1.x,ann,*,,,,"
  expect divided("coral", rows, decisions: "decline,b,,bob") == "a/1.x=cy b/1.x=cy"
}

test "nobody above steps in for a manager who declines" {
  expect divided(none, "a/1.x,ann,*,,,,", decisions: "decline,.,,mia") == "a/1.x=declined"
}

test "a file is only held as declined if each candidate who may read it declined" {
  rows = "a/1.x,ann,bob,,,,\na/2.x,ann,bob,,,,\nb/1.x,ann,@coral,,,,\nb/2.x,ann,bob;eve,,,,\nb/3.x,ann,,,,,"
  expect divided("coral", rows, 1, "decline,b,,bob")
    == "a/1.x=bob a/2.x=bob b/1.x=over_limit b/2.x=declined b/3.x=no_reader"
}

test "an empty folder alone doesn't make anyone a keeper" {
  leaf = Leaf { place: ["a"], is_folder: true }
  expect divide(departure_of("a,ann,*,,,,"), "coral", [leaf], 3)
    == Division { team: [], verdicts: [Verdict { leaf, fate: :stay(:empty) }] }
}

type Owner = ann | bob | cy | dee | eve

table Readers | cell: Str {
  nobody      | ""
  everyone    | "*"
  coral       | "@coral"
  kelp        | "@kelp"
  named       | "bob;eve"
  mixed       | "mia;cy;@kelp"
  repeated    | "dee;Eve;dee;@coral"
  long        | "bob;cy;dee;gus;mia;head"
}

data Gate { owner: Owner, readers: Readers }

// Picks the team the slow way, by asking each candidate about each file that's left.
fn slow_team(departure: Departure, files: [Leaf], limit: KeeperLimit) -> List<Person> {
  var team = List<Person>(), left = copy files
  for candidates in [ties.insiders(departure, "coral", files), [Text("mia")]] {
    while team.size < limit {
      counts = ties.rank(departure, "coral", left, candidates).map(tie => {
        (tie.person, left.count(file => departure.records.may_read(tie.person, file)))
      })

      most = counts.map(count => count.1).max() else 0
      (person, _) = counts.first_where(count => count.1 == most and most > 0) else break
      left.retain(file => not departure.records.may_read(person, file))
      team.push(person)
    }
  }

  team
}

test "each keeper is the closest of those who may read the most of what's left" (
  folders: (Gate, Gate),
  drawn: List<(Bool, Gate)>,
) {
  var rows = ""
  for name, gate in [folders.0, folders.1] {
    rows.add("{name},{gate.owner.name},{gate.readers.cell},,,,\n")
  }

  for at, (is_in_first, gate) in drawn {
    rows.add("{if is_in_first { 0 } else { 1 }}/{at}.x,{gate.owner.name},{gate.readers.cell},,,,\n")
  }

  departure = departure_of(rows)
  files = listed_files(departure)
  limit = each(1, 2, 9)
  division = divide(departure, "coral", files, limit)
  expect division.team.map(tie => tie.person) == slow_team(departure, files, limit)

  candidates = ties.insiders(departure, "coral", files) + [Text("mia")]
  for Verdict { leaf, fate } in division.verdicts {
    expect (fate is :stay(:no_reader))
      == not candidates.any(person => departure.records.may_read(person, leaf))
  }
}
