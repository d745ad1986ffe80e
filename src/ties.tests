import ./fixtures { departure_of, listed_files }

fn ranked(project: Text?, rows: Str) -> List<Tie> {
  departure = departure_of(rows)
  leaves = listed_files(departure)
  rank(departure, project, leaves, insiders(departure, project, leaves))
}

fn scores(project: Text?, rows: Str) -> Text {
  ranked(project, rows).map(tie => "{tie.person} {tie.points}").join(", ")
}

test "with no activity, the roster and the reporting lines decide" {
  expect scores("kelp", "a.txt,ann,,,,,") == "dee 40, cy 20"
  expect scores("coral", "a.txt,ann,,,,,") == "bob 25, cy 20"
}

test "a member who does the work outranks a lead who doesn't" {
  expect scores("kelp", "a.txt,ann,,,,cy,2027-01-01") == "cy 80, dee 40"
}

test "an edit counts for less after 90 days, and for nothing after 365 or in the future" {
  rows = """
    a.txt,ann,,,,cy,2026-10-09
    b.txt,ann,,,,dee,2026-10-08
    c.txt,ann,,,,eve,2026-01-07
    d.txt,ann,,,,bob,2026-01-06
    e.txt,ann,,,,mia,2027-01-08
    """
  expect scores(none, rows) == "cy 30, dee 15, eve 15"
}

test "the work of people who have left doesn't count" {
  expect scores(none, "a.txt,gus,,,,ann,2027-01-01\nb.txt,ann,,,,stranger,2027-01-01") == ""
}

test "the reporting lines are read in both directions" {
  departure = Departure { ..departure_of(""), leaver: "mia" }
  expect ["head", "bob", "cy"].map(person => line_to(departure, person))
    == [some(:manager), some(:report), some(:teammate)]
  expect line_to(departure_of(""), "cy") is none
}
