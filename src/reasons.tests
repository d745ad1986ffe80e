import ./fixtures { departure_of, listed_files }

test "each thing that counted is given as a reason" {
  rows = "a.txt,bob,,,,bob,2027-01-01\nb.txt,bob,,,,bob,2026-05-01"
  departure = departure_of(rows)
  division = keepers.divide(departure, "coral", listed_files(departure), 3)
  expect for_division(departure, "project coral", division)[0].reasons == [
    "is on the project's roster",
    "edited 1 file here in the last 90 days",
    "edited 1 file here 3 to 12 months ago",
    "owns 2 files here",
    "has the same manager as the leaver",
    "may already read all of it, so it stays together",
  ]
}
