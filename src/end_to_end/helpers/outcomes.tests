// Accepts the whole plan of a share, and checks all that apply then does to the disk.
import server/scenarios { CommandResult, read_file, run_command }
import /src/acceptance { Move }
import /src/plan_file
import ./commands { apply_command, note_heading, sealing_line }
import ./machine { contents_of }
import ./shares { plan_share }

// Plans the share. Returns the command that accepts all of the plan, and the moves in it.
pub fn plan_everything(options: Str = "") -> (Text, List<Move>) {
  expect run_command("{plan_share} {options}").exit_code == 0
  plan = plan_file.decode(read_file("plan.json") else panic("it was saved"))

  var command = "{apply_command} --seal vault"
  if not plan.successors().is_empty() { command.add(" --to to") }
  for person in plan.successors() { command.add(" --accept {person}") }
  moves = plan.parcels.filter_map((place, parcel) => {
    Move { place, destination: try parcel.fate.destination() }
  })

  (command, moves)
}

pub fn old_path_of(move: Move) -> Text { "tree/{move.place.join("/")}" }

pub fn new_path_of(move: Move) -> Text {
  match move.destination {
    :successor(person) => "to/{person}/from-ann/{move.place.join("/")}"
    :sealed => "vault/personal-ann/{move.place.join("/")}"
  }
}

// Returns the note that has to tell of this move, and its line there.
pub fn note_for(move: Move) -> (Text, Text) {
  (folder, some(name)) = old_path_of(move).cut_last('/') else panic("it's in the tree")
  line = match move.destination {
    :successor(person) => "{name} is now kept by {person}, at /here/{new_path_of(move)}\n"
    :sealed => sealing_line
  }

  ("{folder}/FORWARDED-ann.txt", line)
}

pub fn expect_report(run: CommandResult, verb: Str, moves: [Move]) {
  var lines = moves.map(move => "{verb} {move.place.join("/")} to {new_path_of(move)}")
  if moves.is_empty() { lines.push("nothing to move") }
  expect (run.exit_code, run.stderr) == (0, "")
  expect run.stdout.lines().sorted().join("\n") == lines.sorted().join("\n")
}

// The moves were made, each is told of once in the folder that it left, and no other file changed.
pub fn expect_carried_out(moves: [Move], before: Map<Text, Text?>, after: Map<Text, Text?>) {
  var expected = Map<Text, Text?>()
  for path, contents in before {
    match moves.first_where(move => "{path}/".starts_with("{old_path_of(move)}/")) {
      some(move) => expected["{new_path_of(move)}{path[old_path_of(move).size..]}"] = contents
      none => expected[path] = contents
    }
  }

  var notes = Map<Text, Set<Text>>()
  for move in moves {
    (note, line) = note_for(move)
    notes.get_or_insert(note, Set.of([Text(note_heading)])).add(line)
  }

  for note, lines in notes {
    some(some(whole)) = after.get(note) else panic("{note} is missing")

    // A file that had the note's name, and that stayed, keeps its line above the note.
    kept = if expected.swap_remove(note) is some(some(line)) { "{line}\n" } else { "" }
    text = whole.strip_prefix(kept) else panic("{note} lost what it had")
    expect text.starts_with(note_heading)
    expect text.lines().map(line => "{line}\n").sorted() == lines.keys().sorted()
  }

  for path, contents in expected { expect after.get(path) == some(contents) }
  for path, contents in after {
    is_new_folder = contents is none and not path.starts_with("tree/")
    expect expected.has(path) or notes.has(path) or is_new_folder
  }
}

pub fn expect_complete_handover() {
  (command, moves) = plan_everything()
  before = contents_of(".")
  expect_report(run_command(command), "moved", moves)
  after = contents_of(".")
  expect_carried_out(moves, before, after)

  expect_report(run_command(command), "already moved", moves)
  expect contents_of(".") == after
}
