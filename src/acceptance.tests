import ./fixtures { departure_of, listed_files, place_of }

fn accepted(successors: [Person], seals: Bool, exceptions: [Str] = []) -> List<Text> {
  departure = departure_of("""
    a,ann,*,coral,,,
    a/b/1.x,ann,bob,,,,
    a/bb/1.x,ann,bob,,,,
    a/c/1.x,ann,cy,,,,
    a/held/1.x,ann,,,,,
    a/private/1.x,ann,,,,,
    """)
  plan = planner.make_plan(departure, listed_files(departure), 3)
  acceptance = Acceptance { successors, seals, exceptions: exceptions.map(path => place_of(path)) }
  accepted_moves(plan, acceptance).map(move => places.path(move.place))
}

test "only what's accepted moves" {
  expect accepted(["bob"], false) == ["a/b", "a/bb"]
  expect accepted([], true) == ["a/private"]
  expect accepted(["bob", "cy"], true) == ["a/b", "a/bb", "a/c", "a/private"]
}

test "an exception keeps back all that's at or below it" {
  expect accepted(["bob"], true, ["a/b"]) == ["a/bb", "a/private"]
  expect accepted(["bob"], true, ["a"]) == []
}

test "an exception that can't take effect is refused" {
  expect accepted(["bob"], false, ["a/x"]) fails BadInput {
    message: "--except a/x isn't in the plan",
  }

  expect accepted(["bob"], false, ["a/b/1.x"]) fails BadInput {
    message: "--except a/b/1.x is inside a/b, which moves as a whole",
  }
}
