import ./fixtures { departure_of, listed_files, place_of }

// Gives each file to the person that it's named after.
fn wrapped(rows: Str) -> List<Text> {
  departure = departure_of(rows)
  verdicts = listed_files(departure).map(leaf => {
    Verdict { leaf, fate: :hand_over(leaf.place[leaf.place.size - 1].cut('.').0) }
  })

  wrap(departure, verdicts).map((place, parcel) => "{places.path(place)} {parcel.files}")
}

test "a folder is split only as far as its files' fates differ" {
  rows = """
    a,ann,,,,,
    a/bob.1,ann,,,,,
    a/b/bob.1,ann,,,,,
    a/b/c/bob.1,ann,,,,,
    a/d/bob.1,ann,,,,,
    a/d/e/cy.1,ann,,,,,
    """
  expect wrapped(rows) == ["a/bob.1 1", "a/b 2", "a/d/bob.1 1", "a/d/e 1"]
}

test "a parcel is never someone else's folder, or the tree itself" {
  expect wrapped("lab,mia,,,,,\nlab/a,ann,,,,,\nlab/a/bob.1,ann,,,,,") == ["lab/a 1"]
  expect wrapped(".,ann,,,,,\na/bob.1,ann,,,,,\nbob.1,ann,,,,,") == ["bob.1 1", "a 1"]
}

fn passes(boundaries: [(Str, Fate)]) -> Bool {
  departure = departure_of("a,ann,*,,,,\na/b/work.x,ann,bob,,,,\na/private.x,ann,*,,,,")
  parcels = Map.of(boundaries, ((path, fate)) => {
    (place_of(path), Parcel { is_folder: false, files: 1, fate })
  })

  is_sound(departure, parcels, listed_files(departure))
}

test "the check passes sound boundaries" {
  expect passes([("a/b", each(:hand_over("bob"), :stay(:no_reader))), ("a/private.x", :seal)])
}

test "the check finds a file that's left out, covered twice or sent astray" {
  expect not passes([("a/private.x", :seal)])
  expect not passes([
    ("a/b", :hand_over("bob")),
    ("a/b/work.x", :hand_over("bob")),
    ("a/private.x", :seal),
  ])
  expect not passes([
    ("a/b", each(:hand_over("cy"), :hand_over("ann"), :seal)),
    ("a/private.x", :seal),
  ])
  expect not passes([("a", each(:hand_over("bob"), :seal, :stay(:no_reader)))])
}

test "the second check finds a file whose parcel has another fate" {
  verdicts = [Verdict { leaf: Leaf { place: ["a", "1.x"] }, fate: :hand_over("bob") }]
  (path, fate, is_right) = each(
    ("a", Fate.hand_over("bob"), true),
    ("a/1.x", Fate.hand_over("bob"), true),
    ("a", Fate.hand_over("cy"), false),
    ("a", Fate.stay(:no_reader), false),
    ("b", Fate.hand_over("bob"), false),
  )

  parcels = Map.of_pairs([(place_of(path), Parcel { is_folder: true, files: 1, fate })])
  expect is_faithful(departure_of(""), parcels, verdicts) == is_right
}

test "the second check lets only clutter go along, and only in a folder that's handed over" {
  (name, path, fate, is_right) = each(
    ("Thumbs.db", "a", Fate.hand_over("bob"), true),
    ("Thumbs.db", "a/Thumbs.db", Fate.hand_over("bob"), false),
    ("Thumbs.db", "a", each(Fate.seal, Fate.stay(:no_reader)), false),
    ("new.x", "a", Fate.hand_over("bob"), false),
  )

  verdicts = [Verdict { leaf: Leaf { place: ["a", name] }, fate: :stay(:unlisted) }]
  parcels = Map.of_pairs([(place_of(path), Parcel { is_folder: true, files: 1, fate })])
  expect is_faithful(departure_of(""), parcels, verdicts) == is_right
}
