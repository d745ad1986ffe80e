import system { FakeDisk, FakeStdout }
import ./fixtures { departure_of }

with Fs, Disk, FileInfo, FileControl = FakeDisk.new(), Stdout = FakeStdout.new()

test "a file that's saved while earlier folders move stops its own folder" {
  for path in ["tree/ann/a/1.x", "tree/ann/b/1.x"] { Fs.files[path] = [] }
  io.make_folders("out")
  departure = departure_of("ann,ann,*,,,,\nann/a/1.x,ann,*,,,,\nann/b/1.x,ann,*,,,,")
  opened = Areas.open(departure, "tree", "out", none)
  mover = Mover { departure, top: io.Folder.open_to_edit("tree"), areas: opened }
  steps = ["a", "b"].map(name => mover.inspect(Move {
    place: ["ann", name],
    destination: :successor("bob"),
  }))

  Fs.files["tree/ann/b/late.x"] = []
  expect mover.move_batch(["ann"], :successor("bob"), steps) fails Refused {
    reason: "can't move ann/b/late.x: the listing has no row for it",
  }

  expect io.list_names("tree/ann") == ["FORWARDED-ann.txt", "b"]
  expect io.read_text("tree/ann/FORWARDED-ann.txt").lines()[1..]
    == ["a is now kept by bob, at /here/out/bob/from-ann/ann/a"]
}

// Returns the step for ann/1.x, which a crash has left with its new name too.
fn step_with_both_names() -> (Mover, Step) {
  Fs.files["tree/ann/1.x"] = copy "data".bytes
  io.make_folders("out/bob/from-ann/ann")
  file_details.make_hard_link("tree/ann/1.x", "out/bob/from-ann/ann/1.x")
  departure = departure_of("ann,ann,*,,,,\nann/1.x,ann,*,,,,")
  opened = Areas.open(departure, "tree", "out", none)
  mover = Mover { departure, top: io.Folder.open_to_edit("tree"), areas: opened }
  step = mover.inspect(Move { place: ["ann", "1.x"], destination: :successor("bob") })
  expect step.progress is :has_both_names
  (mover, step)
}

test "an old name that has since been saved over isn't removed" {
  (mover, step) = step_with_both_names()
  io.save("tree/ann/1.x", "newer")
  expect mover.take_step(step) fails Refused {
    reason: "can't move ann/1.x: it changed while it was being moved",
  }

  expect io.read_text("tree/ann/1.x") == "newer"
  expect io.read_text("out/bob/from-ann/ann/1.x") == "data"
}

test "a new name that's taken after the inspection isn't overwritten" {
  (mover, step) = step_with_both_names()
  io.save("out/bob/from-ann/ann/1.x", "bob's own")
  expect mover.move_one(step.move) fails io.Error { reason: :exists, .. }
  expect io.read_text("tree/ann/1.x") == "data"
  expect io.read_text("out/bob/from-ann/ann/1.x") == "bob's own"
}
