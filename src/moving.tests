import system { FakeDisk, FakeStdout }
import ./fixtures { departure_of }

with Fs, Disk, FileInfo, FileControl = FakeDisk.new(), Stdout = FakeStdout.new()

test "a file that's saved while earlier folders move stops its own folder" {
  for path in ["tree/ann/a/1.x", "tree/ann/b/1.x"] { Fs.files[path] = [] }
  io.make_folders("out")
  departure = departure_of("ann,ann,*,,,,\nann/a/1.x,ann,*,,,,\nann/b/1.x,ann,*,,,,")
  opened = Areas.open(departure, "tree", "out", none)
  mover = Mover { departure, top: io.Folder.open_to_edit("tree"), areas: opened }
  steps = ["a", "b"].map(name => mover.inspect(Move {
    place: ["ann", name],
    destination: :successor("bob"),
  }))

  Fs.files["tree/ann/b/late.x"] = []
  expect mover.move_batch(["ann"], :successor("bob"), steps) fails Refused {
    reason: "can't move ann/b/late.x: the listing has no row for it",
  }

  expect io.list_names("tree/ann") == ["FORWARDED-ann.txt", "b"]
  expect io.read_text("tree/ann/FORWARDED-ann.txt").lines()[1..]
    == ["a is now kept by bob, at /here/out/bob/from-ann/ann/a"]
}
