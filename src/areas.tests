import system { FakeDisk }
import ./fixtures { departure_of }

with Fs, Disk, FileInfo, FileControl = FakeDisk.new()

fn open_areas(packets: Path, sealed: Path) -> Areas {
  io.make_folders("tree/ann")
  io.make_folders(packets)
  io.make_private_folders(sealed)
  Areas.open(departure_of("ann,ann,,,,,"), "tree", packets, sealed)
}

test "the areas have to be apart from each other and from the leaver's folders" {
  expect open_areas("out", "out/vault") fails BadInput {
    message: "--to and --seal have to be apart",
  }

  expect open_areas("safe/out", "safe") fails BadInput {
    message: "--to and --seal have to be apart",
  }

  expect open_areas("tree", "vault") fails BadInput {
    message: "the tree can't be in the --to folder",
  }

  expect open_areas("out", "tree/ann/vault") fails BadInput {
    message: "the --seal folder can't be in a folder of ann's",
  }
}

test "an area may be elsewhere in the tree" {
  areas = open_areas("tree/out", "tree/vault")
  expect areas.keeps("ann", ["out", "bob"], true) and areas.keeps("ann", ["vault", "x"], true)
  expect not areas.keeps("ann", ["outer"], true)
}

test "only a folder of the leaver's name can leave the area for packets" {
  areas = open_areas("tree/out", "tree/vault")
  expect not areas.keeps("ann", ["out", "ann"], true)
  expect not areas.keeps("ann", ["out", "ann", "x"], each(false, true))
  expect areas.keeps("ann", ["out", "ann"], false)
  expect areas.keeps("ann", ["out"], true) and areas.keeps("ann", ["vault", "ann"], true)
}

test "a sealed area that others can open is refused" {
  io.make_folders("vault")
  file_details.chmod("vault", each(0o750, 0o701, 0o740, 0o720, 0o710, 0o704, 0o702))
  expect open_areas("out", "vault") fails BadInput {
    message: "others can open the --seal folder (chmod 700 mends that)",
  }
}

test "an area for packets that others can write to is refused" {
  io.make_folders("out")
  file_details.chmod("out", each(0o775, 0o757))
  expect open_areas("out", "vault") fails BadInput {
    message: "others can write to the --to folder (chmod go-w mends that)",
  }
}

test "a packet is private to the owner of the successor's folder" {
  io.make_folders("out/bob/from-ann")
  file_details.chown("out/bob", 1002, none)
  areas = open_areas("out", "vault")
  areas.of(:successor("bob")).prepare("ann", :successor("bob"), ["ann"])

  top = io.Folder.open_to_read("out/bob")
  made = file_details.metadata_of(top.subfolder(each("from-ann", "from-ann/ann")))
  expect (made.user, made.mode) == (1002, 0o700)
}
