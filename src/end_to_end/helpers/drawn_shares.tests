// Makes shares from generated values.
import file_details
import io
import system
import ./machine { on_disk }
import ./shares { with_share }

// The drawn shares have each kind of thing at each depth, in and around the leaver's folders.
pub table Top  | row: Str {
  unlisted     | ""
  a_colleagues | ".,mia,*,,,,\n"
  the_leavers  | ".,ann,*,,,,\n"
  personal     | ".,ann,*,,personal,,\n"
}

pub table Spot | prefix: Str {
  top          | ""
  own          | "own/"
  deeper       | "own/a/b/"
  coral        | "coral/"
  diary        | "Private/"
  lab          | "lab/"
  kelp         | "lab/kelp/"
}

pub const spot_rows = """
  spare,ann,*,,,,
  own,ann,*,,,,
  coral,ann,*,coral,,,
  Private,ann,*,,,,
  lab,mia,*,,,,
  lab/kelp,ann,*,kelp,,,

  """

pub table Thing | cells: Str {
  open_file     | "ann,*,,,,"
  bobs_file     | "bob,,,,,"
  closed_file   | "ann,,,,,"
  private_file  | "ann,*,,personal,,"
  link          | "ann,*,,,,"
  empty_folder  | "ann,*,,,,"
}

pub type Things = List<(Spot, Thing)> where it.size <= 8

pub fn with_drawn_share(top: Top, things: Things, scene: fn()) {
  paths = List.filled_by(things.size, at => "{things[at].0.prefix}{at}")
  var rows = "{top.row}{spot_rows}"
  for at, (_, thing) in things { rows.add("{paths[at]},{thing.cells}\n") }

  with_share(rows, [], () => {
    on_disk(() => make_things(paths, things))
    scene()
  })
}

fn make_things(paths: [Text], things: Things) {
  io.make_folders("tree/spare")  // A tree with no folder of the leaver's can't be planned.
  top = io.Folder.open_to_edit("tree")
  for at, (spot, thing) in things {
    if spot is not :top { top.make_folders(spot.prefix.trim_suffix("/")) }
    match thing {
      :empty_folder => top.make_folders(paths[at])
      :link => file_details.make_symlink("nowhere", system.any_path("tree/{paths[at]}"))
      else => top.save(paths[at], paths[at])
    }
  }
}
