// Writes and inspects the files of the simulated machine.
import file_details
import io
import system
import server/scenarios { main_host, write_file }
import /src/fixtures

// Runs file calls on the simulated machine. A failure is a fault of the test's own.
pub fn on_disk<R>(act: fn() -> R fails io.Error) -> R {
  main_host().run_function(() => act() catch e { panic("{e}") })
}

// Returns each path below a folder, with what's in it if it's a file.
pub fn contents_of(folder: Path) -> Map<Text, Text?> {
  on_disk(() => {
    top = io.Folder.open_to_read(folder)
    var contents = Map<Text, Text?>()
    for entry in top.walk("", _ => true) {
      contents[entry.name] = if entry.stat.kind is :file { top.read_text(entry.name) } else { none }
    }

    contents
  })
}

pub fn mode_of(path: Path) -> Int? {
  on_disk(() => file_details.metadata(path, follow: false))?.mode
}

pub fn set_umask(mask: Int) {
  main_host().edit_disk(disk => { disk.default_umask = mask })
}

pub fn write_listing(rows: Str) { write_file("listing.csv", "{fixtures.listing_header}{rows}") }

pub fn write_decisions(rows: Str) {
  write_file("decisions.csv", "{fixtures.decisions_header}{rows}")
}

// Saves a plan that's old or edited. The JSON is spelled out here, and doesn't come from
// `plan_file.encode`, so that a change to the format is noticed.
pub fn write_plan(leaver: Str, parcels: [Text]) {
  write_file(
    "plan.json",
    """
      \{"leaver": "{leaver}", "date": "2026-01-05", "choices": [], "parcels": [{parcels.join(", ")}]\}
      """,
  )
}

pub fn saved_file(path: Str, fate: Str) -> Text { saved_parcel(path, false, fate) }
pub fn saved_folder(path: Str, fate: Str) -> Text { saved_parcel(path, true, fate) }

fn saved_parcel(path: Str, is_folder: Bool, fate: Str) -> Text {
  "\{\"path\": \"{path}\", \"is_folder\": {is_folder}, \"files\": 1, \"fate\": {fate}\}"
}

pub fn fate_to(successor: Str) -> Text { "\{\"hand_over\": \"{successor}\"\}" }

pub const fate_sealed = `"seal"`

pub type Obstacle = nothing | file | strangers_file | hard_link | link | folder | mount

// Replaces whatever is at the path, except that a mount keeps a folder's contents. Everyone may
// write to tree/lab, as to a drop folder.
pub fn put_obstacle(path: Str, obstacle: Obstacle) {
  on_disk(() => {
    at = system.any_path(path)
    file_details.chmod("tree/lab", 0o1777)
    io.make_folders(system.any_path(path.cut_last('/').0))
    if obstacle is not :mount or io.stat(at)?.kind != :folder { io.remove_tree(at) }
    match obstacle {
      :nothing => {}
      :file => io.save(at, "")
      :strangers_file => {
        io.save(at, "")
        file_details.chown(at, 1002, none)
      }
      :hard_link => file_details.make_hard_link("tree/ann/new.txt", at)
      :link => file_details.make_symlink(".", at)
      :folder | :mount => io.make_folders(at)
    }
  })

  if obstacle is :mount { main_host().edit_disk(disk => disk.mount(path)) }
}
