// Leaves a note in each folder that something has moved out of.
import file_details
import io
import unix { Process }
import ./display
import ./people { Person }
import ./places
import ./safety { Leaf }

pub fn note_name(leaver: Str) -> Text { "FORWARDED-{leaver}.txt" }

pub fn note_path(leaver: Str, folder: [Text]) -> Text { places.path(folder + [note_name(leaver)]) }

// Goes by the name alone. That's what matters to whatever might be in a note's place, since a link
// or a folder takes the name just as a file does.
pub fn has_note_name(leaver: Str, place: [Text]) -> Bool { place.last() == note_name(leaver) }

// Says whether an earlier run may have left this leaf. A note is always a plain file, so unlike
// `has_note_name`, this leaves out links and folders.
pub fn may_be_note(leaver: Str, leaf: Leaf) -> Bool {
  not (leaf.is_folder or leaf.is_special) and has_note_name(leaver, leaf.place)
}

fn heading(leaver: Str) -> Text {
  "{leaver} has left, and some of what was in this folder has moved."
}

const kept_by = " is now kept by "

pub fn handed_over_line(name: Str, successor: Person, new_path: Str) -> Text {
  "{name}{kept_by}{successor}, at {new_path}"
}

// This says neither what it was nor where it went.
pub const sealed_line = "Personal material was moved to the sealed holding area. Ask central IT."

// Tells a note from a file that has its name, or that someone has added to.
pub fn is_only_a_note(leaver: Str, contents: [u8]) -> Bool {
  text = contents.utf8() else return false
  lines = text.strip_prefix("{heading(leaver)}\n") else return false
  lines.lines().all(line => line == sealed_line or line.contains(kept_by))
}

// Says whether something that a note can't be added to has its name. A file that `is_leaving` makes
// way for the note.
pub fn is_blocked(top: io.Folder, leaver: Str, folder: [Text], is_leaving: Bool) -> Bool {
  path = note_path(leaver, folder)
  note = file_details.metadata_in(top, path) else return false
  if note.kind is not :file { return true }
  if is_leaving { return false }

  // A save refuses a file that may have been planted in a sticky folder that's open to all.
  parent = top.with_parent(path, (opened, _) => file_details.metadata_of(opened))
  (parent.mode & 0o1002) == 0o1002
    and (note.links > 1 or (note.user != parent.user and note.user != Process.user()))
}

pub spec fn note_was_left(folder: [Text]) -> Bool { leave_note(_, _, folder, _) returned _ }

// Adds the lines that the note lacks, so it's safe to repeat, and keeps all that the note had.
pub fn leave_note(top: io.Folder, leaver: Str, folder: [Text], lines: [Text]) {
  claim if succeeds { io.Folder.save returned _ }
  claim before io.Folder.save(tree, path, _, _, _) {
    identical(tree, top) and path == (folder + ["FORWARDED-{leaver}.txt"]).join("/")
  }

  path = note_path(leaver, folder)
  var note = top.read(path) catch io.Error { reason: :missing, .. } { List<u8>() }
  if note.last() is some(byte) and byte != '\n' { note.push('\n') }

  var known = Set<Text>()
  known.extend(note.utf8_lossy().lines().map(line => "{line}\n"))
  for line in [heading(leaver)] + lines {
    printable = display.printable([line])
    if not known.has(printable) { note.extend(printable) }
  }

  folder_mode = top.with_parent(path, (parent, _) => file_details.metadata_of(parent).mode)
  top.save(path, note, mode: note_mode(folder_mode))
}

// A note has names in it, so it's private in a folder that some may pass through but not list.
fn note_mode(folder_mode: Int) -> Int {
  hides_names = (folder_mode & 0o050) == 0o010 or (folder_mode & 0o005) == 0o001
  if hides_names { 0o600 } else { 0o644 }
}

test "a note is private where the folder's names are" {
  expect note_mode(each(0o755, 0o770, 0o700)) == 0o644
  expect note_mode(each(0o711, 0o751, 0o710)) == 0o600
}

test "a file that has more in it than a note isn't taken for one" {
  note = "{heading("ann")}\n{sealed_line}\n{handed_over_line("a", "bob", "/b")}\n"
  expect is_only_a_note("ann", note)
  expect not is_only_a_note("ann", each("", "Dear diary\n{note}", "{note}Dear diary\n"))
  expect not is_only_a_note("ann", concat([note, [u8(0xff)]]))
}
