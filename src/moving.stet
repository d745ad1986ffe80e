// Carries out the accepted moves. A plan may be days old, or edited, so nothing in it is trusted:
// each move is judged again by today's records and by what's in the tree now.
import file_details
import io
import ./acceptance { Move }
import ./areas { Areas }
import ./departures { Departure }
import ./display
import ./forwarding { has_note_name }
import ./places { Place }
import ./safety { Destination, Leaf, Refusal }
import ./tree

pub data Refused { reason: Text }

// The failure of a run that has moved nothing.
pub data NotStarted { refusals: List<Refused> }

// The failure of a run that may have made some of its moves.
pub data Interrupted { cause: Text }

pub type Mover { pub departure: Departure, pub top: io.Folder, pub areas: Areas }

// How far earlier runs got with a move. A power cut, or a kill on NFS, can leave a file with both
// its old name and its new one.
type Progress = not_begun | has_both_names | done

data Step { move: Move, progress: Progress }

// These are the move's old name in the tree, and its new name in the area for its destination.
spec fn is_about(
  mover: Mover,
  move: Move,
  source: io.Folder,
  from: Str,
  area: io.Folder,
  to: Str,
) -> Bool {
  identical(source, mover.top)
    and from == move.place.join("/")
    and areas.is_area_for(mover.areas, move.destination, area)
    and areas.is_target_for(mover.departure.leaver, move.destination, move.place, to)
}

// The leaf may go where the move goes, and a successor only gets clutter inside a folder.
spec fn may_go_with(departure: Departure, move: Move, leaf: Leaf) -> Bool {
  safety.may_go(departure.records, departure.leaver, leaf, move.destination)
    and if move.destination is :successor(_) and leaf.place == move.place {
      not safety.is_desktop_clutter(departure.records.listing, leaf)
    }
}

// The latest look was at this place in this tree, and all that it found may go where the move goes.
spec fn was_just_checked(mover: Mover, move: Move) -> Bool {
  last tree.leaves_at(searched, place) returned some(found)
    and identical(searched, mover.top)
    and place == move.place
    and every leaf in found { may_go_with(mover.departure, move, leaf) }
}

// This is the move's old name, and the latest look found the same file under its new one.
spec fn is_spare_name(mover: Mover, move: Move, source: io.Folder, path: Str) -> Bool {
  identical(source, mover.top)
    and path == move.place.join("/")
    and last Mover.has_both_names(asked, about) returned true
    and identical(asked.top, mover.top)
    and about == move
}

spec fn new_folder_was_synced(mover: Mover, destination: Destination, parent: [Text]) -> Bool {
  any io.Folder.sync(area, path) returned _ {
    areas.is_area_for(mover.areas, destination, area)
      and areas.is_target_for(mover.departure.leaver, destination, parent, path)
  }
}

// What has been sealed, or is in someone else's hands, stays there.
spec fn takes_nothing_settled(mover: Mover, step: Step) -> Bool {
  step.progress is :done
    or not areas.is_settled(mover.areas, mover.departure.leaver, step.move.place)
}

spec fn folder_left_by(move: Move) -> List<Text> { move.place[..max(move.place.size - 1, 0)] }

spec fn was_taken(step: Step) -> Bool {
  step.progress is :done
    or Mover.move_one(_, step.move) returned _
    or Mover.drop_old_name(_, step.move) returned _
}

// This run made the move, or found that an earlier one had.
spec fn was_made(move: Move) -> Bool {
  Mover.move_one(_, move) returned _
    or Mover.drop_old_name(_, move) returned _
    or any Mover.inspect(_, _) returned step { step.move == move and step.progress is :done }
}

// Each move is one rename, so after a crash every file is at its old place, its new one or
// both, and running this again finishes the work.
pub fn Mover.carry_out(self, moves: [Move]) {
  claim before io.Folder.rename_new(source, from, to, _, into) {
    into is some(area) and any move in moves {
      is_about(self, move, source, from, area, to)
        and was_just_checked(self, move)
        and not areas.is_settled(@areas, @departure.leaver, move.place)
    }
  }

  claim before io.Folder.remove(source, path, _) {
    any move in moves {
      is_spare_name(self, move, source, path)
        and not areas.is_settled(@areas, @departure.leaver, move.place)
    }
  }

  claim if succeeds {
    every move in moves {
      was_made(move) and forwarding.note_was_left(folder_left_by(move))
    }
  }

  claim if fails NotStarted(_) {
    io.Folder.rename_new never called and io.Folder.remove never called
  }

  _lock = @top.lock(wait: 10s)

  leaving_notes = Set.of(
    moves.filter(move => has_note_name(@departure.leaver, move.place)).map(move => move.place)
  )
  var steps = List<Step>(), refusals = List<Refused>()
  for at, move in moves {
    invariant every step in steps { Mover.inspect returned step }
    invariant if refusals.is_empty() {
      every earlier in moves[..at] {
        any step in steps { step.move == earlier }
      }
    }

    {
      @check_way(move, leaving_notes)
      steps.push(@inspect(move))
    } catch Refused(refusal) {
      refusals.push(refusal)
    }
  }

  if not refusals.is_empty() {
    @note_earlier_moves(steps) catch e { fail Interrupted { cause: "{e.unquoted()}" } }
    fail NotStarted { refusals }
  }

  // A personal file that has a note's name goes first, or it would take the others' lines with it.
  steps.sort_by(step => not has_note_name(@departure.leaver, step.move.place))

  prove every step in steps { moves.has(step.move) and takes_nothing_settled(self, step) }
  batches = batches_of(steps)
  prove every move in moves {
    any step in steps { step.move == move }
  }

  for (parent, destination), batch in batches {
    invariant every key, group in batches {
      _rest.has(key)
        or (forwarding.note_was_left(key.0) and every step in group { was_taken(step) })
    }

    prove every step in batch { steps.has(step) }
    @move_batch(parent, destination, batch) catch e {
      fail Interrupted {
        cause: match e {
          Refused(refusal) => refusal.reason
          io.Error(failure) => "{failure.unquoted()}"
        },
      }
    }
  }

  prove every step in steps {
    was_taken(step) and forwarding.note_was_left(folder_left_by(step.move))
  }
}

// A run that was cut off may not have left its notes, and a new plan wouldn't know of its moves.
fn Mover.note_earlier_moves(self, steps: [Step]) {
  for (parent, destination), batch in batches_of(steps.filter(step => step.progress is :done)) {
    @finish_batch(parent, destination, batch)
  }
}

// Groups the steps by the folder that they leave, and by where they go.
fn batches_of(steps: [Step]) -> Map<(Place, Destination), List<Step>> {
  claim every _, batch in result {
    every step in batch { steps.has(step) }
  }

  claim every step in steps {
    any key, batch in result { batch.has(step) and key.0 == folder_left_by(step.move) }
  }

  var batches = Map<(Place, Destination), List<Step>>()
  for at, step in steps {
    invariant every _, batch in batches {
      every earlier in batch { steps.has(earlier) }
    }

    invariant every earlier in steps[..at] {
      any key, batch in batches { batch.has(earlier) and key.0 == folder_left_by(earlier.move) }
    }

    batches.get_or_insert((copy places.parent(step.move.place), step.move.destination), [])
      .push(step)
  }

  batches
}

fn Mover.target_of(self, move: Move) -> Text {
  areas.target_of(@departure.leaver, move.destination, move.place)
}

// Refuses a move whose folders or note would stop the run partway, and every later run too.
fn Mover.check_way(self, move: Move, leaving_notes: Set<Place>) {
  leaver = @departure.leaver
  parent = places.parent(move.place)
  old_folder = tree.nearest(@top, parent)
  if old_folder.depth < parent.size or old_folder.stat.kind is not :folder {
    fail refused(move.place, "the folder that it was in is no longer in the tree")
  }

  is_leaving = leaving_notes.has(parent + [forwarding.note_name(leaver)])
  if forwarding.is_blocked(@top, leaver, parent, is_leaving) {
    note_path = forwarding.note_path(leaver, parent)
    fail refused(move.place, "{note_path} is in the way of its forwarding note")
  }

  area = @areas.of(move.destination).folder
  new_parent = areas.base_of(leaver, move.destination) + parent
  new_folder = tree.nearest(area, new_parent)
  new_name = area.name_of(places.path(new_parent[..new_folder.depth]))
  if new_folder.stat.kind is not :folder {
    fail refused(move.place, "{new_name} is in the way, and isn't a folder")
  }

  // A file is judged by its folder, since on an overlay it may seem to be on another device.
  source = @top.stat(places.path(move.place)) else return
  device = old_folder.stat.device
  if device != area.stat()?.device or (source.kind is :folder and source.device != device) {
    fail refused(move.place, "it isn't on the same file system as {area.name}")
  }

  if device != new_folder.stat.device {
    fail refused(move.place, "it isn't on the same file system as {new_name}")
  }
}

fn Mover.inspect(self, move: Move) -> Step {
  claim if succeeds { result.move == move and takes_nothing_settled(self, result) }

  // A move only counts as done if something has its new name.
  claim if succeeds and result.progress is :done {
    any io.Folder.stat(area, to) returned some(_) {
      is_about(self, move, @top, move.place.join("/"), area, to)
    }
  }

  area = @areas.of(move.destination)
  target = @target_of(move)
  is_taken = area.folder.stat(target) is not none
  leaves = tree.leaves_at(@top, move.place) else {
    if is_taken { return Step { move, progress: :done } }
    fail refused(move.place, "it's no longer in the tree")
  }

  has_both_names = is_taken and @has_both_names(move)
  if is_taken and not has_both_names {
    // Sealing a file that has the note's name leaves a note in its place.
    if has_note_name(@departure.leaver, move.place)
        and forwarding.is_only_a_note(@departure.leaver, @top.read(places.path(move.place))) {
      return Step { move, progress: :done }
    }

    fail refused(move.place, "{area.folder.name_of(target)} already exists")
  }

  is_folder = leaves.any(leaf => leaf.is_folder or leaf.place != move.place)
  if @areas.keeps(@departure.leaver, move.place, is_folder) {
    fail refused(move.place, "it has been moved once already")
  }

  if @departure.records.listing.owned_depth(@departure.leaver, move.place) is none {
    fail refused(move.place, "it isn't {@departure.leaver}'s")
  }

  enforce_rules(@departure, move, leaves)
  Step { move, progress: if has_both_names { :has_both_names } else { :not_begun } }
}

// Counting the links tells two names from one name that's seen through two mounts.
fn Mover.has_both_names(self, move: Move) -> Bool {
  claim if succeeds and result {
    any file_details.metadata_in(source, from) returned some(first) {
      any file_details.metadata_in(area, to) returned some(second) {
        is_about(self, move, source, from, area, to)
          and first.kind is not :folder
          and first.links > 1
          and (first.device, first.inode) == (second.device, second.inode)
      }
    }
  }

  file_details.metadata_in(@top, places.path(move.place)) is some(source)
    and source.kind is not :folder
    and source.links > 1
    and file_details.metadata_in(@areas.of(move.destination).folder, @target_of(move))
      is some(target)
    and source.is_same_file(target)
}

fn enforce_rules(departure: Departure, move: Move, leaves: [Leaf]) {
  claim succeeds == every leaf in leaves { may_go_with(departure, move, leaf) }

  for leaf in leaves {
    if departure.records.refusal(departure.leaver, leaf, move.destination) is some(refusal) {
      fail refused(leaf.place, refusal.message)
    }

    is_lone_clutter = departure.records.is_clutter(leaf) and leaf.place == move.place
    if is_lone_clutter and move.destination is :successor(_) {
      fail refused(leaf.place, Refusal.unlisted.message)
    }
  }
}

fn refused(place: [Text], reason: Str) -> Refused {
  Refused { reason: "can't move {places.path(place)}: {reason}" }
}

// These all leave one folder for another, so one sync of each and one note cover them.
fn Mover.move_batch(self, parent: [Text], destination: Destination, batch: [Step]) {
  claim before io.Folder.rename_new(source, from, to, _, into) {
    into is some(area) and any step in batch {
      step.progress is :not_begun
        and is_about(self, step.move, source, from, area, to)
        and was_just_checked(self, step.move)
    }
  }

  claim before io.Folder.remove(source, path, _) {
    any step in batch {
      step.progress is :has_both_names and is_spare_name(self, step.move, source, path)
    }
  }

  claim if succeeds {
    every step in batch { was_taken(step) }
  }

  claim if succeeds { forwarding.note_was_left(parent) }

  if batch.any(step => step.progress is not :done) {
    @areas.of(destination).prepare(@departure.leaver, destination, parent)
  }

  for at, step in batch {
    invariant every earlier in batch[..at] { was_taken(earlier) }

    @take_step(step) catch e {
      if at > 0 { @finish_batch(parent, destination, batch[..at]) }
      fail e
    }
  }

  @finish_batch(parent, destination, batch)
}

fn Mover.take_step(self, step: Step) {
  match step.progress {
    :not_begun => @move_one(step.move)
    :has_both_names => @drop_old_name(step.move)
    :done => {}
  }
}

fn Mover.drop_old_name(self, move: Move) {
  claim before io.Folder.remove(source, path, _) { is_spare_name(self, move, source, path) }
  claim before io.Folder.remove(_, _, _) {
    new_folder_was_synced(self, move.destination, folder_left_by(move))
  }

  claim if succeeds { io.Folder.remove returned _ }

  new_parent = areas.target_of(@departure.leaver, move.destination, places.parent(move.place))
  @areas.of(move.destination).folder.sync(new_parent)
  if not @has_both_names(move) {
    fail refused(move.place, "it changed while it was being moved")
  }

  @top.remove(places.path(move.place), durable: false)
}

// The note comes after the syncs, so that it never tells of a move that a power cut could undo.
fn Mover.finish_batch(self, parent: [Text], destination: Destination, moved: [Step]) {
  claim before forwarding.leave_note(top, leaver, folder, _) {
    identical(top, @top)
      and leaver == @departure.leaver
      and folder == parent
      and new_folder_was_synced(self, destination, parent)
      and any io.Folder.sync(source, path) returned _ {
        identical(source, @top) and path == parent.join("/")
      }
  }

  area = @areas.of(destination)
  area.folder.sync(areas.target_of(@departure.leaver, destination, parent))
  @top.sync(places.path(parent))

  note_lines: List<Text> = match destination {
    :successor(person) => moved.map(step => {
      new_path = "{area.full_path}/{@target_of(step.move)}"
      forwarding.handed_over_line(step.move.place[parent.size], person, new_path)
    })
    :sealed => [forwarding.sealed_line]
  }

  forwarding.leave_note(@top, @departure.leaver, parent, note_lines)

  report = moved.map(step => {
    verb = if step.progress is :done { "already moved" } else { "moved" }
    "{verb} {places.path(step.move.place)} to {area.folder.name_of(@target_of(step.move))}"
  })

  io.with_stdout(add => add(display.printable(report)))
}

// Looks once more, because people may still be saving files while the earlier moves are made.
fn Mover.move_one(self, move: Move) {
  claim before io.Folder.rename_new(source, from, to, _, into) {
    into is some(area)
      and is_about(self, move, source, from, area, to)
      and was_just_checked(self, move)
  }

  claim if succeeds { io.Folder.rename_new returned _ }

  leaves =
    tree.leaves_at(@top, move.place) else fail refused(move.place, "it's no longer in the tree")
  enforce_rules(@departure, move, leaves)
  area = @areas.of(move.destination)
  @top.rename_new(places.path(move.place), @target_of(move), durable: false, into: area.folder)
}
