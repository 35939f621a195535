// Replaces a group's projects with links to their copies, in steps that survive a crash. Up to the
// commit a move is undone, and after it a move is finished. Each step can be repeated.
import file_details
import io
import sockets
import system
import ./copying { Side }
import ./links
import ./manifest { Manifest }
import ./record { Record, Stage }
import ./trees
import ./verifying
import ./volumes { Volume }
import ./writers

pub type Switch {
  pub readonly record: Record,
  source: Volume,
  receiver: Volume,
  from: io.Folder,
  to: io.Folder,
}

// How a move ended. The originals are kept, at these paths, if they may have something that their
// copies lack.
pub type Ending = undone | finished | finished_keeping(List<Text>)

pub data Recovery { projects: List<Text>, ending: Ending }

pub data UnknownSource { path: Text }

pub UnknownSource is Shown {
  fn text(self) -> LogLine { "a move from {@path} is unfinished, so give that volume too" }
}

pub fn begin(source: Volume, receiver: Volume, projects: [Text]) -> Switch {
  claim if succeeds {
    identical((result.source, result.receiver), (source, receiver))
      and source.was_opened_as(result.from)
      and receiver.was_opened_as(result.to)
      and result.record.from == source.real_path
      and result.record.names() == projects
  }

  (from, to) = (io.Folder.open_to_edit(source.path), io.Folder.open_to_edit(receiver.path))
  Switch { record: record.create(source, projects, to), source, receiver, from, to }
}

pub fn Switch.copies(self) -> Side { Side.open(@receiver, @record.copy_names()) }

// Where the projects really are once they've moved.
pub fn Switch.new_paths(self) -> List<Text> {
  @record.new_names().map(name => @receiver.path_of(name))
}

// Makes the copies the real projects. The old paths lead nowhere for a moment, so Ctrl-C is held
// off.
pub fn Switch.commit(self) {
  claim before record.advance(_, was, now) { was is :copying and now is :committed }

  for name in @record.new_names() {
    if @to.exists(name) { fail @to.error(name, :exists) }
  }

  sockets.ignore_signals([:int, :term, :hup], () => {
    for i, aside in @record.aside_names() {
      @from.rename_new(@record.projects[i].name, aside, durable: false)
    }

    @from.sync()
    record.advance(@to, :copying, :committed)
    @publish()
  })
}

fn Switch.publish(self) {
  for i, hidden in @record.copy_names() {
    new_name = @record.projects[i].new_name
    if @to.exists(hidden) { @to.rename_new(hidden, new_name, durable: false) }
    if not @to.exists(new_name) { fail @to.error(new_name, :missing) }
  }

  @to.sync()

  // A volume that's out of file slots only has room for the links once the originals are gone.
  @link_old_paths() catch io.Error { reason: :full, .. } {}
}

fn Switch.link_old_paths(self) {
  for project in @record.projects {
    target = @receiver.path_of(project.new_name)
    is_link = @from.stat(project.name)?.kind == :link
    if is_link and links.target_of(@from, project.name) == target { continue }
    copying.make_link(@from, project.name, target)
  }

  @from.sync()
}

// Ends a committed move. `listed` is what was copied and verified.
pub fn Switch.finish(self, listed: Manifest) -> Ending {
  // Something that had a project open may have written to it since the last look.
  claim before Switch.discard_originals(switch) {
    identical(switch, self) and were_found_unused(self, listed)
  }

  // Writers come first, since one that closes its file meanwhile still shows in the listing.
  originals = Side.open(@source, @record.aside_names())
  if writers.first_being_written(listed, originals) is not none { return @keep_originals() }
  later = manifest.list(@from, originals.folders)
  if later.first_obstacle(file_details.metadata_of(@from).device) is none
      and listed.is_unchanged_in(later, was_renamed: true) {
    @discard_originals()
  } else {
    @keep_originals()
  }
}

// What the interrupted run knew is lost, so the copies are verified again.
fn Switch.finish_after_crash(self) -> Ending {
  claim before Switch.finish(switch, listed) {
    identical(switch, self) and verifying.verify(listed, _, _) returned _
  }

  claim before verifying.verify(listed, originals, copies) {
    originals.is_on(@source)
      and originals.folders == @record.aside_names()
      and copies.is_on(@receiver)
      and copies.folders == @record.new_names()
      and last manifest.list(top, originals.folders) returned found
      and identical(top, @from)
      and found == listed
      and writers.wait_to_settle(listed, _) returned _
  }

  @publish()
  originals = Side.open(@source, @record.aside_names())
  listed = manifest.list(@from, originals.folders) catch io.Error { reason: :missing, .. } {
    return @keep_originals()
  }

  writers.wait_to_settle(listed, originals)
  verifying.verify(
    listed,
    originals,
    Side.open(@receiver, @record.new_names()),
  ) catch verifying.Mismatch(_) {
    return @keep_originals()
  }

  @finish(listed)
}

// Once the originals were set aside, they had no writer. After that, a listing showed that nothing
// outside them shares one of their files, and that they hadn't changed.
spec fn were_found_unused(switch: Switch, listed: Manifest) -> Bool {
  last writers.first_being_written(listed, originals) returned none
    and originals.is_on(switch.source)
    and originals.folders == switch.record.aside_names()
    and after writers.first_being_written returned _ {
      last manifest.list(top, originals.folders) returned later
        and identical(top, switch.from)
        and last Manifest.first_obstacle(later, _) returned none
        and last Manifest.is_unchanged_in(listed, later, _) returned true
    }
}

fn Switch.keep_originals(self) -> Ending {
  claim before record.remove(_, _) { Switch.link_old_paths returned _ }

  @link_old_paths()
  record.remove(@to, :committed)
  :finished_keeping(@record.aside_names().map(name => @source.path_of(name)))
}

fn Switch.discard_originals(self) -> Ending {
  // A crash from here on leaves a record that says that the originals may be incomplete.
  claim before Switch.clear(switch) {
    identical(switch, self) and record.advance(_, :committed, :clearing) returned _
  }

  record.advance(@to, :committed, :clearing)
  @clear()
}

fn Switch.clear(self) -> Ending {
  // It only removes this move's originals, and keeps the record until the old paths have links.
  claim before remove_folder(top, name) {
    identical(top, @from) and any aside in @record.aside_names() { aside == name }
  }

  claim before record.remove(_, _) { Switch.link_old_paths returned _ }

  for aside in @record.aside_names() { remove_folder(@from, aside) }
  @link_old_paths()
  record.remove(@to, :clearing)
  :finished
}

fn Switch.undo(self) -> Ending {
  // It only removes this move's copies.
  claim before remove_folder(top, name) {
    identical(top, @to) and any hidden in @record.copy_names() { hidden == name }
  }

  for i, aside in @record.aside_names() {
    if @from.exists(aside) {
      @from.rename_new(aside, @record.projects[i].name, durable: false)
    }
  }

  @from.sync()
  for hidden in @record.copy_names() { remove_folder(@to, hidden) }
  @to.sync()
  record.remove(@to, :copying)
  :undone
}

// Finishes or undoes the move to this volume, if one was left unfinished.
pub fn recover(receiver: Volume, all: [Volume]) -> Recovery? {
  // The stage that was saved decides. So originals are only removed here if an earlier run marked
  // them for it, and copies only if the move was never committed.
  claim before Switch.undo(switch) { is_resumed(switch, receiver, :copying) }
  claim before Switch.finish_after_crash(switch) { is_resumed(switch, receiver, :committed) }
  claim before Switch.clear(switch) {
    record.advance(_, :committed, :clearing) returned _ or is_resumed(switch, receiver, :clearing)
  }

  to = io.Folder.open_to_edit(receiver.path)
  record.remove_draft(to)
  to.sync()  // The record's last change, even its removal, may not have been saved yet.
  stage = try record.stage_on(to)
  found = record.read(to, stage)
  source = all.first_where(volume => volume.real_path == found.from)
    else fail UnknownSource { path: found.from }

  from = io.Folder.open_to_edit(source.path)
  switch = Switch { record: found, source, receiver, from, to }
  ending = match stage {
    :copying => switch.undo()
    :committed => switch.finish_after_crash()
    :clearing => switch.clear()
  }

  Recovery { projects: found.names(), ending }
}

spec fn is_resumed(switch: Switch, receiver: Volume, stage: Stage) -> Bool {
  last record.stage_on(top) returned some(saved)
    and saved == stage
    and identical(top, switch.to)
    and last record.read(_, stage) returned found
    and found == switch.record
    and identical(switch.receiver, receiver)
    and receiver.was_opened_as(switch.to)
    and switch.source.real_path == found.from
    and switch.source.was_opened_as(switch.from)
}

// Anyone but root has to make read-only folders writable before emptying them.
fn remove_folder(volume: io.Folder, name: Str) {
  claim before io.Folder.remove_tree(top, path, _) { identical(top, volume) and path == name }

  volume.remove_tree(name, durable: false) catch io.Error { reason: :denied, .. } {
    top = volume.subfolder(name)
    file_details.set_metadata(top, mode: 0o700)
    trees.each_entry(top, (path, found) => if found.kind is :folder {
      file_details.set_metadata(top, system.decode_file_name(path), mode: 0o700)
    })

    volume.remove_tree(name, durable: false)
  }
}
