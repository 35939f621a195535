// The record of the move that's under way. It's a file at the top of the receiving volume, whose
// name says how far the move has got, so that a later run can finish it or undo it.
import codec
import file_details
import io
import json { Json }
import unix { Process }
import ./load { Load, max_amount }
import ./volumes { Volume }

const prefix = ".rebalance-"
const draft_name = ".rebalance-draft"
const id_bytes = 8
const max_name_bytes = 255

pub type Stage =
  | copying    // The originals are the real projects, and the move can be undone.
  | committed  // The copies are, and the originals have been set aside.
  | clearing   // The originals are known not to be needed, and may be partly removed.

// `new_name` is the project's name on the receiving volume.
pub data Project { name: Text, new_name: Text }

// `from` is the real path of the volume that the projects are leaving.
pub data Record { id: Text, from: Text, projects: List<Project> }

pub Record is Json { is_saved = true }

pub data Untrusted { path: Text }

pub Untrusted is Shown {
  fn text(self) -> LogLine { "{@path} is damaged, or wasn't written by this user" }
}

fn Stage.file_name(self) -> Text { "{prefix}{@name}" }

pub fn Record.names(self) -> List<Text> { @projects.map(project => project.name) }
pub fn Record.new_names(self) -> List<Text> { @projects.map(project => project.new_name) }

// The hidden names of the copies while they're made, and of the originals once they're set aside.
pub fn Record.copy_names(self) -> List<Text> { @hidden_names("new") }
pub fn Record.aside_names(self) -> List<Text> { @hidden_names("old") }

fn Record.hidden_names(self, kind: Str) -> List<Text> {
  List.filled_by(@projects.size, i => "{prefix}{@id}-{kind}-{i}")
}

// What moves have left at the top of a volume, such as originals that were kept.
pub fn leftovers(volume: io.Folder) -> List<Text> {
  volume.list_names().filter(name => name.starts_with(prefix))
}

// The most room that the record of a move can take on the receiving volume.
pub fn room_for(from: Volume, names: [Text]) -> Load {
  projects = names.map(name => Project { name, new_name: "{name}.{max_amount}" })
  longest = Record { id: "00".repeat(id_bytes), from: from.real_path, projects }
  Load { bytes: json.encode(longest).size, files: 1 }
}

fn numbered(name: Str, number: Int) -> Text {
  if number == 1 { return name }
  ending = ".{number}"
  "{name.first_bytes(max_name_bytes - ending.size)}{ending}"
}

// Starts a move. A project whose name is taken on the receiving volume gets a number after it.
pub fn create(from: Volume, names: [Text], receiver: io.Folder) -> Record {
  var projects = List<Project>(), taken = Set.of(receiver.list_names())
  for name in names {
    var number = 1
    while taken.has(numbered(name, number)) { number += 1 }
    taken.add(numbered(name, number))
    projects.push(Project { name, new_name: numbered(name, number) })
  }

  created = Record { id: codec.hex(Random.bytes(id_bytes)), from: from.real_path, projects }
  draft = receiver.create_new(draft_name, replacing: none, mode: 0o600)
  draft.add(json.encode(created))
  draft.sync()
  draft.close()
  receiver.rename(draft_name, Stage.copying.file_name())
  created
}

// A crash in `create` can leave a draft, which would take up a file slot.
pub fn remove_draft(receiver: io.Folder) { receiver.remove(draft_name) }

pub fn stage_on(receiver: io.Folder) -> Stage? {
  for stage in Stage.all {
    if receiver.exists(stage.file_name()) { return stage }
  }

  none
}

// Anyone may be able to write at the top of a volume, so a record has to be this user's own.
pub fn read(receiver: io.Folder, stage: Stage) -> Record {
  file = receiver.open(stage.file_name())
  if file_details.metadata_of(file).user != Process.user() { fail Untrusted { path: file.name } }
  json.decode<Record>(file.read_all()) catch json.Error(_) { fail Untrusted { path: file.name } }
}

pub fn advance(receiver: io.Folder, from: Stage, to: Stage) {
  receiver.rename(from.file_name(), to.file_name())
}

pub fn remove(receiver: io.Folder, stage: Stage) { receiver.remove(stage.file_name()) }
