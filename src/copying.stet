// Copies a group's projects to another volume.
import file_details
import io
import system
import unix { FileControl, Metadata }
import ./attributes
import ./links
import ./manifest { Entry, Manifest }
import ./volumes { Volume }

// A volume, and the names that a group's folders have there.
pub type Side { pub volume: Volume, pub top: io.Folder, pub folders: List<Text> }

pub fn Side.open(volume: Volume, folders: [Text]) -> Side {
  Side { volume, top: io.Folder.open_to_edit(volume.path), folders }
}

pub spec fn Side.is_on(self, volume: Volume) -> Bool {
  identical(@volume, volume) and volume.was_opened_as(@top)
}

// Makes a durable copy of what's listed. It writes no more than that, even if the originals grow.
pub fn copy_group(listed: Manifest, from: Side, to: Side) {
  for entry in listed.entries {
    if entry.same_file_as is some(first) {
      first_path = listed.entries[first].path(to.folders)
      file_details.make_hard_link_in(to.top, first_path, entry.path(to.folders))
      continue
    }

    match entry.found.kind {
      :folder => make_private_folder(entry, to)
      :file => copy_file(entry, from, to)
      :link => copy_link(entry, from, to)
      else => fail from.top.error(entry.path(from.folders), :not_file)
    }
  }

  // The folders get their owners last, from the inside out. So nobody can reach into an unfinished
  // copy, and nothing is added to a folder once it has its time.
  for entry in reverse listed.entries {
    if entry.found.kind is not :folder { continue }
    original = from.top.subfolder(entry.path(from.folders))
    made = to.top.subfolder(entry.path(to.folders))
    set_owner(made, entry.found)
    attributes.set(made.handle, made.name, attributes.of(original.handle, original.name))
    set_mode_and_times(made, entry.found)
  }

  for name in to.folders { to.top.sync_tree(name) }
  to.top.sync()
}

fn make_private_folder(entry: Entry, to: Side) {
  path = entry.path(to.folders)
  if not entry.below.is_empty() {
    // Given the whole path, `make_folders` would try each level again, which is slow in a deep
    // tree.
    return to.top.with_parent(
      path,
      (parent, name) => parent.make_folders(name, mode: 0o700, durable: false),
    )
  }

  // This fails if someone else has made the folder first.
  file_details.make_folder("{to.volume.path}/{path}", 0o700, durable: false)
  attributes.clear_inherited(to.top.subfolder(path))
}

fn copy_file(entry: Entry, from: Side, to: Side) {
  original = from.top.open(entry.path(from.folders))

  // Otherwise a user could swap in a link to someone else's file, and be given a copy of it.
  if not file_details.metadata_of(original).is_same_file(entry.found) {
    fail original.error(:changed)
  }

  made = to.top.create_new(entry.path(to.folders), replacing: none, mode: 0o600)
  var at = 0, written_to = 0
  original.read_with(max_bytes: Size(entry.found.size), chunk => {
    // Zeros are left as a hole, so that a sparse file stays sparse.
    if chunk.any(byte => byte != 0) {
      made.write_at(at, chunk)
      written_to = at + chunk.size
    }

    at += chunk.size
  })

  if written_to < at { made.resize(at) }
  set_owner(made, entry.found)
  attributes.set(made.handle, made.name, attributes.of(original.handle, original.name))
  set_mode_and_times(made, entry.found)
  made.close()
}

fn copy_link(entry: Entry, from: Side, to: Side) {
  path = entry.path(to.folders)
  make_link(to.top, path, new_link_target(entry, from))
  Metadata { user, group, modified, accessed, .. } = entry.found
  file_details.set_metadata(
    to.top,
    path,
    modified: modified,
    accessed: accessed,
    user: user,
    group: group,
  )
}

// The owner has to be set first, since that clears set-user-ID bits and capabilities.
fn set_owner(made: any file_details.Opened, found: Metadata) {
  file_details.set_metadata(made, user: found.user, group: found.group)
}

fn set_mode_and_times(made: any file_details.Opened, found: Metadata) {
  file_details.set_metadata(
    made,
    mode: found.mode,
    modified: found.modified,
    accessed: found.accessed,
  )
}

pub fn make_link(top: io.Folder, path: Str, target: Str) {
  top.with_parent(path, (parent, name) => {
    target_bytes = system.raw_name_bytes(target)
    made = FileControl.any_link_in(target_bytes, parent.handle, system.raw_name_bytes(name))
    if made is :failed(reason) { fail reason }
  })
}

// What the copy of a symbolic link should hold. A relative link that climbs out of its project
// would lead somewhere else from another volume, so it becomes an absolute one.
pub fn new_link_target(entry: Entry, from: Side) -> Text {
  path = entry.path(from.folders)
  way = links.way_from_volume(from.top, path) else return links.target_of(from.top, path)
  from.volume.path_of(way)
}
