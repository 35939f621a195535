// Symbolic links, and where they lead once their project is on another volume.
import file_details
import io
import system

// Linux gives up on a path after this many links.
const max_links = 40

pub fn target_of(top: io.Folder, path: Str) -> Text {
  system.decode_file_name(file_details.link_target_in(top, path))
}

// If the link at `path` climbs out of its project to the top of the volume, returns the rest of its
// way from there. It's none if it leaves through another link, which can lead the way by itself.
pub fn way_from_volume(top: io.Folder, path: Str) -> Text? {
  target = target_of(top, path)
  if target.starts_with("/") { return none }
  names = target.split('/').list()
  last_climb = try names.find_last_where(name => name == "..")
  var walk = Walk { folder: path.cut_last('/').0 }
  for at, name in names[..last_climb + 1] {
    if name == ".." and not walk.folder.contains("/") { return names[at + 1..].join("/") }
    if not walk.step(top, name) { return none }
  }

  none
}

// `folder` is a path from the top of the volume, with no link in it.
type Walk { folder: Text, links_followed: Int = 0 }

// Follows one name as the system would, since ".." after a link climbs from that link's end. A name
// that's missing is taken for a folder. Returns false if it leaves the project, or meets a loop.
fn Walk.step(edit self, top: io.Folder, name: Str) -> Bool {
  if name is "" | "." { return true }
  if name == ".." {
    (parent, some(_)) = @folder.cut_last('/') else return false
    @folder.truncate(parent.size)
    return true
  }

  path = "{@folder}/{name}"
  if not is_link(top, path) {
    @folder = path
    return true
  }

  @links_followed += 1
  target = target_of(top, path)
  if target.starts_with("/") or @links_followed > max_links { return false }
  for next in target.split('/') {
    if not @step(top, next) { return false }
  }

  true
}

// A link can hold a name that's too long for any file to have.
fn is_link(top: io.Folder, path: Str) -> Bool {
  found = top.stat(path) catch io.Error { reason: :invalid, .. } { none }
  found?.kind == :link
}
