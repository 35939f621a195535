// Follows paths a name at a time, to learn where they cross the volumes on their way.
import file_details
import io
import system
import unix { Metadata }
import ./volumes { Volume }

// What the paths that have been followed so far passed through, whatever links they took.
pub type Trail {
  pub readonly projects: Set<Text> = Set(),  // each by its volume's real path
  pub readonly has_entered_a_volume: Bool = false,
  tops: List<(Volume, Metadata)>,
  volume_by_prefix: Map<Text, Volume>,  // A volume that's mounted twice has two paths.
  resolved: Map<Text, Text> = Map(),
}

pub fn Trail.new(all: [Volume]) -> Trail {
  Trail {
    tops: all.map(
      volume => (volume, file_details.metadata_of(io.Folder.open_to_read(volume.path)))
    ),
    volume_by_prefix: Map.of(all, volume => (volume.path_of(""), volume)),
  }
}

// The path is absolute. Returns false if its end is missing, as when a job has removed its own
// working folder.
pub fn Trail.follow(edit self, path: Str) -> Bool {
  var folder = ""
  for name in path.split('/') {
    if name.is_empty() { continue }
    folder = @step(folder, name) else return false
  }

  true
}

// Follows one name from a folder, and returns where it leads. Neither path has a link in it.
fn Trail.step(edit self, folder: Str, name: Str) -> Text? {
  path = "{folder}/{name}"
  if @resolved.get(path) is some(known) { return known }
  is_dots = name is "." | ".."
  if not is_dots and @volume_by_prefix.has("{folder}/") { @has_entered_a_volume = true }

  found = try file_details.metadata(system.any_path(path), follow: false)
  is_link = found.kind is :link
  end: Text? = if is_link or is_dots { real_path_of(path) } else { path }

  // A link may cross a project on its way to somewhere else, or to nowhere.
  if is_link {
    target = system.decode_file_name(file_details.link_target(system.any_path(path)))
    _ = @follow(if target.starts_with("/") { target } else { "{folder}/{target}" })
  }

  real_path = try end
  for (volume, top) in @tops {
    if top.is_same_file(found) { @volume_by_prefix["{real_path}/"] = volume }
  }

  for prefix, volume in @volume_by_prefix {
    below = real_path.strip_prefix(prefix) else continue
    @projects.add(volume.path_of(below.cut('/').0))
  }

  @resolved[path] = real_path
  real_path
}

// The root is "". This fails on a loop of links, so `step` never follows one.
fn real_path_of(path: Str) -> Text? {
  found = io.real_path(system.any_path(path)) catch io.Error {
    reason: :missing | :not_folder,
    ..,
  } {
    return none
  }

  found.trim_suffix("/")
}
