// The volumes that the operator names, and their limits.
import io
import unix { DiskSpace, FileInfo }
import ./load { Load }

// `real_path` is absolute and has no links in it, so it's the volume's name in links and records.
pub data Volume { path: Path, real_path: Text, limit: Load }

pub data Overlap { inner: Text, outer: Text }

pub Overlap is Shown {
  fn text(self) -> LogLine { "the volume {@inner} is the same as {@outer}, or inside it" }
}

// Fails if two of the folders overlap, since their files would be counted twice.
pub fn resolve(given: [(Path, Load)]) -> List<Volume> {
  var volumes = List<Volume>()
  for (path, limit) in given {
    _ = io.Folder.open_to_read(path)
    volumes.push(Volume { path, real_path: io.real_path(path), limit })
  }

  for i, inner in volumes {
    for j, outer in volumes {
      if i != j and io.is_within(inner.path, outer.path) {
        fail Overlap { inner: inner.name(), outer: outer.name() }
      }
    }
  }

  volumes
}

pub fn Volume.name(self) -> Text { @path.display() }

// The absolute path of something at the top of this volume.
pub fn Volume.path_of(self, name: Str) -> Text { "{@real_path.trim_suffix("/")}/{name}" }

pub spec fn Volume.was_opened_as(self, top: io.Folder) -> Bool {
  (any io.Folder.open_to_read(path) returned opened { identical((path, opened), (@path, top)) })
    or (any io.Folder.open_to_edit(path) returned opened {
      identical((path, opened), (@path, top))
    })
}

pub fn Volume.disk_space(self) -> DiskSpace {
  match FileInfo.disk_space(@path) {
    :ok(space) => space
    :failed(reason) => fail io.error(@path, reason)
  }
}

// A limit is no use beyond what the disk can really hold. A total of 0 means that it doesn't say.
pub fn usable_limit(limit: Load, used: Load, disk: DiskSpace) -> Load {
  claim result.bytes <= limit.bytes and result.files <= limit.files

  var usable = limit
  room = limit.minus(used)
  if disk.total > 0 and disk.available < room.bytes { usable.bytes = used.bytes + disk.available }
  if disk.files > 0 and disk.files_free < room.files { usable.files = used.files + disk.files_free }
  usable
}
