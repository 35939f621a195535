// A listing of everything in a group's projects, as it was at one time. A move copies what's listed
// and no more, and compares later listings with it to notice any change.
import file_details
import io
import system
import unix { Metadata }
import ./load { Load, max_amount }
import ./trees

// Some disks only keep whole seconds, and their clocks lag a little.
const settling_seconds = 2

pub data Entry {
  project: Size,
  below: Text,  // such as "/runs/out.dat", or "" for the project's own folder
  found: Metadata,
  same_file_as: Size?,  // the position of this stored file's first name, if that's an earlier one
}

// Each folder comes before what's in it.
pub data Manifest { entries: List<Entry> }

// The entry's path from the top of a volume where the projects' folders have these names.
pub fn Entry.path(self, folders: [Text]) -> Text { "{folders[@project]}{@below}" }

pub fn list(volume: io.Folder, folders: [Text]) -> Manifest {
  claim if succeeds { knows_shared_files(result.entries) }

  var entries = List<Entry>(), first_by_inode = Map<Int, Size>(), bytes = 0
  for project, name in folders {
    invariant has_first_names(entries, first_by_inode)

    top = volume.subfolder(name)
    entries.push(Entry {
      project,
      below: "",
      found: file_details.metadata_of(top),
      same_file_as: none,
    })

    trees.each_entry(top, (path, found) => {
      invariant has_first_names(entries, first_by_inode)

      var same_file_as: Size? = none
      if trees.has_several_names(found) {
        same_file_as = first_by_inode.get(found.inode)
        if same_file_as is none { first_by_inode[found.inode] = entries.size }
      }

      if same_file_as is none {
        if trees.bytes_of(found) > max_amount - bytes { fail top.error("", :too_large) }
        bytes += trees.bytes_of(found)
      }

      entries.push(Entry {
        project,
        below: "/{system.decode_file_name(path)}",
        found,
        same_file_as,
      })
    })
  }

  Manifest { entries }
}

// Two entries have the same first name just when they're hard links to one stored file.
spec fn knows_shared_files(entries: [Entry]) -> Bool {
  every i, one in entries {
    every j, other in entries[..i] {
      (first_name(entries, i) == first_name(entries, j))
        == (is_shared(one) and is_shared(other) and one.found.inode == other.found.inode)
    }
  }
}

// A project's own folder is opened as a folder, so it can't be anything else.
spec fn is_shared(entry: Entry) -> Bool {
  not entry.below.is_empty() and entry.found.kind is not :folder and entry.found.links > 1
}

spec fn has_first_names(entries: [Entry], first_by_inode: Map<Int, Size>) -> Bool {
  (every at, entry in entries {
    if is_shared(entry) {
      first_by_inode.get(entry.found.inode) is some(first) and first == first_name(entries, at)
    } else {
      entry.same_file_as is none
    }
  })
    and every inode, first in first_by_inode {
      entries.get(first) is some(entry) and is_shared(entry) and entry.found.inode == inode
    }
}

pub fn Manifest.size(self) -> Load {
  // Each stored file counts once, for its length and for one file slot.
  claim result.files == @entries.count(entry => entry.same_file_as is none)
  claim result.bytes == @entries.sum(entry => {
    if entry.same_file_as is none and entry.found.kind is :file { entry.found.size } else { 0 }
  })

  var total = Load {}
  for entry in @entries {
    if entry.same_file_as is not none { continue }
    total = total.plus(Load { bytes: trees.bytes_of(entry.found), files: 1 })
  }

  total
}

// Returns the first entry that a copy couldn't stand in for: a file with a name that's outside the
// group, a special file, or something that isn't on the volume's own device.
pub fn Manifest.first_obstacle(self, device: Int) -> Entry? {
  claim (result is none) == every at, entry in @entries {
    entry.found.device == device
      and entry.found.kind is :file | :folder | :link
      and (entry.found.kind is :folder
        or entry.found.links <= 1
        or entry.found.links == names_of(@entries, first_name(@entries, at)))
  }

  var names_listed = List.filled(@entries.size, 0)
  for at, entry in @entries {
    invariant every first, count in names_listed { count == names_of(@entries[..at], first) }

    names_listed[entry.same_file_as else at] += 1
  }

  for at, entry in @entries {
    found = entry.found
    if found.device != device or found.kind is not :file | :folder | :link { return entry }
    if trees.has_several_names(found) and found.links != names_listed[entry.same_file_as else at] {
      return entry
    }
  }

  none
}

spec fn first_name(entries: [Entry], at: Int) -> Int { entries.get(at)?.same_file_as else at }

// How many of the entries are names of the stored file that's first listed at `first`.
spec fn names_of(entries: [Entry], first: Int) -> Int {
  last = entries.last() else return 0
  names_of(entries[..entries.size - 1], first)
    + if (last.same_file_as else entries.size - 1) == first { 1 } else { 0 }
}

// A write in the same tick of the disk's clock as the one before it leaves no trace in a listing.
// Returns how long it will be until a write to any of these entries would.
pub fn Manifest.time_to_settle(self, now: Moment) -> Duration {
  claim 0 <= result.seconds() <= 2

  // A time that's in the future comes from a clock that's ahead, and gets the longest wait.
  claim every entry in @entries {
    now.seconds() + result.seconds() >= min(entry.found.changed.seconds, now.seconds()) + 2
  }

  var newest = now.seconds() - settling_seconds
  for entry in @entries {
    newest = max(newest, min(entry.found.changed.seconds, now.seconds()))
  }

  Duration.from_seconds(newest + settling_seconds - now.seconds())
}

// Whether nothing changed between this listing and a later one. Renaming a project's folder marks
// that folder as changed, which `was_renamed` allows for.
pub fn Manifest.is_unchanged_in(self, later: Manifest, was_renamed: Bool = false) -> Bool {
  // Nothing has been added, removed, replaced or written to.
  claim if result {
    @entries.size == later.entries.size and every at, was in @entries {
      now = later.entries[at]
      (was.project, was.below) == (now.project, now.below)
        and (was.found.inode, was.found.links) == (now.found.inode, now.found.links)
        and (was.found.size, was.found.modified) == (now.found.size, now.found.modified)
        and (was.below.is_empty() or was.found.changed == now.found.changed)
    }
  }

  @entries.size == later.entries.size
    and every at, entry in @entries { entry.is_unchanged_in(later.entries[at], was_renamed) }
}

fn Entry.is_unchanged_in(self, later: Entry, was_renamed: Bool) -> Bool {
  (was, now) = (@found, later.found)
  (@project, @below) == (later.project, later.below)
    and was.is_same_file(now)
    and (was.size, was.links, was.modified) == (now.size, now.links, now.modified)
    and (was.mode, was.user, was.group) == (now.mode, now.user, now.group)
    and (was.changed == now.changed or (was_renamed and @below.is_empty()))
}
