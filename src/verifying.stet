// Checks a copy against its originals, by reading both back.
import io
import unix { Metadata }
import ./attributes
import ./copying { Side }
import ./links
import ./manifest { Entry, Manifest }
import ./trees

const chunk_bytes = 1 << 20

pub table Aspect | description: Literal {
  names          | "the files that it holds"
  metadata       | "kind, size, owner, mode or time"
  sharing        | "its hard links"
  contents       | "contents"
  attributes     | "ACLs or extended attributes"
}

pub data Mismatch { path: Text, aspect: Aspect }

pub Mismatch is Shown {
  fn text(self) -> LogLine { "{@path} and its copy differ in {@aspect.description}" }
}

pub fn verify(listed: Manifest, from: Side, to: Side) {
  // The copy has the same names, and those that shared a stored file still do.
  claim if succeeds {
    last manifest.list(top, to.folders) returned copied
      and identical(top, to.top)
      and copied.entries.size == listed.entries.size
      and every at, entry in listed.entries {
        made = copied.entries[at]
        (made.project, made.below) == (entry.project, entry.below)
          and made.same_file_as == entry.same_file_as
          and made.found.kind == entry.found.kind
          and (entry.found.kind is not :file or made.found.size == entry.found.size)
      }
  }

  // No entry's contents go unchecked.
  claim if succeeds {
    every entry in listed.entries { stored_difference(entry, _, _) returned none }
  }

  claim before stored_difference(_, originals, copies) {
    identical(originals, from) and identical(copies, to)
  }

  copied = manifest.list(to.top, to.folders)
  if copied.entries.size != listed.entries.size {
    fail Mismatch { path: from.top.name_of(from.folders[0]), aspect: :names }
  }

  for at, entry in listed.entries {
    aspect = listed_difference(entry, copied.entries[at]) else stored_difference(entry, from, to)
    if aspect is some(found) {
      fail Mismatch { path: from.top.name_of(entry.path(from.folders)), aspect: found }
    }
  }
}

fn listed_difference(original: Entry, made: Entry) -> Aspect? {
  if original.project != made.project or original.below != made.below { return :names }
  if not has_same_metadata(original.found, made.found) { return :metadata }
  if original.same_file_as != made.same_file_as { return :sharing }
  none
}

// Some file systems only keep whole seconds, and a link has no mode of its own.
fn has_same_metadata(original: Metadata, made: Metadata) -> Bool {
  original.kind == made.kind
    and trees.bytes_of(original) == trees.bytes_of(made)
    and (original.user, original.group) == (made.user, made.group)
    and (original.mode == made.mode or original.kind is :link)
    and original.modified.seconds == made.modified.seconds
}

fn stored_difference(entry: Entry, from: Side, to: Side) -> Aspect? {
  // A stored file's first name only passes if the original and the copy were compared in full.
  claim if succeeds
      and result is none
      and entry.found.kind is :file
      and entry.same_file_as is none {
    has_same_contents(_, _, entry.found.size) returned true
  }

  claim before has_same_contents(original, made, _) {
    was_opened(original, from, entry) and was_opened(made, to, entry)
  }

  (from_path, to_path) = (entry.path(from.folders), entry.path(to.folders))
  if entry.found.kind is :link {
    is_same = links.target_of(to.top, to_path) == copying.new_link_target(entry, from)
    return if is_same { none } else { :contents }
  }

  // Unlike a link, a file is the same by any of its names.
  if entry.same_file_as is not none { return none }
  (original, made) = if entry.found.kind is :folder {
    (from.top.subfolder(from_path).into_handle(), to.top.subfolder(to_path).into_handle())
  } else {
    (original_file, made_file) = (from.top.open(from_path), to.top.open(to_path))
    if not has_same_contents(original_file, made_file, entry.found.size) { return :contents }
    (original_file.into_handle(), made_file.into_handle())
  }

  wanted = attributes.of(original, from.top.name_of(from_path))
  if attributes.of(made, to.top.name_of(to_path)) == wanted { none } else { :attributes }
}

spec fn was_opened(file: io.File, side: Side, entry: Entry) -> Bool {
  any io.Folder.open(top, path) returned opened {
    identical(top, side.top) and path == entry.path(side.folders) and identical(opened, file)
  }
}

fn has_same_contents(original: io.File, made: io.File, size: Int) -> Bool {
  for at in 0..size by chunk_bytes {
    count = min(chunk_bytes, size - at)
    wanted = original.read_exact(at, count) else return false
    if made.read_exact(at, count) != wanted { return false }
  }

  true
}
