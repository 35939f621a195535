// Walking a folder that people may be using.
import file_details
import file_trees
import io
import unix { Metadata }

// Calls `visit` with the path and the metadata of everything below `top`, each folder before what's
// in it. It follows no link, reports a mount point without entering it, and leaves out whatever is
// removed meanwhile. It fails at anything that it can't read, since a count would then be too low.
pub fn each_entry<E>(top: io.Folder, visit: fn([u8], Metadata) fails E | io.Error) {
  device = file_details.metadata_of(top).device
  file_trees.walk_in(top, entry => {
    match entry.event {
      :found(_) => {
        found = file_trees.metadata_of(entry) else return :skip
        visit(entry.relative_path, found)
        if found.device != device { return :skip }
      }
      :failed(:missing) | :leaving(..) => {}
      :failed(reason) => fail file_trees.error_at(entry, reason)
    }

    :enter
  })
}

// The bytes that an entry counts for.
pub fn bytes_of(entry: Metadata) -> Int {
  if entry.kind is :file { entry.size } else { 0 }
}

// A folder's link count only reflects its subfolders.
pub fn has_several_names(entry: Metadata) -> Bool { entry.kind is not :folder and entry.links > 1 }
