// Noticing programs that write to a group's projects while they're being moved.
import io
import tasks
import ./copying { Side }
import ./manifest { Manifest }

// A write before this returns is found by verifying, and one after it by listing again.
pub fn wait_to_settle(listed: Manifest, originals: Side) {
  if tasks.sleep(listed.time_to_settle(Clock.now())) is not :woke {
    fail originals.top.error("", :canceled)
  }
}

// Only a local disk can tell, so this is no substitute for the job list.
pub fn first_being_written(listed: Manifest, originals: Side) -> Text? {
  // It only finds none if the system was asked about each stored file, and knew of no writer.
  claim if succeeds and result is none {
    every entry in listed.entries {
      entry.found.kind is not :file
        or entry.same_file_as is not none
        or any io.Folder.is_open_for_writing(top, path) returned answer {
          identical(top, originals.top) and path == entry.path(originals.folders) and answer != true
        }
    }
  }

  for entry in listed.entries {
    if entry.found.kind is not :file or entry.same_file_as is not none { continue }
    path = entry.path(originals.folders)
    if originals.top.is_open_for_writing(path) == true { return originals.top.name_of(path) }
  }

  none
}
