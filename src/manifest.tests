import system { FakeDisk }
import tasks
import ./disks { hard_link, put, symlink }

with Fs, Disk, FileInfo, FileControl = FakeDisk.new()

fn listed(folders: [Text]) -> Manifest { list(io.Folder.open_to_read("/a"), folders) }

fn obstacle_in(folders: [Text]) -> Text? {
  device = file_details.metadata_of(io.Folder.open_to_read("/a")).device
  listed(folders).first_obstacle(device).map(entry => entry.path(folders))
}

fn make_tied_projects() {
  put("/a/p/runs/x", "12345")
  hard_link("/a/p/runs/x", "/a/q/y")
  symlink("y", "/a/q/z")
}

test "a listing has each name, and counts each stored file once" {
  make_tied_projects()
  both = listed(["p", "q"])
  expect both.entries.map(entry => entry.path(["p", "q"]))
    == ["p", "p/runs", "p/runs/x", "q", "q/y", "q/z"]
  expect both.entries[4].same_file_as == 2
  expect both.size() == Load { bytes: 5, files: 5 }
}

test "part of a group can't be moved, and nor can a pipe or another disk" {
  make_tied_projects()
  expect obstacle_in(["p", "q"]) is none
  expect obstacle_in(["q"]) == "q/y"
  file_details.make_pipe("/a/q/pipe", 0o600)
  expect obstacle_in(["p", "q"]) == "q/pipe"
  Fs.mount("/a/p")
  expect obstacle_in(["p", "q"]) == "p"
}

test "any change is noticed" {
  make_tied_projects()
  before = listed(["p", "q"])
  expect before.is_unchanged_in(listed(["p", "q"]))
  match each(0..5) {
    0 => io.open_to_write("/a/q/y").write_at(0, "9")
    1 => file_details.chmod("/a/p", 0o700)
    2 => hard_link("/a/q/y", "/a/outside")
    3 => io.remove("/a/q/z")
    else => put("/a/p/runs/new", "")
  }

  expect not before.is_unchanged_in(listed(["p", "q"]), was_renamed: each(false, true))
}

test "once a listing has settled, a write is noticed although its time is put back" {
  make_tied_projects()
  before = listed(["p", "q"])
  expect tasks.sleep(before.time_to_settle(Clock.now())) is :woke
  io.open_to_write("/a/q/y").write_at(0, "9")
  file_details.set_metadata(
    io.Folder.open_to_edit("/a"),
    "q/y",
    modified: before.entries[4].found.modified,
  )

  expect not before.is_unchanged_in(listed(["p", "q"]), was_renamed: each(false, true))
}

test "only files that have just changed, or that seem to be from the future, are waited for" {
  make_tied_projects()
  (both, now) = (listed(["p", "q"]), Clock.now())
  expect [-1h, 0s, 1s, 2s, 1h].map(later => both.time_to_settle(now + later))
    == [2s, 2s, 1s, 0s, 0s]
}

test "a project can be renamed without counting as changed" {
  make_tied_projects()
  before = listed(["p", "q"])
  io.rename("/a/p", "/a/.aside")
  expect before.is_unchanged_in(listed([".aside", "q"]), was_renamed: true)
}
