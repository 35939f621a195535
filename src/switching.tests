import sockets { FakeSignals }
import system { FakeDisk }
import unix { FakeProcess }
import ./disks { hard_link, put }
import ./load { Load }

with Fs, Disk, FileInfo, FileControl = FakeDisk.new()
with Process = FakeProcess.new(), Signals = FakeSignals.new()

fn volume(path: Path) -> Volume { Volume { path, real_path: path.display(), limit: Load {} } }

fn ending_of_recovery() -> Ending? { recover(volume("/b"), [volume("/a"), volume("/b")])?.ending }

// Begins to move two tied projects, and copies them. One has a read-only folder.
fn copied() -> (Switch, Manifest) {
  put("/a/p/locked/x", "data")
  hard_link("/a/p/locked/x", "/a/q/y")
  file_details.chmod("/a/p/locked", 0o555)
  io.make_folders("/b")
  originals = Side.open(volume("/a"), ["p", "q"])
  listed = manifest.list(originals.top, originals.folders)
  switch = begin(volume("/a"), volume("/b"), originals.folders)
  copying.copy_group(listed, originals, switch.copies())
  (switch, listed)
}

fn expect_moved() {
  expect io.list_names("/a") == ["p", "q"] and io.list_names("/b") == ["p", "q"]
  expect io.real_path("/a/q") == "/b/q" and io.read_text("/a/p/locked/x") == "data"
  expect ending_of_recovery() is none
}

test "a move leaves links at the old paths, and nothing else behind" {
  (switch, listed) = copied()
  switch.commit()
  expect switch.finish(listed) == :finished
  expect_moved()
}

test "a move is undone before its commit, and finished after it" {
  (switch, _) = copied()
  if each(true, false) {
    switch.commit()
    expect ending_of_recovery() == :finished
    expect_moved()
  } else {
    io.rename("/a/p", "/a/{switch.record.aside_names()[0]}")
    expect ending_of_recovery() == :undone
    expect io.list_names("/a") == ["p", "q"] and io.list_names("/b").is_empty()
    expect io.read_text("/a/p/locked/x") == "data"
  }
}

test "originals that are written to after the commit are kept" {
  (switch, listed) = copied()
  still_open = io.open_to_write("/a/q/y")
  switch.commit()
  still_open.add(" and more")
  ending: Ending? = if each(true, false) { switch.finish(listed) } else { ending_of_recovery() }
  some(:finished_keeping([_, kept])) = ending else panic("the originals weren't kept")
  expect io.read_text(system.any_path("{kept}/y")) == "data and more"
  expect io.real_path("/a/q") == "/b/q"
}

test "originals are kept while a file is still open for writing" {
  (switch, listed) = copied()
  still_open = io.open_to_write("/a/q/y")
  switch.commit()
  ending: Ending? = if each(true, false) { switch.finish(listed) } else { ending_of_recovery() }
  still_open.add(" and more")
  some(:finished_keeping([_, kept])) = ending else panic("the originals weren't kept")
  expect io.read_text(system.any_path("{kept}/y")) == "data and more"
}

test "originals are kept if they got a hard link just before the commit" {
  (switch, listed) = copied()
  hard_link("/a/q/y", "/a/r/z")
  switch.commit()
  ending: Ending? = if each(true, false) { switch.finish(listed) } else { ending_of_recovery() }
  some(:finished_keeping([_, kept])) = ending else panic("the originals weren't kept")
  expect io.is_same_file(system.any_path("{kept}/y"), "/a/r/z")
}

test "originals are kept if their copies are damaged before the recovery" {
  (switch, _) = copied()
  switch.commit()
  io.remove("/b/q/y")
  expect ending_of_recovery() is some(:finished_keeping(_))
}

test "a source with no file slot for a link gets it once the originals are gone" {
  (switch, listed) = copied()
  FileControl.any_link_in.answer_next(:failed(:full))
  switch.commit()
  expect not io.exists("/a/p")
  expect switch.finish(listed) == :finished
  expect_moved()
}

test "nothing is replaced if the new name is taken meanwhile" {
  (switch, _) = copied()
  put("/b/q", "someone else's")
  expect switch.commit() fails io.Error { reason: :exists, .. }
  expect ending_of_recovery() == :undone and io.list_names("/b") == ["q"]
}

test "a recovery needs the source volume" {
  _ = copied()
  expect recover(volume("/b"), [volume("/b")]) fails UnknownSource { path: "/a" }
}
