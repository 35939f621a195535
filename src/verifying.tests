import file_details
import system { FakeDisk, FileTime }
import ./attributes { Attribute }
import ./disks { hard_link, put, symlink }
import ./load { Load }
import ./volumes { Volume }

with Fs, Disk, FileInfo, FileControl = FakeDisk.new()

fn side(path: Path) -> Side {
  io.make_folders(path)
  Side.open(Volume { path, real_path: path.display(), limit: Load {} }, ["p"])
}

fn verify_after(damage: fn() fails io.Error) {
  put("/a/p/x", "1".repeat(chunk_bytes + 1))
  hard_link("/a/p/x", "/a/p/y")
  symlink("x", "/a/p/z")
  (from, to) = (side("/a"), side("/b"))
  listed = manifest.list(from.top, from.folders)
  copying.copy_group(listed, from, to)
  damage()

  // Put the times back, so that they don't give the damage away.
  for entry in listed.entries {
    path = entry.path(to.folders)
    if to.top.exists(path) {
      file_details.set_metadata(to.top, path, modified: entry.found.modified)
    }
  }

  verify(listed, from, to)
}

test "a sound copy passes" {
  verify_after(() => {})
}

test "one wrong byte is found, even in the last chunk" {
  at = each(0, chunk_bytes - 1, chunk_bytes)
  expect verify_after(() => io.open_to_write("/b/p/x").write_at(at, "2")) fails Mismatch {
    aspect: :contents,
    path: "/a/p/x",
  }
}

test "a missing, extra or renamed file is found" {
  expect verify_after(() => match each(0..3) {
    0 => io.remove("/b/p/z")
    1 => put("/b/p/extra", "")
    else => io.rename("/b/p/z", "/b/p/zz")
  }) fails Mismatch { aspect: :names, .. }
}

test "a wrong size, mode or owner is found" {
  expect verify_after(() => match each(0..3) {
    0 => io.open_to_write("/b/p/x").add("1")
    1 => file_details.chmod("/b/p", 0o777)
    else => file_details.chown("/b/p/z", 7, none)
  }) fails Mismatch { aspect: :metadata, .. }
}

test "a file that's no longer shared is found" {
  expect verify_after(() => put("/b/p/y", io.read("/b/p/x"))) fails Mismatch {
    aspect: :sharing,
    ..,
  }
}

test "a link that leads elsewhere is found" {
  expect verify_after(() => {
    io.remove("/b/p/z")
    symlink("y", "/b/p/z")
  }) fails Mismatch { aspect: :contents, path: "/a/p/z" }
}

test "a wrong attribute is found" {
  tags = [Attribute { name: "user.x", value: [] }]
  expect verify_after(
    () => attributes.set(io.Folder.open_to_edit("/b/p").handle, "p", tags)
  ) fails Mismatch { aspect: :attributes, path: "/a/p" }
}
