import system { FakeDisk }
import ./disks { hard_link, put, symlink }

with Fs, Disk, FileInfo, FileControl = FakeDisk.new()

fn scanned() -> Contents { volume(io.Folder.open_to_read("/a")) }

test "everything on the volume counts, but only its visible folders are projects" {
  put("/a/p/deep/x", "12345")
  put("/a/readme", "12")
  put("/a/.trash/x", "1")
  put("/a/lost+found/x", "1")
  symlink("/a/p", "/a/shortcut")
  expect scanned().used == Load { bytes: 9, files: 9 }
  expect scanned().projects == [Project { name: "p", unshared: Load { bytes: 5, files: 3 } }]
}

test "a stored file counts once, and knows which projects have it" {
  put("/a/p/x", "12345")
  hard_link("/a/p/x", "/a/p/y")
  hard_link("/a/p/x", "/a/q/z")
  contents = scanned()
  expect contents.used == Load { bytes: 5, files: 3 }
  expect contents.shared_files is [file] and file.holders == [0, 1]
  expect contents.projects.all(project => project.obstacle is none)
}

test "a file that also has a name outside the projects is an obstacle" {
  put("/a/p/x", "12345")
  hard_link("/a/p/x", each("/a/loose", "/a/.hidden/x", "/a/z", "/elsewhere/x"))
  expect scanned().projects[0].obstacle == :linked_outside("p/x")
}

test "a pipe and a mount point are obstacles, and another disk's files don't count" {
  put("/a/p/x", "1")
  file_details.make_pipe("/a/p/pipe", 0o600)
  put("/a/q/disk/x", "12345")
  Fs.mount("/a/q/disk")
  expect scanned().projects.map(project => project.obstacle)
    == [some(:special_file("p/pipe")), some(:mount_point("q/disk"))]
  expect scanned().used.bytes == 1
}

test "a folder that can't be read fails the scan" {
  put("/a/p/closed/x", "1")
  file_details.chmod("/a/p/closed", 0)
  expect scanned() fails io.Error { reason: :denied, .. }
}
