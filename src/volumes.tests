import system { FakeDisk }
import ./disks { put, symlink }

with Fs, Disk, FileInfo, FileControl = FakeDisk.new()

test "volumes can't overlap, however they're spelled" {
  put("/a/p/x", "")
  put("/ab/x", "")
  symlink("/a", "/alias")
  expect resolve([("/alias", Load {}), ("/ab", Load {})])[0].real_path == "/a"
  expect resolve([("/a", Load {}), ("/alias", Load {})]) fails Overlap { .. }
  expect resolve([("/a", Load {}), ("/alias/p", Load {})]) fails Overlap { .. }
  expect resolve([("/ab/x", Load {})]) fails io.Error { reason: :not_folder, .. }
}

test "a limit is lowered to what the disk can hold, if the disk says" {
  (limit, used) = (Load { bytes: 100, files: 100 }, Load { bytes: 50, files: 50 })
  tight = DiskSpace { total: 999, free: 20, available: 10, files: 999, files_free: 70 }
  silent = DiskSpace { total: 0, free: 0, available: 0, files: 0, files_free: 0 }
  expect usable_limit(limit, used, tight) == Load { bytes: 60, files: 100 }
  expect usable_limit(limit, used, DiskSpace { ..tight, files_free: 0 }).files == 50
  expect usable_limit(limit, used, silent) == limit
}
