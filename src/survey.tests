import exec { FakeExec, FakeStreams, Scripts }
import system { FakeDisk }
import ./disks { hard_link, put }

with Fs, Disk, FileInfo, FileControl = FakeDisk.new()
with Exec, Scripts = FakeExec.new(), Net = FakeStreams.new()

test "each volume's groups have their own sizes and pins, although their names are the same" {
  put("/a/p/x", "12345")
  hard_link("/a/p/x", "/a/r/x")
  put("/a/q/x", "12")
  put("/b/p/x", "123")
  put("/b/r/x", "1")
  put("/etc/jobs", "/b/r")
  limit = Load { bytes: 1_000, files: 10 }
  var running = Jobs(jobs.Source { files: ["/etc/jobs"] })
  found = make(volumes.resolve([("/a", limit), ("/b", limit)]), 75, edit running)

  expect found.details.map(details => details.projects.join(" ")) == ["p r", "q", "p", "r"]
  expect found.site.groups.map(group => (group.home, group.size.bytes, group.is_pinned))
    == [(0, 5, false), (0, 2, false), (1, 3, false), (1, 1, true)]
  expect found.site.groups[0].needs.files == 4 and found.site.groups[0].frees.files == 1
  expect found.site.volumes[1] == plan.Volume {
    used: Load { bytes: 4, files: 4 },
    target: Load { bytes: 750, files: 7 },
    limit,
    disk_room: found.volumes[1].disk_space().available,
  }
}
