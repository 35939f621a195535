import exec { FakeExec, FakeStreams, Scripts }
import system { FakeDisk }
import ./disks { put, symlink }
import ./load { Load }

with Fs, Disk, FileInfo, FileControl = FakeDisk.new()
with Exec, Scripts = FakeExec.new(), Net = FakeStreams.new()

fn two_volumes() -> List<Volume> {
  for project in ["/a/p", "/a/pp", "/a/q", "/b/moved.2", "/b/pad "] { put("{project}/run/x", "") }
  symlink("/b/moved.2", "/a/moved")
  symlink("/a/q", "/a/p/input")
  symlink("/a/p/run", "/home/ann/work")
  volumes.resolve([("/a", Load {}), ("/b", Load {})])
}

fn busy_for(list: Str) -> List<Text> {
  put("/etc/jobs", system.raw_name_bytes(list))
  var jobs = Jobs(Source { files: ["/etc/jobs"] })
  jobs.refresh(two_volumes())
  jobs.busy.keys().sorted()
}

test "a job is found by its project's name, or by any path into the project" {
  line =
    each("p", " p \r\n\n", "/a/p", " /a//p/run/ ", "/a/p/gone/x", "/home/ann/work", "/b/../a/p")
  expect busy_for(line) == ["/a/p"]
}

test "a project that has moved is still found by its old name or path" {
  expect busy_for(each("moved", "/a/moved/run")) == ["/b/moved.2"]
}

test "a path through two projects marks both" { expect busy_for("/a/p/input") == ["/a/p", "/a/q"] }

test "a link's own way holds a project, even if it ends outside it or nowhere" {
  symlink("/home", "/a/p/out")
  symlink(each("/a/p/out", "/a/p/gone", "../../a/p/gone/x", "work/../out"), "/home/ann/hop")
  symlink("hop", "/home/ann/job")
  expect busy_for(each("/home/ann/hop", "/home/ann/job", "/home/ann/job/x")) == ["/a/p"]
}

test "a loop of links stops the run" {
  symlink("./loop", "/home/loop")
  expect busy_for("/home/loop") fails io.Error { .. }
}

test "a name may end in a space" { expect busy_for(each("pad ", "/b/pad ")) == ["/b/pad "] }

test "a name may begin with a space, or not be UTF-8" {
  name = each(" lead", " both ", system.decode_file_name([0xff]))
  put("/a/{name}/x", "")
  expect busy_for(each(name, "/a/{name}")) == ["/a/{name}"]
}

test "a job elsewhere marks nothing" { expect busy_for("/home/ann\n/a\n/gone\nother").is_empty() }

test "a line that can't be understood isn't ignored" {
  expect busy_for(each("a/p", "1234 /a/p", ".", "..")) fails BadList.unclear_line(_)
}

test "a project stays busy when the list is emptied, and an unknown name is noted" {
  all = two_volumes()
  var jobs = Jobs(Source { files: ["/etc/jobs"] })
  for list in ["p\ntypo", ""] {
    put("/etc/jobs", list)
    jobs.refresh(all)
  }

  expect jobs.is_busy(all[0], "p") and not jobs.is_busy(all[1], "p")
  expect jobs.unknown_names() == ["typo"]
}

test "each refresh follows the links again" {
  all = two_volumes()
  put("/etc/jobs", "/home/ann/work")
  var jobs = Jobs(Source { files: ["/etc/jobs"] })
  jobs.refresh(all)
  io.remove("/home/ann/work")
  symlink("/a/q", "/home/ann/work")
  jobs.refresh(all)
  expect jobs.is_busy(all[0], "q")
}

// The disk ignores case, so /A is a second path to /a, as a bind mount would be.
table Place   | folder: Str | project: Str? | is_on_a_volume: Bool {
  home        | "/home/ann" | none          | false
  beside      | "/aa"       | none          | false
  top         | "/b"        | none          | true
  inside      | "/a/q"      | "/a/q"        | true
  second_path | "/A/pp/run" | "/a/pp"       | true
}

test "a path counts wherever its links take it on the way, as a job and as a program" {
  Fs.ignores_case = true
  all = two_volumes()
  way = [each(Place.all), each(Place.all), each(Place.home, Place.inside, Place.second_path)]
  put("{way[2].folder}/end", "")
  symlink("{way[2].folder}/end", "{way[1].folder}/middle")
  symlink("{way[1].folder}/middle", "{way[0].folder}/start")
  path = "{way[0].folder}/start"

  put("/etc/jobs", path)
  var jobs = Jobs(Source { files: ["/etc/jobs"] })
  jobs.refresh(all)
  expect jobs.busy == Set.of(way.filter_map(place => place.project.map(name => "{name}")))
  expect is_on_a_volume(path, all) == way.any(place => place.is_on_a_volume)
}

test "a program's path may be relative, and may pass the top of a volume" {
  all = two_volumes()
  put("/home/program", "")
  expect is_on_a_volume(each("../a/p/run/x", "../a/not_there_yet"), all)
  expect not is_on_a_volume(each("../home/program", "/a/../home/program"), all)
}
