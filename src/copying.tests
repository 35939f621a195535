import system { FakeDisk, FileTime }
import ./attributes { Attribute }
import ./disks { hard_link, put, symlink }
import ./load { Load }

with Fs, Disk, FileInfo, FileControl = FakeDisk.new()

fn side(path: Path, folders: [Text]) -> Side {
  io.make_folders(path)
  Side.open(Volume { path, real_path: path.display(), limit: Load {} }, folders)
}

// `meanwhile` runs between the listing and the copy.
fn copy_p_and_q(meanwhile: fn() fails io.Error) {
  io.make_folders("/a/q")
  from = side("/a", ["p", "q"])
  listed = manifest.list(from.top, from.folders)
  meanwhile()
  copy_group(listed, from, side("/b", ["p2", "q2"]))
}

fn metadata(path: Path) -> Metadata {
  file_details.metadata(path, follow: false) else panic("gone")
}

test "projects that share a stored file still share it" {
  put("/a/p/runs/x", "12345")
  hard_link("/a/p/runs/x", "/a/q/y")
  copy_p_and_q(() => {})
  expect io.read_text("/b/q2/y") == "12345"
  expect metadata("/b/q2/y").is_same_file(metadata("/b/p2/runs/x"))
  expect not metadata("/b/q2/y").is_same_file(metadata("/a/q/y"))
}

test "owners, modes, times and attributes are kept" {
  put("/a/p/runs/x", "12345")
  name = each("runs", "runs/x")
  (original, made): (Path, Path) = (system.any_path("/a/p/{name}"), system.any_path("/b/p2/{name}"))
  tags = [Attribute { name: "user.grant", value: copy "NSF".bytes }]
  project = io.Folder.open_to_edit("/a/p")
  attributes.set(project.subfolder("runs").handle, "runs", tags)
  attributes.set(project.open_to_write("runs/x").handle, "runs/x", tags)
  file_details.chown(original, 1_001, 50)
  file_details.chmod(original, 0o2550)
  file_details.set_times(original, FileTime.from_seconds(99, 7), FileTime.from_seconds(99))
  copy_p_and_q(() => {})

  expect metadata(made) is Metadata { user: 1_001, group: 50, mode: 0o2550, .. }
  expect metadata(made).modified == FileTime.from_seconds(99, 7)
  expect attributes.of(io.open(made).handle, name) == tags
}

test "zeros at the start, in the middle and at the end are kept" {
  zeros = List.filled(300_000, u8(0))
  contents = concat([zeros, "a", zeros, "b", zeros])
  put("/a/p/x", contents)
  copy_p_and_q(() => {})
  expect io.read("/b/p2/x") == contents
}

test "no more is written than was listed" {
  put("/a/p/x", "123")
  copy_p_and_q(() => {
    io.open_to_write("/a/p/x").add("456")
    put("/a/p/new", "1")
  })

  expect io.list_names("/b/p2") == ["x"] and io.read_text("/b/p2/x") == "123"
}

test "a file that's swapped for another isn't copied" {
  put("/a/p/x", "123")
  expect copy_p_and_q(() => put("/a/p/x", "456")) fails io.Error { reason: :changed, .. }
}

table Link        | target: Str         | copied: Str {
  inside          | "../data/./x"       | "../data/./x"
  to_project_top  | ".."                | ".."
  absolute        | "/../../etc/passwd" | "/../../etc/passwd"
  sibling_project | "../../r/x"         | "/a/r/x"
  roundabout      | "./x/../../../p/y"  | "/a/p/y"
  volume_top      | "../.."             | "/a/"
  above_volume    | "../../../c"        | "/a/../c"
  loop_of_links   | "link/../../.."     | "link/../../.."
}

test "a symbolic link leads where it did" {
  link = each(Link.all)
  io.make_folders("/a/p/runs")
  make_link(io.Folder.open_to_edit("/a"), "p/runs/link", link.target)
  copy_p_and_q(() => {})
  expect file_details.link_target("/b/p2/runs/link") == link.copied.bytes
}

test "a link that climbs from another link's end leads where it did" {
  put("/a/p/releases/v1/run", "")
  put("/a/p/shared/conf", "mine")
  put("/a/shared/conf", "someone else's")
  top = io.Folder.open_to_edit("/a")
  make_link(top, "p/current", "releases/v1")
  make_link(top, "p/conf", "current/../../shared/conf")
  copy_p_and_q(() => {})
  expect io.read_text("/b/p2/conf") == "mine"
}

test "a link is copied although a name in it is too long for any file" {
  io.make_folders("/a/p")
  target = "{"n".repeat(300)}/.."
  make_link(io.Folder.open_to_edit("/a"), "p/link", target)
  copy_p_and_q(() => {})
  expect file_details.link_target("/b/p2/link") == target.bytes
}
