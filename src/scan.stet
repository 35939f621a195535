// Measures a volume, and finds its projects and the stored files that they share.
import file_details
import io
import system
import unix { Metadata }
import ./links
import ./load { Load, max_amount }
import ./trees

// Why a project can't be moved. Each has a path, from the top of the volume, that shows it.
pub type Obstacle =
  | linked_outside(Text)
  | special_file(Text)
  | mount_point(Text)
  | divided_link(Text)  // a symbolic link whose names would need different copies

// `unshared` leaves out the stored files that have more than one name.
pub data Project { name: Text, unshared: Load = Load {}, obstacle: Obstacle? = none }

// A stored file with more than one name. `holders` are the positions of the projects that have one.
pub data SharedFile {
  path: Text,
  size: Load,
  names: Int,
  names_in_projects: Int = 0,
  holders: List<Size> = [],
}

pub data Contents { used: Load, projects: List<Project>, shared_files: List<SharedFile> }

type Tally {
  device: Int,
  used: Load = Load {},
  projects: List<Project> = [],
  current: Size? = none,  // the project that the walk is in
  shared_by_inode: Map<Int, SharedFile> = Map(),
  ways_by_inode: Map<Int, Text?> = Map(),  // for each symbolic link that has several names
}

pub fn volume(top: io.Folder) -> Contents {
  var tally = Tally { device: file_details.metadata_of(top).device }
  trees.each_entry(top, (path, entry) => {
    if trees.bytes_of(entry) > max_amount - tally.used.bytes {
      fail top.error(system.decode_file_name(path), :too_large)
    }

    tally.add(path, entry)
    if entry.kind is :link and trees.has_several_names(entry) and tally.current is not none {
      tally.add_shared_link(top, system.decode_file_name(path), entry.inode)
    }
  })

  tally.into_contents()
}

// Hidden folders and lost+found belong to the system or to this program.
fn is_project_name(name: [u8]) -> Bool { not name.starts_with(".") and name != "lost+found".bytes }

fn Tally.add(edit self, path: [u8], entry: Metadata) {
  if not path.has('/') {
    @current = none
    if entry.kind is :folder and is_project_name(path) {
      @current = @projects.size
      @projects.push(Project { name: system.decode_file_name(path) })
    }
  }

  if entry.device != @device { return @block(:mount_point(system.decode_file_name(path))) }
  if entry.kind is not :file | :folder | :link {
    @block(:special_file(system.decode_file_name(path)))
  }

  size = Load { bytes: trees.bytes_of(entry), files: 1 }
  if trees.has_several_names(entry) { return @add_shared(path, entry, size) }
  @used = @used.plus(size)
  if @current is some(at) { @projects[at].unshared = @projects[at].unshared.plus(size) }
}

fn Tally.add_shared(edit self, path: [u8], entry: Metadata, size: Load) {
  if not @shared_by_inode.has(entry.inode) { @used = @used.plus(size) }
  edit file =
    @shared_by_inode.get_or_insert(entry.inode, SharedFile { path: "", size, names: entry.links })

  holder = @current else return
  if file.holders.is_empty() { file.path = system.decode_file_name(path) }
  if file.holders.last() != holder { file.holders.push(holder) }
  file.names_in_projects += 1
}

// A link that climbs out of its project is rewritten, and its one copy has to suit all its names.
fn Tally.add_shared_link(edit self, top: io.Folder, path: Str, inode: Int) {
  way = links.way_from_volume(top, path) catch io.Error { reason: :missing, .. } { return }
  if @ways_by_inode.get_or_insert(inode, way) != way { @block(:divided_link(path)) }
}

fn Tally.block(edit self, take obstacle: Obstacle) {
  at = @current else return
  if @projects[at].obstacle is none { @projects[at].obstacle = obstacle }
}

fn Tally.into_contents(take self) -> Contents {
  Tally { used, projects: found, shared_by_inode, .. } = take self
  var projects = found, shared_files = List<SharedFile>()
  for _, file in take shared_by_inode {
    first = file.holders.first() else continue
    if file.names_in_projects != file.names and projects[first].obstacle is none {
      projects[first].obstacle = :linked_outside(file.path)
    }

    shared_files.push(file)
  }

  Contents { used, projects, shared_files }
}
