// Groups a volume's projects by the stored files that they share, directly or through others.
import graph
import ./load { Load }
import ./scan { Contents, Project, SharedFile }

// `size` counts each stored file once.
pub data Tied { projects: List<Project> = [], size: Load = Load {} }

// Returns the position of each project's leader, who is the first in its group.
fn leaders(project_count: Size, shared_files: [SharedFile]) -> List<Size> {
  require every file in shared_files {
    every holder in file.holders { holder < project_count }
  }

  claim result.size == project_count

  // Projects that share a stored file are in the same group.
  claim every file in shared_files {
    every one in file.holders {
      every other in file.holders { result[one] == result[other] }
    }
  }

  var sets = graph.UnionFind.new()
  for done, file in shared_files {
    for joined, holder in file.holders {
      invariant every earlier in shared_files[..done] { are_joined(sets, earlier.holders) }
      invariant are_joined(sets, file.holders[..joined])

      _ = sets.union(file.holders[0], holder)
    }
  }

  sets.labels(project_count)
}

spec fn are_joined(sets: graph.UnionFind, holders: [Size]) -> Bool {
  every holder in holders {
    sets.smallest_in_set(holder) == sets.smallest_in_set(holders[0])
  }
}

// The groups and their projects are in the order of the projects' names.
pub fn groups(contents: Contents) -> List<Tied> {
  leader_of = leaders(contents.projects.size, contents.shared_files)
  var by_leader = Map<Size, Tied>()
  for position, project in contents.projects {
    edit group = by_leader.get_or_insert(leader_of[position], Tied {})
    group.projects.push(project)
    group.size = group.size.plus(project.unshared)
  }

  for file in contents.shared_files {
    edit group = by_leader.get(leader_of[file.holders[0]]) else panic("every leader has a group")
    group.size = group.size.plus(file.size)
  }

  by_leader.values()
}
