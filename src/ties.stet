// Groups a volume's projects by the stored files that they share, directly or through others.
import graph
import ./load { Load }
import ./scan { Contents, SharedFile }

// `members` are the positions of its projects. `size` counts each stored file once.
pub data Tied { members: List<Size> = [], size: Load = Load {} }

// Returns the position of each project's leader, who is the first in its group.
fn leaders(project_count: Size, shared_files: [SharedFile]) -> List<Size> {
  require every file in shared_files {
    every holder in file.holders { holder < project_count }
  }

  claim result.size == project_count

  // Projects that share a stored file are in the same group.
  claim every file in shared_files {
    every one in file.holders {
      every other in file.holders { result[one] == result[other] }
    }
  }

  var sets = graph.UnionFind.new()
  for done, file in shared_files {
    for joined, holder in file.holders {
      invariant every earlier in shared_files[..done] { are_joined(sets, earlier.holders) }
      invariant are_joined(sets, file.holders[..joined])

      _ = sets.union(file.holders[0], holder)
    }
  }

  sets.labels(project_count)
}

spec fn are_joined(sets: graph.UnionFind, holders: [Size]) -> Bool {
  every holder in holders {
    sets.smallest_in_set(holder) == sets.smallest_in_set(holders[0])
  }
}

// Each project is in exactly one group, once, and no group is empty.
pub spec fn has_each_project_once(contents: Contents, found: [Tied]) -> Bool {
  (every position in 0..contents.projects.size {
    any group in found { group.members.has(position) }
  })
    and (every at, group in found {
      group.members.size > 0
        and (every i, member in group.members {
          member < contents.projects.size
            and (every earlier in group.members[..i] { earlier < member })
            and (every other in found[..at] { not other.members.has(member) })
        })
    })
}

// A group that has one of a stored file's projects has them all.
pub spec fn is_whole(contents: Contents, group: Tied) -> Bool {
  every file in contents.shared_files {
    every one in file.holders {
      every other in file.holders { group.members.has(one) == group.members.has(other) }
    }
  }
}

spec fn holds(members: [Size], file: SharedFile) -> Bool {
  any holder in file.holders { members.has(holder) }
}

spec fn bytes_in(projects: [scan.Project], files: [SharedFile], members: [Size]) -> Int {
  members.sum(member => projects.get(member)?.unshared.bytes else 0)
    + files.sum(file => if holds(members, file) { file.size.bytes } else { 0 })
}

spec fn files_in(projects: [scan.Project], files: [SharedFile], members: [Size]) -> Int {
  members.sum(member => projects.get(member)?.unshared.files else 0)
    + files.sum(file => if holds(members, file) { file.size.files } else { 0 })
}

// A group's size is what its projects have to themselves, and each of their shared files once.
pub spec fn has_its_size(projects: [scan.Project], files: [SharedFile], group: Tied) -> Bool {
  group.size.bytes == bytes_in(projects, files, group.members)
    and group.size.files == files_in(projects, files, group.members)
}

// The groups and their projects are in the order of the projects' names.
pub fn groups(contents: Contents) -> List<Tied> {
  claim has_each_project_once(contents, result)
  claim every group in result { is_whole(contents, group) }
  claim every group in result {
    has_its_size(contents.projects, contents.shared_files, group)
  }

  leader_of = leaders(contents.projects.size, contents.shared_files)
  var by_leader = Map<Size, Tied>()
  for position, project in contents.projects {
    invariant are_led(leader_of[..position], by_leader)
    invariant every _, group in by_leader { has_its_size(contents.projects, [], group) }

    edit group = by_leader.get_or_insert(leader_of[position], Tied {})
    group.members.push(position)
    group.size = group.size.plus(project.unshared)
  }

  for done, file in contents.shared_files {
    invariant are_led(leader_of, by_leader)
    invariant every _, group in by_leader {
      has_its_size(contents.projects, contents.shared_files[..done], group)
    }

    edit group = by_leader.get(leader_of[file.holders[0]]) else panic("every leader has a group")
    group.size = group.size.plus(file.size)
  }

  by_leader.values()
}

// Each leader's group has just the projects that it leads, in order.
spec fn are_led(leader_of: [Size], by_leader: Map<Size, Tied>) -> Bool {
  (every position, leader in leader_of {
    by_leader.get(leader) is some(group) and group.members.has(position)
  })
    and (every leader, group in by_leader {
      group.members.size > 0
        and (every i, member in group.members {
          leader_of.get(member) == leader
            and (every earlier in group.members[..i] { earlier < member })
        })
    })
}
