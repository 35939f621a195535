import ./scan { Project }

type Position = Int where 0 <= it < 6

fn contents_with(ties: [(Position, Position)]) -> Contents {
  size = Load { bytes: 100, files: 1 }
  Contents {
    used: Load {},
    projects: List.filled_by(6, i => Project {
      name: "{i}",
      unshared: Load { bytes: 1, files: 1 },
    }),
    shared_files: ties.map(((a, b)) => SharedFile { path: "x", size, names: 2, holders: [a, b] }),
  }
}

test "ties are followed from one project to the next, and a shared file counts once" {
  found = groups(contents_with([(3, 5), (0, 5), (1, 4)]))
  expect found.map(group => group.members.map(member => "{member}").join(" "))
    == ["0 3 5", "1 4", "2"]
  expect found[0].size == Load { bytes: 203, files: 5 }
}

test "two projects are in one group just when a chain of ties joins them" (
  ties: List<(Position, Position)>,
) {
  var reached = Set.of([0])
  for _ in 0..6 {
    for (a, b) in ties {
      if reached.has(a) or reached.has(b) { reached.extend([a, b]) }
    }
  }

  found = groups(contents_with(ties))
  expect found[0].members.map(member => Int(member)) == reached.keys().sorted()
  expect found.sum(group => group.size.bytes) == 6 + 100 * ties.size
}
