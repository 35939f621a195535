import random
import ./plan { Group, Volume }
import ./sites { group, move, volume }

test "a site that isn't crowded is left alone" {
  site = Site { volumes: [volume(80, 80), volume(0, 0)], groups: [group(0, 40, 40)] }
  expect plan(site).moves.is_empty()
}

test "a shortage of space and a shortage of file slots pick different projects" {
  groups = [group(0, 2, 20), group(0, 20, 2), group(0, 20, 20)]
  expect plan(Site { volumes: [volume(95, 50), volume(0, 0)], groups }).moves == [move(1, 1)]
  expect plan(Site { volumes: [volume(50, 95), volume(0, 0)], groups }).moves == [move(0, 1)]
}

test "two crowded volumes trade projects, in the order that fits" {
  site = Site {
    volumes: [volume(98, 20), volume(20, 90)],
    groups: [group(1, 10, 30), group(0, 40, 5)],
  }

  expect plan(site).moves == [move(1, 1), move(0, 0)]
}

test "a trade isn't begun if its other half is pinned" {
  site = Site {
    volumes: [volume(98, 20), volume(20, 90)],
    groups: [group(1, 10, 30, is_pinned: true), group(0, 40, 5)],
  }

  expect plan(site).moves.is_empty()
}

test "the emptier volume receives" {
  site = Site { volumes: [volume(95, 9), volume(40, 9), volume(9, 9)], groups: [group(0, 20, 2)] }
  expect plan(site).moves == [move(0, 2)]
}

test "a small move is dropped when a later one is enough by itself" {
  site = Site {
    volumes: [volume(100, 50), volume(0, 0)],
    groups: [group(0, 10, 2), group(0, 30, 9)],
  }

  expect plan(site).moves == [move(1, 1)]
}

test "thousands of projects are traded with little more copying than the least possible" {
  var rng = random.new(1), groups = List<Group>(), used = [Load {}, Load {}]
  for _ in 0..2_000 {
    large = group(0, rng.below(1 << 40), 2 + rng.below(1_000))
    numerous = group(1, rng.below(1 << 30), 2 + rng.below(1_000_000))
    groups.extend([large, numerous])
    used = [used[0].plus(large.size), used[1].plus(numerous.size)]
  }

  limit = Load { bytes: used[0].bytes + (1 << 32), files: used[1].files + 5_000 }
  target = Load { bytes: limit.bytes / 10 * 9, files: limit.files / 10 * 9 }
  found = plan(Site { volumes: used.map(load => Volume { used: load, target, limit }), groups })
  least = used.sum(load => score.effort(load.above(target)))
  expect found.relieves_all() and score.of(found).effort < 1.02 * least
}
