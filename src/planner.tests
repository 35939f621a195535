import random
import ./plan { Volume }
import ./sites { group, move, volume }

test "one project that's just large enough beats the quick planner's two" {
  site = Site {
    volumes: [volume(100, 50), volume(0, 0)],
    groups: [group(0, 15, 2), group(0, 15, 2), group(0, 20, 3)],
  }

  expect greedy.plan(site).moves.size == 2
  expect choose(site) is Choice { plan: found, is_best: true } and found.moves == [move(2, 1)]
}

test "a volume that isn't crowded makes room first" {
  site = Site {
    volumes: [volume(95, 10), volume(70, 10), volume(55, 10)],
    groups: [group(0, 50, 2), group(1, 20, 2), group(1, 20, 2)],
  }

  found = choose(site).plan
  expect found.relieves_all() and found.moves.size == 3
  expect found.moves[0] is Move { group: 1 | 2, to: 2 } and found.moves[1] == move(0, 1)
}

test "two volumes that are both too full to receive can't trade" {
  site = Site {
    volumes: [volume(100, 10), volume(10, 100)],
    groups: [group(0, 40, 2), group(1, 2, 40)],
  }

  expect choose(site) is Choice { plan: found, is_best: true } and found.moves.is_empty()
}

test "a search that runs out of steps says so, and keeps the quick plan" {
  site = Site { volumes: [volume(100, 50), volume(0, 0)], groups: [group(0, 30, 2)] }
  expect choose(site, steps: 0) is Choice { plan: found, is_best: false }
    and found.moves == [move(0, 1)]
}

// The model tries every sequence of moves. Its limits are all 64, so its shares are whole numbers
// of 64ths, and the planner's are exact.
fn model_score(site: Site, loads: [Load], moved: [Size]) -> (Int, Int)? {
  var crowding = 0
  for at, volume in site.volumes {
    if loads[at].bytes > max(volume.used.bytes, volume.target.bytes) { return none }
    if loads[at].files > max(volume.used.files, volume.target.files) { return none }
    crowding += max(loads[at].bytes - volume.target.bytes, 0)
    crowding += max(loads[at].files - volume.target.files, 0)
  }

  (crowding, moved.sum(g => site.groups[g].size.bytes + 65_536 * site.groups[g].size.files))
}

fn model_best(site: Site, loads: [Load], moved: [Size]) -> (Int, Int)? {
  var best = model_score(site, loads, moved)
  for g, each_group in site.groups {
    if each_group.is_pinned or moved.has(g) { continue }
    for to, load in loads {
      if to == each_group.home { continue }
      if load.bytes + each_group.size.bytes > 64 { continue }
      if load.files + each_group.size.files + 1 > 64 { continue }
      gained = load.plus(each_group.size).minus(site.volumes[to].used)
      if site.volumes[to].disk_room is some(room)
          and gained.bytes + (gained.files + 1) * 4_096 > room {
        continue
      }

      var next = copy loads
      next[to].bytes += each_group.size.bytes
      next[to].files += each_group.size.files
      next[each_group.home].bytes -= each_group.size.bytes
      next[each_group.home].files -= each_group.size.files - 1
      found = model_best(site, next, (copy moved) + [g]) else continue
      best = min(found, best else found)
    }
  }

  best
}

fn random_site(edit rng: random.Rng) -> Site {
  limit = Load { bytes: 64, files: 64 }
  target = Load { bytes: 48, files: 48 }
  var site = Site { volumes: [], groups: [] }
  for _ in 0..2 + rng.below(2) {
    used = Load { bytes: rng.below(30), files: rng.below(30) }
    site.volumes.push(Volume { used, target, limit })
  }

  for _ in 0..rng.below(8) {
    home = rng.below(site.volumes.size)
    added = group(home, rng.below(25), 1 + rng.below(25), is_pinned: rng.below(8) == 0)
    site.volumes[home].used = site.volumes[home].used.plus(added.size)
    site.groups.push(added)
  }

  site
}

test "on small sites, no sequence of moves beats the chosen one" {
  var rng = random.new(7), beat_the_quick_plan = 0
  are_disks_tight = each(false, true)
  for _ in 0..1_500 {
    var site = random_site(edit rng)
    if are_disks_tight {
      for edit one in site.volumes { one.disk_room = rng.below(50 * 4_096) }
    }

    choice = choose(site)
    moved = choice.plan.moves.map(made => made.group)
    expect choice.is_best
    expect model_score(site, choice.plan.final_loads(), moved) == model_best(site, site.loads(), [])
    if choice.plan.moves != greedy.plan(site).moves { beat_the_quick_plan += 1 }
  }

  expect beat_the_quick_plan >= 30  // So the sites are hard enough to test the search.
}
