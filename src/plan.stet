// What makes a list of moves safe. The planner proposes moves, and `Plan.checked` decides.
import ./load { Load }

// A volume is crowded above its `target`. No move may take it above its `limit`.
pub data Volume {
  used: Load,
  target: Load,
  limit: Load,
  disk_room: Int? = none,  // the bytes that are free on its disk, if that says
}

// Projects that have to move together. `home` is the position of their volume.
pub data Group {
  home: Size,
  size: Load,   // what its copy takes up
  needs: Load,  // the same, with what's only there while it moves
  frees: Load,  // what its home gains, after the links that are left behind
  is_pinned: Bool = false,
}
  where size.bytes <= needs.bytes and size.files <= needs.files, "a group needs room for its copy",
    frees.bytes <= size.bytes and frees.files <= size.files, "a group can't free more than it has"

pub data Site { volumes: List<Volume>, groups: List<Group> }

// Both are positions in a Site's lists.
pub data Move { group: Size, to: Size }

pub fn has_room(used: Load, needs: Load, limit: Load) -> Bool {
  claim result
    == (used.bytes + needs.bytes <= limit.bytes and used.files + needs.files <= limit.files)

  used.plus(needs).is_within(limit)
}

// Whether it can take `needs`, once earlier moves have left it with `load`.
pub fn Volume.can_receive(self, load: Load, needs: Load) -> Bool {
  if not has_room(load, needs, @limit) { return false }
  room = @disk_room else return true
  load.plus(needs).minus(@used).bytes_on_disk() <= room
}

// The most that a finished plan may leave on this volume.
pub fn Volume.ceiling(self) -> Load { @target.plus(@used.above(@target)) }

pub fn Site.loads(self) -> List<Load> { @volumes.map(volume => volume.used) }

// Updates each volume's load for a move.
pub fn Site.make(self, move: Move, edit loads: [Load]) {
  group = @groups[move.group]
  loads[move.to] = loads[move.to].plus(group.size)
  loads[group.home] = loads[group.home].minus(group.frees)
}

pub fn Site.undo(self, move: Move, edit loads: [Load]) {
  group = @groups[move.group]
  loads[move.to] = loads[move.to].minus(group.size)
  loads[group.home] = loads[group.home].plus(group.frees)
}

pub fn Site.allows_ending_with(self, loads: [Load]) -> Bool {
  every at, volume in @volumes { loads[at].is_within(volume.ceiling()) }
}

// The specs below say what the rules mean, without the helpers that the code uses.

spec fn bytes_after(site: Site, moves: [Move], volume: Int) -> Int {
  last = moves.last() else return site.volumes.get(volume)?.used.bytes else 0
  before = bytes_after(site, moves[..moves.size - 1], volume)
  group = site.groups.get(last.group) else return before
  before
    + (if last.to == volume { group.size.bytes } else { 0 })
    - (if group.home == volume { group.frees.bytes } else { 0 })
}

spec fn files_after(site: Site, moves: [Move], volume: Int) -> Int {
  last = moves.last() else return site.volumes.get(volume)?.used.files else 0
  before = files_after(site, moves[..moves.size - 1], volume)
  group = site.groups.get(last.group) else return before
  before
    + (if last.to == volume { group.size.files } else { 0 })
    - (if group.home == volume { group.frees.files } else { 0 })
}

spec fn are_loads_after(site: Site, moves: [Move], loads: [Load]) -> Bool {
  every at, load in loads {
    load.bytes == bytes_after(site, moves, at) and load.files == files_after(site, moves, at)
  }
}

spec fn may_follow(site: Site, earlier: [Move], move: Move) -> Bool {
  group = site.groups.get(move.group) else return false
  receiver = site.volumes.get(move.to) else return false
  not group.is_pinned
    and move.to != group.home
    and (every other in earlier { other.group != move.group })
    and bytes_after(site, earlier, move.to) + group.needs.bytes <= receiver.limit.bytes
    and files_after(site, earlier, move.to) + group.needs.files <= receiver.limit.files
}

spec fn every_step_is_safe(site: Site, moves: [Move]) -> Bool {
  every step in 0..moves.size { may_follow(site, moves[..step], moves[step]) }
}

// This goes by what each step leaves on its receiver, and not by the room that it asked for.
spec fn overfills_no_receiver(site: Site, moves: [Move]) -> Bool {
  every step, move in moves {
    site.volumes.get(move.to) is some(receiver)
      and bytes_after(site, moves[..step + 1], move.to) <= receiver.limit.bytes
      and files_after(site, moves[..step + 1], move.to) <= receiver.limit.files
  }
}

// At each step's peak, the receiver's disk holds all that it has gained, with 4 KiB for each file.
spec fn fits_every_disk(site: Site, moves: [Move]) -> Bool {
  every step in 0..moves.size { fits_its_disk(site, moves[..step], moves[step]) }
}

spec fn fits_its_disk(site: Site, earlier: [Move], move: Move) -> Bool {
  group = site.groups.get(move.group) else return false
  receiver = site.volumes.get(move.to) else return false
  room = receiver.disk_room else return true
  bytes = bytes_after(site, earlier, move.to) + group.needs.bytes - receiver.used.bytes
  files = files_after(site, earlier, move.to) + group.needs.files - receiver.used.files
  bytes + files * 4_096 <= room
}

spec fn leaves_none_worse(site: Site, moves: [Move]) -> Bool {
  every at, volume in site.volumes {
    bytes_after(site, moves, at) <= max(volume.used.bytes, volume.target.bytes)
      and files_after(site, moves, at) <= max(volume.used.files, volume.target.files)
  }
}

pub type Plan { pub readonly site: Site, pub readonly moves: List<Move> }
  // Each step takes a group that's free to move, once, to a volume that has room for it by then.
  claim every_step_is_safe(@site, @moves)
  claim fits_every_disk(@site, @moves)
  // The harms that a rebalancer must never do are to take a volume over a limit, and to end up
  // crowding one, or adding to its crowding.
  claim overfills_no_receiver(@site, @moves)
  claim leaves_none_worse(@site, @moves)

pub fn Plan.checked(site: Site, moves: [Move]) -> Plan? {
  claim (result is not none)
    == (every_step_is_safe(site, moves)
      and fits_every_disk(site, moves)
      and leaves_none_worse(site, moves))
  claim if result is some(plan) { plan.site == site and plan.moves == moves }

  var loads = site.loads(), moved = Set<Size>()
  for step, move in moves {
    invariant are_loads_after(site, moves[..step], loads)
    invariant every group: Size {
      moved.has(group) == any other in moves[..step] { other.group == group }
    }

    invariant every_step_is_safe(site, moves[..step]) and fits_every_disk(site, moves[..step])

    group = try site.groups.get(move.group)
    receiver = try site.volumes.get(move.to)
    if group.is_pinned or move.to == group.home or moved.has(move.group) { return none }
    if not receiver.can_receive(loads[move.to], group.needs) { return none }
    site.make(move, edit loads)
    moved.add(move.group)
  }

  if not site.allows_ending_with(loads) { return none }
  Plan { site, moves }
}

// Each volume's load when all the moves have been made.
pub fn Plan.final_loads(self) -> List<Load> {
  claim result.size == @site.volumes.size and are_loads_after(@site, @moves, result)

  var loads = @site.loads()
  for step, move in @moves {
    invariant are_loads_after(@site, @moves[..step], loads)

    @site.make(move, edit loads)
  }

  loads
}

pub fn Plan.relieves_all(self) -> Bool {
  claim result == every at, volume in @site.volumes {
    bytes_after(@site, @moves, at) <= volume.target.bytes
      and files_after(@site, @moves, at) <= volume.target.files
  }

  loads = @final_loads()
  every at, volume in @site.volumes { loads[at].is_within(volume.target) }
}
