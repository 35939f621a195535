import ./sites { group, move, volume }

// Volume 0 is short of space and volume 1 of file slots. Group 1 only fits once group 0 has gone.
fn crossed() -> Site {
  Site {
    volumes: [volume(98, 20), volume(20, 90)],
    groups: [group(0, 40, 5), group(1, 10, 30), group(0, 1, 1, is_pinned: true)],
  }
}

test "the order of the moves matters" {
  plan = Plan.checked(crossed(), [move(0, 1), move(1, 0)]) else panic("this order fits")
  expect plan.final_loads() == [Load { bytes: 68, files: 46 }, Load { bytes: 50, files: 66 }]
  expect plan.relieves_all()
  expect Plan.checked(crossed(), [move(1, 0), move(0, 1)]) is none
}

test "doing nothing is safe, but relieves nothing" {
  expect Plan.checked(crossed(), []) is some(plan) and not plan.relieves_all()
}

test "a plan can't stop with a volume more crowded than it was" {
  expect Plan.checked(crossed(), [move(0, 1)]) is none
}

test "a pinned group, a second move, a move home and an unknown place are refused" {
  extra = each(move(2, 1), move(1, 0), move(2, 0), move(3, 1), move(2, 2))
  expect Plan.checked(crossed(), [move(0, 1), move(1, 0), extra]) is none
}

test "a step may fill a volume exactly, counting what it only needs meanwhile" {
  files = each(9, 10)
  site = Site { ..crossed(), groups: [group(0, 40, files), group(1, 10, 30)] }
  expect (Plan.checked(site, [move(0, 1), move(1, 0)]) is not none) == (files == 9)
}

test "a step may fill the receiver's disk exactly, with a block for each file" {
  room = 40 + 6 * 4_096 - each(0, 1)
  site = Site {
    volumes: [volume(98, 20), Volume { ..volume(0, 0), disk_room: room }],
    groups: [group(0, 40, 5)],
  }

  expect (Plan.checked(site, [move(0, 1)]) is not none) == (room == 40 + 6 * 4_096)
}
