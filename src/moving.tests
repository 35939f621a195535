import exec { FakeExec, FakeStreams, Scripts }
import sockets { FakeSignals }
import system { FakeDisk }
import tasks
import unix { FakeProcess }
import ./disks { hard_link, put }

with Fs, Disk, FileInfo, FileControl = FakeDisk.new()
with Exec, Scripts = FakeExec.new(), Net = FakeStreams.new()
with Process = FakeProcess.new(), Signals = FakeSignals.new()

// p and q share a file. Together they have 500 bytes in 3 files.
fn mover() -> Mover {
  put("/a/p/x", "x".repeat(500))
  hard_link("/a/p/x", "/a/q/y")
  put("/etc/jobs", "")
  io.make_folders("/b")
  limit = Load { bytes: 1_000, files: 10 }
  Mover(volumes.resolve([("/a", limit), ("/b", limit)]), Jobs(jobs.Source { files: ["/etc/jobs"] }))
}

test "a group moves" {
  var steps = mover()
  expect steps.move(["p", "q"], 0, 1) == Moved { new_paths: ["/b/p", "/b/q"], ending: :finished }
  expect io.is_same_file("/a/p/x", "/b/q/y")
}

test "a move waits for files that have just changed, and only for those" {
  var steps = mover()
  is_recent = each(true, false)
  if not is_recent { _ = tasks.sleep(1m) }
  started = Clock.monotonic()
  expect steps.move(["p", "q"], 0, 1).ending == :finished
  expect (Clock.monotonic() - started >= 2s) == is_recent
}

test "a job or a tie that's new since the plan stops the move before it writes anything" {
  var steps = mover()
  if each(true, false) {
    put("/etc/jobs", "q")
    expect steps.move(["p", "q"], 0, 1) fails Refusal.job_started
  } else {
    hard_link("/a/p/x", "/a/r/z")
    expect steps.move(["p", "q"], 0, 1) fails Refusal.obstacle("/a/p/x")
  }

  expect io.list_names("/b").is_empty()
}

test "a project that has become a mount point since the plan stays" {
  var steps = mover()
  put("/a/r/x", "")
  Fs.mount("/a/r")
  expect steps.move(["r"], 0, 1) fails Refusal.obstacle("/a/r")
}

test "a move may fill the receiver to either limit, but not past it" {
  var steps = mover()
  needs = record.room_for(steps.volumes[0], ["p", "q"]).plus(Load { bytes: 500, files: 3 })
  extra = each(Load {}, Load { bytes: 1 }, Load { files: 1 })
  put("/b/filler", "x".repeat(1_000 - needs.bytes + extra.bytes))
  for i in 1..10 - needs.files + extra.files { put("/b/{i}", "") }
  if extra == Load {} {
    expect steps.move(["p", "q"], 0, 1).ending == :finished
  } else {
    expect steps.move(["p", "q"], 0, 1) fails Refusal.no_room("/b")
  }
}

test "a move that's within the limits but not the disk is refused" {
  var steps = mover()
  Fs.free_bytes = 5_000
  expect steps.move(["p", "q"], 0, 1) fails Refusal.no_room("/b")
}

test "a recent count includes what has been sent since, and is checked before a refusal" {
  var steps = mover()
  steps.counts[1] = Count { used: Load {}, expires: Clock.monotonic() + 1h }
  expect steps.reserve(1, Load { bytes: 600 })
  put("/b/sent", "x".repeat(600))
  expect not steps.reserve(1, Load { bytes: 600 })

  steps.counts[1] = Count { used: Load { bytes: 1_000 }, expires: Clock.monotonic() + 1h }
  expect steps.reserve(1, Load { bytes: 400 })
}

test "a count that has expired isn't used" {
  var steps = mover()
  steps.counts[1] = Count { used: Load {}, expires: Clock.monotonic() }
  put("/b/theirs", "x".repeat(600))
  expect not steps.reserve(1, Load { bytes: 600 })
}

test "a project with a file that's open for writing stays" {
  var steps = mover()
  still_open = io.open_to_write("/a/q/y")
  expect steps.move(["p", "q"], 0, 1) fails Refusal.open_for_writing("/a/p/x")
  still_open.close()
}

test "a link that has been given a name at another depth since the plan stops the move" {
  var steps = mover()
  copying.make_link(io.Folder.open_to_edit("/a"), "p/link", "../r")
  hard_link("/a/p/link", "/a/q/deeper/link")
  expect steps.move(["p", "q"], 0, 1) fails verifying.Mismatch { path: "/a/q/deeper/link", .. }
}

test "a project with the longest name moves, although that name is taken" {
  var steps = mover()
  name = "n".repeat(255)
  put("/a/{name}/x", "mine")
  put("/b/{name}", "")
  expect steps.move([name], 0, 1).ending == :finished
  expect io.read_text(system.any_path("/a/{name}/x")) == "mine"
}
