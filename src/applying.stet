// Carries out a plan, and reports on each step.
import io
import system
import ./jobs { Jobs }
import ./moving { Mover }
import ./plan { Plan }
import ./preview
import ./survey { Survey }
import ./switching { Ending }
import ./volumes { Volume }

pub data InUse { volume: Text }

pub InUse is Shown {
  fn text(self) -> LogLine { "another run is rebalancing {@volume}" }
}

pub data Stuck { volume: Text, cause: LogLine }

pub Stuck is Shown {
  fn text(self) -> LogLine {
    "couldn't finish or undo the move to {@volume}: {@cause}. Mend that, and use --apply again"
  }
}

pub fn lock(volume: Volume) -> io.Lock {
  io.Folder.open_to_edit(volume.path).lock(wait: 0s) catch io.Error { reason: :busy, .. } {
    fail InUse { volume: volume.name() }
  }
}

// Finishes or undoes any move that's unfinished.
pub fn recover(all: [Volume]) {
  for receiver in all {
    found = switching.recover(receiver, all) catch e {
      fail Stuck { volume: receiver.name(), cause: "{e}" }
    }

    recovery = found else continue
    names = system.unquoted_line(preview.names(recovery.projects))
    if recovery.ending is :undone {
      Log.line("rebalance: undid the unfinished move of {names}")
    } else {
      Log.line("rebalance: completed the unfinished move of {names}")
    }

    report_kept(recovery.ending)
  }
}

// Returns whether all of the moves were made. It stops at the first that isn't, since the later
// ones may rely on the room that it would have made.
pub fn apply(found: Survey, chosen: Plan, take running: Jobs) -> Bool {
  proved require chosen.site == found.site

  // The moves are the plan's own, in its order, and each waits for those before it to finish.
  claim before Mover.move(_, projects, from, to) {
    chosen.moves.get(Mover.move.calls.size) is some(move)
      and projects == found.details[move.group].projects
      and from == chosen.site.groups[move.group].home
      and to == move.to
      and has_only_finished_moves()
  }

  // They're made on the volumes that were surveyed, with the same job lists.
  claim before Mover.move(mover, _, _, _) {
    identical(mover.volumes, found.volumes) and identical(mover.jobs.source, running.source)
  }

  claim if succeeds {
    result == (Mover.move.calls.size == chosen.moves.size and has_only_finished_moves())
  }

  var mover = Mover(found.volumes, running)
  for at, move in chosen.moves {
    (group, projects) = (found.site.groups[move.group], found.details[move.group].projects)
    (step, names) = (at + 1, preview.names(projects))
    io.write_stdout(
      "Step {step} of {chosen.moves.size}: moving {names}, {preview.amount(group.size)}\n"
    )

    moved = mover.move(projects, group.home, move.to) catch e {
      Log.line("rebalance: stopped at step {step}, {system.unquoted_line(names)}: {e}")
      recover(found.volumes)
      return false
    }

    report_kept(moved.ending)
    for i, path in moved.new_paths {
      old_path = found.volumes[group.home].path_of(projects[i])
      io.write_stdout("  {preview.link(old_path, path)}\n")
    }

    if moved.ending is not :finished { return false }
  }

  io.write_stdout("Done.\n")
  true
}

spec fn has_only_finished_moves() -> Bool {
  Mover.move never failed and every Mover.move returned moved { moved.ending is :finished }
}

fn report_kept(ending: Ending) {
  :finished_keeping(paths) = ending else return
  for path in paths {
    Log.line("rebalance: kept the original in {path}, since it may differ from its copy")
  }
}
