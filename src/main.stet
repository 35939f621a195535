// rebalance: relieves crowded volumes by moving project folders between them.
import cli
import io
import unix { FileControl }
import ./applying
import ./copying
import ./jobs { Jobs }
import ./moving
import ./options { Options }
import ./plan { Plan }
import ./planner
import ./preview
import ./record
import ./survey { Percent, Survey }
import ./switching
import ./volumes { Volume }

// The steps that change a project are only reached through the functions whose claims guard them.
claim never uses applying.apply except [rebalance]
claim never uses moving.Mover.move except [applying.apply]
claim never uses switching.begin except [moving.Mover.move]
claim never uses switching.Switch.commit except [moving.Mover.move]

claim never uses switching.Switch.finish except [
  moving.Mover.move,
  switching.Switch.finish_after_crash,
]

claim never uses copying.copy_group except [moving.Mover.move]
claim never uses switching.Switch.finish_after_crash except [switching.recover]
claim never uses switching.Switch.undo except [switching.recover]

// The same goes for each step on the way to removing the originals.
claim never uses switching.Switch.discard_originals except [switching.Switch.finish]
claim never uses record.advance except [switching.Switch.commit, switching.Switch.discard_originals]

claim never uses switching.Switch.clear except [
  switching.Switch.discard_originals,
  switching.recover,
]

claim never uses switching.remove_folder except [switching.Switch.clear, switching.Switch.undo]

// Nothing else changes a file. Of these, only the last three remove one.
claim never uses files except [
  files.read,
  jobs.output_of,
  io.Folder.open_to_edit,
  io.Folder.lock,
  io.Folder.sync,
  io.Folder.rename_new,
  copying.copy_group,
  copying.make_link,
  record.create,
  record.advance,
  record.remove,
  record.remove_draft,
  switching.remove_folder,
]

claim never uses FileControl.remove_in except [
  record.remove,
  record.remove_draft,
  switching.remove_folder,
]

claim never uses FileControl.remove_folder_in except [
  record.remove,
  record.remove_draft,
  switching.remove_folder,
]

claim never uses programs except [jobs.output_of]

table Outcome   | exit_code: u8 {
  relieved      | 0
  failed        | 1
  still_crowded | 3
}

data Unfinished { volume: Text }

Unfinished is Shown {
  fn text(self) -> LogLine {
    "a move to {@volume} is under way or was interrupted. If it was interrupted, use --apply"
  }
}

fn run(given: Options) -> Outcome {
  // A preview changes nothing, unless the operator's own program for listing jobs does.
  claim if not given.apply { rebalance never called }
  claim never uses files except [files.read, jobs.output_of, rebalance]
  claim before rebalance(_, _, _, must_ask) { must_ask or given.yes }

  // Every list that the operator gave is among those that are read.
  claim before Jobs.refresh(running, _) { identical(running.source, given.job_source()) }

  // No other program is run.
  claim before jobs.output_of(program) {
    any named in given.jobs_programs { identical(named, program) }
  }

  all = volumes.resolve(given.limits())
  var running = Jobs(given.job_source())
  if given.apply {
    return rebalance(all, given.target, running, must_ask: not given.yes)
  }

  (_, chosen) = show_plan(all, given.target, edit running)
  outcome_of(chosen)
}

fn rebalance(all: [Volume], target: Percent, take running: Jobs, must_ask: Bool) -> Outcome {
  claim before applying.apply(_, _, _) { not must_ask or confirm returned true }

  // It's the plan that was shown that's applied, once.
  claim applying.apply.calls.size <= 1 and show_plan.calls.size <= 1
  claim before applying.apply(found, chosen, _) {
    last show_plan returned shown and identical(shown, (found, chosen))
  }

  claim before confirm { show_plan returned _ }

  _locks = all.map(applying.lock)
  applying.recover(all)
  (found, chosen) = show_plan(all, target, edit running)
  if chosen.moves.is_empty() { return outcome_of(chosen) }
  if must_ask and not confirm() { return :still_crowded }

  io.write_stdout("\n")
  if applying.apply(found, chosen, running) { outcome_of(chosen) } else { :failed }
}

fn show_plan(all: [Volume], target: Percent, edit running: Jobs) -> (Survey, Plan) {
  // The plan is for the site that was found, and it's the one that was shown.
  claim if succeeds {
    identical(result.0.volumes, all) and result.1.site == result.0.site
  }

  claim if succeeds {
    last survey.make(_, target, _) returned found and identical(found, result.0)
  }

  claim if succeeds {
    any preview.text(_, choice) returned shown {
      choice.plan == result.1 and io.write_stdout(shown) returned _
    }
  }

  // It moves no project that's known to have a job.
  claim if succeeds {
    every move in result.1.moves {
      home = all[result.0.site.groups[move.group].home]
      every name in result.0.details[move.group].projects { not running.is_busy(home, name) }
    }
  }

  for volume in all {
    top = io.Folder.open_to_read(volume.path)
    if record.stage_on(top) is not none { fail Unfinished { volume: volume.name() } }
    for name in record.leftovers(top) {
      Log.line("rebalance: an earlier move left {volume.path_of(name)}")
    }
  }

  found = survey.make(all, target, edit running)
  for name in running.unknown_names() {
    Log.line("rebalance: the job list names {name}, which isn't on any of these volumes")
  }

  choice = planner.choose(found.site)
  io.write_stdout(preview.text(found, choice))
  (found, choice.plan)
}

fn confirm() -> Bool {
  io.write_stdout("Make these moves? [y/N] ")
  answer = (io.read_stdin_line(max_line_bytes: 1_000) else []).trim().lower_ascii()
  if answer == "y".bytes or answer == "yes".bytes { return true }
  io.write_stdout("Nothing was moved.\n")
  false
}

fn outcome_of(chosen: Plan) -> Outcome {
  if chosen.relieves_all() { :relieved } else { :still_crowded }
}

fn main() -> u8 {
  given = cli.read<Options>("rebalance") catch e { return cli.report(e) }
  outcome = run(given) catch e { return io.report(Outcome.failed.exit_code, "rebalance: {e}") }
  outcome.exit_code
}
