// rebalance: relieves crowded volumes by moving project folders between them.
import cli
import io
import ./jobs { Jobs }
import ./options { Options }
import ./planner
import ./preview
import ./survey
import ./volumes

table Outcome   | exit_code: u8 {
  relieved      | 0
  failed        | 1
  still_crowded | 3
}

fn run(given: Options) -> Outcome {
  all = volumes.resolve(given.limits())
  var running = Jobs(given.job_source())
  found = survey.make(all, given.target, edit running)
  for name in running.unknown_names() {
    Log.line("rebalance: the job list names {name}, which isn't on any of these volumes")
  }

  choice = planner.choose(found.site)
  io.write_stdout(preview.text(found, choice))
  if choice.plan.relieves_all() { :relieved } else { :still_crowded }
}

fn main() -> u8 {
  given = cli.read<Options>("rebalance") catch e { return cli.report(e) }
  outcome = run(given) catch e { return io.report(Outcome.failed.exit_code, "rebalance: {e}") }
  outcome.exit_code
}
