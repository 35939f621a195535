// The command line.
import cli
import settings
import ./jobs
import ./load { Load, max_amount }
import ./survey { Percent }

// Relieves crowded volumes by moving project folders. Without --apply, it only shows the plan.
pub data Options {
  // a folder of projects and its limits, as in /scratch 500T 80M
  volumes: List<(cli.File, ByteLimit, FileLimit)>,
  // a project's name or a path on each line, for each running job
  jobs: List<cli.File>,
  jobs_programs: List<cli.Setting>,  // a program that prints such a list
  target: Percent = 90,              // how full a volume may be before it's crowded
  apply: Bool,                       // make the moves, after showing them and asking
  yes: Bool,                         // with --apply, don't ask
}
  where volumes.size >= 2, "--volume is needed at least twice",
    apply or not yes, "--yes only goes with --apply",
    jobs.size + jobs_programs.size > 0,
    "--jobs or --jobs-program is needed (if nothing is running, give --jobs /dev/null)"

pub Options is cli.Cli {
  volumes as "--volume FOLDER BYTES FILES",
  jobs as "--jobs FILE",
  jobs_programs as "--jobs-program PROGRAM",
  target as "--target PERCENT"
}

pub fn Options.limits(self) -> List<(Path, Load)> {
  @volumes.map(((folder, bytes, files)) => (folder.path(), Load { bytes: bytes.n, files: files.n }))
}

pub fn Options.job_source(self) -> jobs.Source {
  claim result.files.size == @jobs.size and identical(result.programs, @jobs_programs)
  claim every at, file in @jobs { identical(result.files[at], file.path()) }

  jobs.Source { files: @jobs.map(file => file.path()), programs: @jobs_programs }
}

type Limit = Int where 1 <= it <= max_amount

// K, M, G, T and P are powers of 1,024 for bytes, and of 1,000 for files.
pub data ByteLimit { n: Limit }
pub data FileLimit { n: Limit }

pub ByteLimit is Shown, FromText {
  misfit = "must be a size from 1 to 2048P, such as 500T"
  fn text(self) -> Text { "{@n}" }
  fn read(text: Str) -> ByteLimit? {
    ByteLimit { n: try Limit.of(try settings.SizeBase.binary.parse_size(text)) }
  }
}

pub FileLimit is Shown, FromText {
  misfit = "must be a count of at least 1, such as 80M"
  fn text(self) -> Text { "{@n}" }
  fn read(text: Str) -> FileLimit? {
    FileLimit { n: try Limit.of(try settings.SizeBase.decimal.parse_size(text)) }
  }
}

expect ByteLimit.read("1.5K") == ByteLimit { n: 1_536 } and ByteLimit.read("0") is none
expect FileLimit.read("80M") == FileLimit { n: 80_000_000 } and FileLimit.read("-1") is none
