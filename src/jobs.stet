// Which projects have a running job. The operator supplies lists with a line for each job, which
// is the name of a project, or an absolute path that the job uses.
import cli
import exec
import io
import system
import ./trails { Trail }
import ./volumes { Volume }

pub data Source { files: List<Path> = [], programs: List<cli.Setting> = [] }

// A project that has been busy stays so for the whole run, since a list can look empty while it's
// being rewritten, and a pipe can only be read once.
pub type Jobs {
  pub readonly source: Source,
  busy: Set<Text> = Set(),
  unknown_names: Set<Text> = Set(),
}

pub type BadList = unclear_line(Text) | program_failed(Text)

pub BadList is Shown {
  fn text(self) -> LogLine {
    match self {
      :unclear_line(line) => "the job {line} is neither a project's name nor an absolute path"
      :program_failed(why) => "couldn't list the running jobs: {system.unquoted_line(why)}"
    }
  }
}

pub fn Jobs.new(take source: Source) -> Jobs { Jobs { source } }

// As of the last `refresh`.
pub fn Jobs.is_busy(self, volume: Volume, project: Str) -> Bool {
  @busy.has(volume.path_of(project))
}

// The names on the list that aren't on any volume, which may be mistakes.
pub fn Jobs.unknown_names(self) -> List<Text> { @unknown_names.keys() }

pub fn Jobs.refresh(edit self, volumes: [Volume]) {
  // Every list that was given is read, and counts.
  claim if succeeds {
    every file in @source.files {
      any io.read(path, _) returned list {
        identical(path, file) and Jobs.mark_list(_, list, volumes) returned _
      }
    }
  }

  claim if succeeds {
    every program in @source.programs {
      any output_of(asked) returned list {
        identical(asked, program) and Jobs.mark_list(_, list, volumes) returned _
      }
    }
  }

  source = @source
  for file in source.files { @mark_list(io.read(file), volumes) }
  for program in source.programs {
    if is_on_a_volume(program.text(), volumes) {
      fail BadList.program_failed("{program.text()} is on a volume, where users could change it")
    }

    @mark_list(output_of(program), volumes)
  }
}

fn Jobs.mark_list(edit self, list: [u8], volumes: [Volume]) {
  // No line is skipped, unless it's blank.
  claim if succeeds {
    every line in system.decode_file_name(list).lines() {
      line.is_blank() or follow_job(line.trim(), volumes, _) returned _
    }
  }

  text = system.decode_file_name(list)
  var trail = Trail(volumes)
  for line in text.lines() {
    if line.is_blank() { continue }

    // Spaces around a line are usually padding, but a name can have them too.
    (job, unindented) = (line.trim(), line.trim_start())
    var was_found = follow_job(job, volumes, edit trail)
    if unindented != job and follow_job(unindented, volumes, edit trail) { was_found = true }
    if job.starts_with("/") { continue }
    if line != unindented and follow_job(line, volumes, edit trail) { was_found = true }
    if not was_found { @unknown_names.add(job) }
  }

  @busy.add_all(trail.projects)
}

// A link on a volume counts, wherever it leads. A bare name counts if any folder of PATH has it
// there.
fn is_on_a_volume(program: Str, volumes: [Volume]) -> Bool {
  places: List<Text> = if program.contains("/") {
    [program]
  } else {
    search_path = Env.get("PATH") else return false
    search_path.split(':')
      .map(folder => "{if folder.is_empty() { "." } else { folder }}/{program}")
      .filter(place => is_there(place))
  }

  var trail = Trail(volumes)
  for place in places {
    _ = trail.follow(if place.starts_with("/") { place } else { "{io.real_path(".")}/{place}" })
  }

  trail.has_entered_a_volume
}

fn is_there(path: Str) -> Bool {
  io.exists(system.any_path(path)) catch io.Error { reason: :denied, .. } { false }
}

fn command_for(program: cli.Setting) -> exec.Command { "{program.setting()}" }

fn output_of(program: cli.Setting) -> List<u8> {
  claim before exec.run(command) { identical(command, command_for(program)) }
  claim never uses programs except [exec.run]

  run = exec.run(command_for(program), timeout: 5m) catch e { fail BadList.program_failed("{e}") }
  copy run.output_if_ok() else fail BadList.program_failed("{program.text()} failed")
}

// Returns whether the job's folder exists.
fn follow_job(job: Str, volumes: [Volume], edit trail: Trail) -> Bool {
  if job.starts_with("/") { return trail.follow(job) }
  if job.contains("/") or job is "." | ".." { fail BadList.unclear_line(job) }

  var was_found = false
  for volume in volumes {
    if trail.follow(volume.path_of(job)) { was_found = true }
  }

  was_found
}
