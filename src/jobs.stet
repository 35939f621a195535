// Which projects have a running job. The operator supplies lists with a line for each job, which
// is the name of a project, or an absolute path that the job uses.
import cli
import exec
import io
import system
import ./volumes { Volume }

pub data Source { files: List<Path> = [], programs: List<cli.Setting> = [] }

// A project that has been busy stays so for the whole run, since a list can look empty while it's
// being rewritten, and a pipe can only be read once.
pub type Jobs {
  pub readonly source: Source,
  busy: Set<Text> = Set(),
  unknown_names: Set<Text> = Set(),
  resolved: Set<Text> = Set(),  // the paths that this refresh has already followed
}

pub type BadList = unclear_line(Text) | program_failed(Text)

pub BadList is Shown {
  fn text(self) -> LogLine {
    match self {
      :unclear_line(line) => "the job {line} is neither a project's name nor an absolute path"
      :program_failed(why) => "couldn't list the running jobs: {system.unquoted_line(why)}"
    }
  }
}

pub fn Jobs.new(take source: Source) -> Jobs { Jobs { source } }

// As of the last `refresh`.
pub fn Jobs.is_busy(self, volume: Volume, project: Str) -> Bool {
  @busy.has(volume.path_of(project))
}

// The names on the list that aren't on any volume, which may be mistakes.
pub fn Jobs.unknown_names(self) -> List<Text> { @unknown_names.keys() }

pub fn Jobs.refresh(edit self, volumes: [Volume]) {
  // Every list that was given is read, and counts.
  claim if succeeds {
    every file in @source.files {
      any io.read(path, _) returned list {
        identical(path, file) and Jobs.mark_list(_, list, volumes) returned _
      }
    }
  }

  claim if succeeds {
    every program in @source.programs {
      any output_of(asked) returned list {
        identical(asked, program) and Jobs.mark_list(_, list, volumes) returned _
      }
    }
  }

  @resolved = Set()
  source = @source
  for file in source.files { @mark_list(io.read(file), volumes) }
  for program in source.programs {
    if is_on_a_volume(program.text(), volumes) {
      fail BadList.program_failed("{program.text()} is on a volume, where users could change it")
    }

    @mark_list(output_of(program), volumes)
  }
}

fn Jobs.mark_list(edit self, list: [u8], volumes: [Volume]) {
  text = system.decode_file_name(list)
  for line in text.lines() {
    if line.is_blank() { continue }

    // Spaces at the end of a line are usually padding, but a name can have them too.
    (padded, job) = (line.trim_start(), line.trim())
    var was_found = @mark_job(job, volumes)
    if padded != job and @mark_job(padded, volumes) { was_found = true }
    if not was_found and not job.starts_with("/") { @unknown_names.add(job) }
  }
}

// A bare name counts if any folder of PATH has it on a volume.
fn is_on_a_volume(program: Str, volumes: [Volume]) -> Bool {
  places: List<Text> = if program.contains("/") {
    [program]
  } else {
    search_path = Env.get("PATH") else return false
    search_path.split(':').map(folder => "{if folder.is_empty() { "." } else { folder }}/{program}")
  }

  places.any(place => {
    path = system.any_path(place)
    is_there = io.exists(path) catch io.Error { reason: :denied, .. } { false }
    is_there and volumes.any(volume => io.is_within(path, volume.path))
  })
}

fn command_for(program: cli.Setting) -> exec.Command { "{program.setting()}" }

fn output_of(program: cli.Setting) -> List<u8> {
  claim before exec.run(command) { identical(command, command_for(program)) }
  claim never uses programs except [exec.run]

  run = exec.run(command_for(program), timeout: 5m) catch e { fail BadList.program_failed("{e}") }
  copy run.output_if_ok() else fail BadList.program_failed("{program.text()} failed")
}

// Returns whether the job's folder exists.
fn Jobs.mark_job(edit self, job: Str, volumes: [Volume]) -> Bool {
  if job.starts_with("/") { return @mark_path(job, volumes) }
  if job.contains("/") { fail BadList.unclear_line(job) }

  var was_found = false
  for volume in volumes {
    if @mark_path(volume.path_of(job), volumes) { was_found = true }
  }

  was_found
}

// Marks each project that the path passes through, whatever links it takes to get there. Returns
// false if the path's end is missing, as when a job has removed its own working folder.
fn Jobs.mark_path(edit self, path: Str, volumes: [Volume]) -> Bool {
  var so_far = ""
  for name in path.split('/') {
    if name.is_empty() { continue }
    so_far += "/{name}"
    if @resolved.has(so_far) { continue }
    real_path = io.real_path(system.any_path(so_far)) catch io.Error {
      reason: :missing | :not_folder,
      ..,
    } {
      return false
    }

    @resolved.add(so_far)
    for volume in volumes {
      below = real_path.strip_prefix(volume.path_of("")) else continue
      @busy.add(volume.path_of(below.cut('/').0))
    }
  }

  true
}
