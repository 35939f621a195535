// Which projects have a running job. The operator supplies lists with a line for each job, which
// is the name of a project, or an absolute path that the job uses.
import cli
import exec
import file_details
import io
import system
import ./volumes { Volume }

pub data Source { files: List<Path> = [], programs: List<cli.Setting> = [] }

// A project that has been busy stays so for the whole run, since a list can look empty while it's
// being rewritten, and a pipe can only be read once.
pub type Jobs {
  pub readonly source: Source,
  busy: Set<Text> = Set(),
  unknown_names: Set<Text> = Set(),
  resolved: Map<Text, Text> = Map(),  // where the paths that this refresh has followed lead
}

pub type BadList = unclear_line(Text) | program_failed(Text)

pub BadList is Shown {
  fn text(self) -> LogLine {
    match self {
      :unclear_line(line) => "the job {line} is neither a project's name nor an absolute path"
      :program_failed(why) => "couldn't list the running jobs: {system.unquoted_line(why)}"
    }
  }
}

pub fn Jobs.new(take source: Source) -> Jobs { Jobs { source } }

// As of the last `refresh`.
pub fn Jobs.is_busy(self, volume: Volume, project: Str) -> Bool {
  @busy.has(volume.path_of(project))
}

// The names on the list that aren't on any volume, which may be mistakes.
pub fn Jobs.unknown_names(self) -> List<Text> { @unknown_names.keys() }

pub fn Jobs.refresh(edit self, volumes: [Volume]) {
  // Every list that was given is read, and counts.
  claim if succeeds {
    every file in @source.files {
      any io.read(path, _) returned list {
        identical(path, file) and Jobs.mark_list(_, list, volumes) returned _
      }
    }
  }

  claim if succeeds {
    every program in @source.programs {
      any output_of(asked) returned list {
        identical(asked, program) and Jobs.mark_list(_, list, volumes) returned _
      }
    }
  }

  @resolved = Map()
  source = @source
  for file in source.files { @mark_list(io.read(file), volumes) }
  for program in source.programs {
    if is_on_a_volume(program.text(), volumes) {
      fail BadList.program_failed("{program.text()} is on a volume, where users could change it")
    }

    @mark_list(output_of(program), volumes)
  }
}

fn Jobs.mark_list(edit self, list: [u8], volumes: [Volume]) {
  // No line is skipped, unless it's blank.
  claim if succeeds {
    every line in system.decode_file_name(list).lines() {
      line.is_blank() or Jobs.mark_job(_, line.trim(), volumes) returned _
    }
  }

  text = system.decode_file_name(list)
  for line in text.lines() {
    if line.is_blank() { continue }

    // Spaces around a line are usually padding, but a name can have them too.
    (job, unindented) = (line.trim(), line.trim_start())
    var was_found = @mark_job(job, volumes)
    if unindented != job and @mark_job(unindented, volumes) { was_found = true }
    if job.starts_with("/") { continue }
    if line != unindented and @mark_job(line, volumes) { was_found = true }
    if not was_found { @unknown_names.add(job) }
  }
}

// A bare name counts if any folder of PATH has it on a volume.
fn is_on_a_volume(program: Str, volumes: [Volume]) -> Bool {
  places: List<Text> = if program.contains("/") {
    [program]
  } else {
    search_path = Env.get("PATH") else return false
    search_path.split(':').map(folder => "{if folder.is_empty() { "." } else { folder }}/{program}")
  }

  places.any(place => {
    path = system.any_path(place)
    is_there = io.exists(path) catch io.Error { reason: :denied, .. } { false }
    is_there and volumes.any(volume => io.is_within(path, volume.path))
  })
}

fn command_for(program: cli.Setting) -> exec.Command { "{program.setting()}" }

fn output_of(program: cli.Setting) -> List<u8> {
  claim before exec.run(command) { identical(command, command_for(program)) }
  claim never uses programs except [exec.run]

  run = exec.run(command_for(program), timeout: 5m) catch e { fail BadList.program_failed("{e}") }
  copy run.output_if_ok() else fail BadList.program_failed("{program.text()} failed")
}

// Returns whether the job's folder exists.
fn Jobs.mark_job(edit self, job: Str, volumes: [Volume]) -> Bool {
  if job.starts_with("/") { return @mark_path(job, volumes) }
  if job.contains("/") or job is "." | ".." { fail BadList.unclear_line(job) }

  var was_found = false
  for volume in volumes {
    if @mark_path(volume.path_of(job), volumes) { was_found = true }
  }

  was_found
}

// Marks each project that the path passes through, whatever links it takes to get there. Returns
// false if the path's end is missing, as when a job has removed its own working folder.
fn Jobs.mark_path(edit self, path: Str, volumes: [Volume]) -> Bool {
  var folder = ""
  for name in path.split('/') {
    if name.is_empty() { continue }
    folder = @mark_step(folder, name, volumes) else return false
  }

  true
}

// Follows one name from a folder, and returns where it leads. Neither path has a link in it.
fn Jobs.mark_step(edit self, folder: Str, name: Str, volumes: [Volume]) -> Text? {
  path = "{folder}/{name}"
  if @resolved.get(path) is some(known) { return known }
  is_link = (try file_details.metadata(system.any_path(path), follow: false)).kind is :link
  found: Text? = if is_link or name is "." | ".." { real_path_of(path) } else { path }

  // A link may cross a project on its way to somewhere else, or to nowhere.
  if is_link {
    target = system.decode_file_name(file_details.link_target(system.any_path(path)))
    _ = @mark_path(if target.starts_with("/") { target } else { "{folder}/{target}" }, volumes)
  }

  real_path = try found
  for volume in volumes {
    below = real_path.strip_prefix(volume.path_of("")) else continue
    @busy.add(volume.path_of(below.cut('/').0))
  }

  @resolved[path] = real_path
  real_path
}

// The root is "". This fails on a loop of links, so `mark_step` never follows one.
fn real_path_of(path: Str) -> Text? {
  found = io.real_path(system.any_path(path)) catch io.Error {
    reason: :missing | :not_folder,
    ..,
  } {
    return none
  }

  found.trim_suffix("/")
}
