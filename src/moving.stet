// Makes one step of a plan. The site may have changed since the plan was made, so each step checks
// the jobs, the ties and the room again.
import file_details
import io
import ./copying { Side }
import ./jobs { Jobs }
import ./load { Load }
import ./manifest { Manifest }
import ./plan
import ./record
import ./scan
import ./switching { Ending }
import ./verifying
import ./volumes { Volume }

// A disk stores a file in whole blocks, which are usually this large.
const block_bytes = 4_096

pub type Refusal = job_started | obstacle(Text) | no_room(Text) | open_for_writing(Text) | changed

pub Refusal is Shown {
  fn text(self) -> LogLine {
    match self {
      :job_started => "a job has started there"
      :obstacle(path) => "{path} now has a hard link elsewhere, or can't be copied"
      :no_room(volume) => "{volume} doesn't have room for it now"
      :open_for_writing(path) => "{path} is open for writing"
      :changed => "it changed while it was being copied"
    }
  }
}

// What a volume held when it was last counted, plus what it has been sent since. A count is already
// as old as the time that it took, so it's used for that long again. That keeps a run of small
// moves from counting a huge volume for each one.
type Count { used: Load, expires: MonotonicTime }

pub type Mover {
  pub readonly volumes: List<Volume>,
  pub readonly jobs: Jobs,
  counts: Map<Size, Count> = Map(),
}

pub fn Mover.new(all: [Volume], take running: Jobs) -> Mover {
  Mover { volumes: all, jobs: running }
}

pub data Moved { new_paths: List<Text>, ending: Ending }

// `from` and `to` are positions among the volumes. If this fails, it may leave a move for
// `switching.recover`.
pub fn Mover.move(edit self, projects: [Text], from: Size, to: Size) -> Moved {
  claim before switching.begin(_, _, _) {
    last Manifest.first_obstacle returned none and last Mover.reserve returned true
  }

  claim before switching.Switch.commit(_) {
    verifying.verify returned _
      and last Manifest.is_unchanged_in returned true
      and last Mover.has_job returned false
  }

  claim before switching.Switch.finish(_, _) { switching.Switch.commit returned _ }

  (source, receiver) = (@volumes[from], @volumes[to])
  if @has_job(source, projects) { fail Refusal.job_started }
  originals = Side.open(source, projects)
  listed = manifest.list(originals.top, projects)
  if listed.first_obstacle(file_details.metadata_of(originals.top).device) is some(entry) {
    fail Refusal.obstacle(originals.top.name_of(entry.path(projects)))
  }

  if not @reserve(to, listed.size().plus(record.room_for(source, projects))) {
    fail Refusal.no_room(receiver.name())
  }

  switch = switching.begin(source, receiver, projects)
  copying.copy_group(listed, originals, switch.copies())
  verifying.verify(listed, originals, switch.copies())

  // The slowest checks come first, so that the job list is as fresh as it can be.
  if first_being_written(listed, originals) is some(path) { fail Refusal.open_for_writing(path) }
  if not listed.is_unchanged_in(manifest.list(originals.top, projects)) { fail Refusal.changed }
  if @has_job(source, projects) { fail Refusal.job_started }

  switch.commit()
  Moved { new_paths: switch.new_paths(), ending: switch.finish(listed) }
}

fn Mover.has_job(edit self, volume: Volume, projects: [Text]) -> Bool {
  claim if succeeds {
    result == any name in projects { @jobs.is_busy(volume, name) }
  }

  @jobs.refresh(@volumes)
  projects.any(name => @jobs.is_busy(volume, name))
}

// Returns whether the volume has room for `needs`, and if so, counts that room as taken.
fn Mover.reserve(edit self, to: Size, needs: Load) -> Bool {
  receiver = @volumes[to]
  used = match @counts.get(to) {
    some(count)
      if Clock.monotonic() < count.expires and plan.has_room(count.used, needs, receiver.limit) =>
        count.used
    else => @recount(to)
  }

  if not plan.has_room(used, needs, receiver.limit) { return false }
  disk = receiver.disk_space()
  if disk.total > 0 and needs.bytes + needs.files * block_bytes > disk.available { return false }
  if disk.files > 0 and needs.files > disk.files_free { return false }

  if edit @counts.get(to) is some(count) { count.used = used.plus(needs) }
  true
}

fn Mover.recount(edit self, volume: Size) -> Load {
  started = Clock.monotonic()
  used = scan.volume(io.Folder.open_to_read(@volumes[volume].path)).used
  ended = Clock.monotonic()
  @counts[volume] = Count { used, expires: ended + (ended - started) }
  used
}

// Only a local disk can tell, so this is no substitute for the job list.
fn first_being_written(listed: Manifest, originals: Side) -> Text? {
  for entry in listed.entries {
    if entry.found.kind is not :file or entry.same_file_as is not none { continue }
    path = entry.path(originals.folders)
    if originals.top.is_open_for_writing(path) == true { return originals.top.name_of(path) }
  }

  none
}
