// Makes one step of a plan. The site may have changed since the plan was made, so each step checks
// the jobs, the ties and the room again.
import file_details
import io
import unix { DiskSpace }
import ./copying { Side }
import ./jobs { Jobs }
import ./load { Load }
import ./manifest { Manifest }
import ./plan
import ./record
import ./scan
import ./switching { Ending }
import ./verifying
import ./volumes { Volume }
import ./writers { first_being_written, wait_to_settle }

pub type Refusal = job_started | obstacle(Text) | no_room(Text) | open_for_writing(Text) | changed

pub Refusal is Shown {
  fn text(self) -> LogLine {
    match self {
      :job_started => "a job has started there"
      :obstacle(path) => "{path} now has a hard link elsewhere, or can't be copied"
      :no_room(volume) => "{volume} doesn't have room for it now"
      :open_for_writing(path) => "{path} is open for writing"
      :changed => "it changed while it was being copied"
    }
  }
}

// What a volume held when it was last counted, plus what it has been sent since. A count is already
// as old as the time that it took, so it's used for that long again. That keeps a run of small
// moves from counting a huge volume for each one.
type Count { used: Load, expires: MonotonicTime }

pub type Mover {
  pub readonly volumes: List<Volume>,
  pub readonly jobs: Jobs,
  counts: Map<Size, Count> = Map(),
}

pub fn Mover.new(all: [Volume], take running: Jobs) -> Mover {
  Mover { volumes: all, jobs: running }
}

pub data Moved { new_paths: List<Text>, ending: Ending }

// `from` and `to` are positions among the volumes. If this fails, it may leave a move for
// `switching.recover`.
pub fn Mover.move(edit self, projects: [Text], from: Size, to: Size) -> Moved {
  // It begins with these projects and these volumes, once they're known to have no job and no tie
  // to anything else, and the receiver has room for all of them and for the record.
  claim before switching.begin(source, receiver, names) {
    identical((source, receiver), ((old @volumes)[from], (old @volumes)[to]))
      and names == projects
      and found_no_job(source, projects)
      and last manifest.list(top, projects) returned listed
      and source.was_opened_as(top)
      and last Manifest.first_obstacle(listed, _) returned none
      and last Mover.reserve(_, to, needs) returned true
      and needs == listed.size().plus(record.room_for(source, projects))
  }

  // What's copied is the listing that the room was reserved for, once.
  claim before copying.copy_group(listed, originals, copies) {
    copying.copy_group never called
      and last manifest.list(_, projects) returned reserved
      and reserved == listed
      and Manifest.first_obstacle(listed, _) returned none
      and originals.is_on((old @volumes)[from])
      and originals.folders == projects
      and copies.is_on((old @volumes)[to])
      and any switching.begin returned switch { copies.folders == switch.record.copy_names() }
  }

  // It's that copy which is verified, once any later write to the originals would be noticed.
  claim before verifying.verify(listed, originals, copies) {
    last copying.copy_group(listed, copied_from, copied_to) returned _
      and identical(originals, copied_from)
      and copies.is_on(copied_to.volume)
      and copies.folders == copied_to.folders
      and wait_to_settle(listed, _) returned _
  }

  // It only switches if, since the verification, the same projects were found to have no writer, no
  // change and no job.
  claim before switching.Switch.commit(switch) {
    (any switching.begin returned begun { identical(switch, begun) })
      and verifying.verify returned _
      and after verifying.verify(listed, originals, _) returned _ {
        last first_being_written(listed, side) returned none
          and identical(side, originals)
          and last manifest.list(top, projects) returned later
          and identical(top, originals.top)
          and last Manifest.is_unchanged_in(listed, later, false) returned true
          and found_no_job(originals.volume, projects)
      }
  }

  claim before switching.Switch.finish(switch, listed) {
    last switching.Switch.commit(committed) returned _
      and identical(switch, committed)
      and verifying.verify(listed, _, _) returned _
  }

  claim switching.begin.calls.size <= 1
  claim if succeeds {
    last switching.Switch.finish returned ending and ending == result.ending
  }

  (source, receiver) = (@volumes[from], @volumes[to])
  if @has_job(source, projects) { fail Refusal.job_started }
  originals = Side.open(source, projects)
  listed = manifest.list(originals.top, projects)
  if listed.first_obstacle(file_details.metadata_of(originals.top).device) is some(entry) {
    fail Refusal.obstacle(originals.top.name_of(entry.path(projects)))
  }

  if not @reserve(to, listed.size().plus(record.room_for(source, projects))) {
    fail Refusal.no_room(receiver.name())
  }

  switch = switching.begin(source, receiver, projects)
  copying.copy_group(listed, originals, switch.copies())

  wait_to_settle(listed, originals)
  verifying.verify(listed, originals, switch.copies())

  // The slowest checks come first, so that the job list is as fresh as it can be.
  if first_being_written(listed, originals) is some(path) { fail Refusal.open_for_writing(path) }
  if not listed.is_unchanged_in(manifest.list(originals.top, projects)) { fail Refusal.changed }
  if @has_job(source, projects) { fail Refusal.job_started }

  switch.commit()
  Moved { new_paths: switch.new_paths(), ending: switch.finish(listed) }
}

spec fn found_no_job(source: Volume, projects: [Text]) -> Bool {
  last Mover.has_job(_, volume, projects) returned false and identical(volume, source)
}

fn Mover.has_job(edit self, volume: Volume, projects: [Text]) -> Bool {
  // The answer comes from a new reading of the lists.
  claim if succeeds {
    last Jobs.refresh(fresh, all) returned _
      and identical(fresh, @jobs)
      and identical(all, @volumes)
  }

  claim if succeeds {
    result == any name in projects { @jobs.is_busy(volume, name) }
  }

  @jobs.refresh(@volumes)
  projects.any(name => @jobs.is_busy(volume, name))
}

// Returns whether the volume has room for `needs`, and if so, counts that room as taken.
fn Mover.reserve(edit self, to: Size, needs: Load) -> Bool {
  // The room is added to a count of this volume that's new or unexpired, and the sum is within both
  // of its limits.
  claim if succeeds and result {
    @counts.get(to) is some(count)
      and count.used.bytes <= @volumes[to].limit.bytes
      and count.used.files <= @volumes[to].limit.files
      and if Mover.recount called {
        last Mover.recount(_, to) returned used and is_sum(count.used, used, needs)
      } else {
        (old @counts).get(to) is some(earlier)
          and last Clock.monotonic returned now
          and now < earlier.expires
          and count.expires == earlier.expires
          and is_sum(count.used, earlier.used, needs)
      }
  }

  claim if succeeds and result {
    last Volume.disk_space(asked) returned disk
      and identical(asked, @volumes[to])
      and fits_on(disk, needs)
  }

  // It's only refused on the word of a new count, or of the disk.
  claim if succeeds and not result {
    (last Mover.recount(_, to) returned used and not plan.has_room(used, needs, @volumes[to].limit))
      or (last Volume.disk_space returned disk and not fits_on(disk, needs))
  }

  claim every other: Size {
    other == to or @counts.get(other) == (old @counts).get(other)
  }

  receiver = @volumes[to]
  used = match @counts.get(to) {
    some(count)
      if Clock.monotonic() < count.expires and plan.has_room(count.used, needs, receiver.limit) =>
        count.used
    else => @recount(to)
  }

  if not plan.has_room(used, needs, receiver.limit) { return false }
  disk = receiver.disk_space()
  if disk.total > 0 and needs.bytes_on_disk() > disk.available { return false }
  if disk.files > 0 and needs.files > disk.files_free { return false }

  if edit @counts.get(to) is some(count) { count.used = used.plus(needs) }
  true
}

spec fn is_sum(total: Load, one: Load, other: Load) -> Bool {
  total.bytes == one.bytes + other.bytes and total.files == one.files + other.files
}

// A total of 0 means that the disk doesn't say.
spec fn fits_on(disk: DiskSpace, needs: Load) -> Bool {
  (disk.total <= 0 or needs.bytes + needs.files * 4_096 <= disk.available)
    and (disk.files <= 0 or needs.files <= disk.files_free)
}

fn Mover.recount(edit self, volume: Size) -> Load {
  claim before scan.volume(top) { (old @volumes)[volume].was_opened_as(top) }
  claim if succeeds {
    last scan.volume returned contents and result == contents.used
  }

  started = Clock.monotonic()
  used = scan.volume(io.Folder.open_to_read(@volumes[volume].path)).used
  ended = Clock.monotonic()
  @counts[volume] = Count { used, expires: ended + (ended - started) }
  used
}
