// Looks at the volumes and the jobs, and states the problem for the planner.
import io
import unix { DiskSpace }
import ./jobs { Jobs }
import ./load { Load }
import ./plan { Group, Site }
import ./record
import ./scan { Contents, Obstacle, Project }
import ./ties { Tied }
import ./volumes { Volume }

pub type Percent = Int where 1 <= it <= 100

// Why a group stays put.
pub type Pin = job(project: Text) | obstacle(Obstacle)

pub data Details { projects: List<Text>, pin: Pin? }

// `volumes` and `details` are in the same order as the site's volumes and groups.
pub data Survey { site: Site, volumes: List<Volume>, details: List<Details>, target: Percent }

// What a look at one volume found.
type Measured { volume: Volume, disk: DiskSpace, contents: Contents, groups: List<Tied> }
  claim ties.has_each_project_once(@contents, @groups)
  claim every group in @groups {
    ties.is_whole(@contents, group)
      and ties.has_its_size(@contents.projects, @contents.shared_files, group)
  }

// Each group that has a project with a job is pinned.
pub spec fn pins_every_job(found: Survey, running: Jobs) -> Bool {
  found.details.size == found.site.groups.size and every at, group in found.site.groups {
    group.home < found.volumes.size and every name in found.details[at].projects {
      group.is_pinned or not running.is_busy(found.volumes[group.home], name)
    }
  }
}

pub fn make(all: [Volume], target: Percent, edit running: Jobs) -> Survey {
  claim if succeeds { identical(result.volumes, all) }
  claim if succeeds { pins_every_job(result, running) }
  claim if succeeds {
    last assemble(_, target, _) returned made and identical(made, result)
  }

  // Each volume is stated from its own scan, and the jobs are listed after the last one.
  claim before assemble(measured, _, _) {
    measured.size == all.size
      and (every at, one in measured {
        identical(one.volume, all[at]) and any measure returned found { identical(found, one) }
      })
      and after measure returned _ { Jobs.refresh returned _ }
  }

  claim before Jobs.refresh(_, listed_for) { identical(listed_for, all) }

  running.refresh(all)  // A mistake in the list shouldn't have to wait for the scan.
  measured = all.map(measure)
  running.refresh(all)
  survey = assemble(measured, target, running)
  prove every at, volume in all { identical(measured[at].volume, volume) }
  prove every at, volume in all { identical(survey.volumes[at], volume) }
  survey
}

fn measure(volume: Volume) -> Measured {
  claim if succeeds {
    identical(result.volume, volume)
      and last scan.volume returned contents
      and contents == result.contents
  }

  claim before scan.volume(top) { volume.was_opened_as(top) }

  contents = scan.volume(io.Folder.open_to_read(volume.path))
  Measured { volume, disk: volume.disk_space(), groups: ties.groups(contents), contents }
}

// The planner is told the volume's own use, limits that are no higher than the operator's, the
// chosen share of those, and the room on its disk.
spec fn states_volume(stated: plan.Volume, measured: Measured, target: Percent) -> Bool {
  stated.used == measured.contents.used
    and stated.limit.bytes <= measured.volume.limit.bytes
    and stated.limit.files <= measured.volume.limit.files
    and stated.target.bytes == stated.limit.bytes * target / 100
    and stated.target.files == stated.limit.files * target / 100
    and (measured.disk.total <= 0 or stated.disk_room == measured.disk.available)
}

// The planner is told the group's own projects, size and pin.
spec fn states_group(
  group: Group,
  details: Details,
  tied: Tied,
  on: Measured,
  running: Jobs,
) -> Bool {
  projects = on.contents.projects
  details.projects.size == tied.members.size
    and (every i, member in tied.members { projects.get(member)?.name == details.projects[i] })
    and group.size == tied.size
    and group.frees.bytes == tied.size.bytes
    and group.frees.files == tied.size.files - tied.members.size
    and group.is_pinned == (details.pin is not none)
    and group.is_pinned == any member in tied.members {
      projects.get(member) is some(project)
        and (running.is_busy(on.volume, project.name) or project.obstacle is not none)
    }
}

spec fn group_count(measured: [Measured]) -> Int { measured.sum(one => one.groups.size) }

// The survey has these groups of the volume `home`, in order, from its position `first` on.
spec fn states_groups(
  found: Survey,
  first: Int,
  home: Int,
  groups: [Tied],
  on: Measured,
  running: Jobs,
) -> Bool {
  every i, tied in groups {
    found.site.groups.get(first + i) is some(group)
      and found.details.get(first + i) is some(details)
      and group.home == home
      and states_group(group, details, tied, on, running)
  }
}

// The survey has each volume, each of their groups once, and nothing else.
spec fn states_all(found: Survey, measured: [Measured], running: Jobs) -> Bool {
  found.site.volumes.size == measured.size
    and found.site.groups.size == group_count(measured)
    and every home, on in measured {
      states_volume(found.site.volumes[home], on, found.target)
        and states_groups(found, group_count(measured[..home]), home, on.groups, on, running)
    }
}

fn assemble(measured: [Measured], target: Percent, running: Jobs) -> Survey {
  claim result.volumes.size == measured.size and result.target == target
  claim every at, on in measured { identical(result.volumes[at], on.volume) }
  claim states_all(result, measured, running)
  claim pins_every_job(result, running)

  var survey = Survey {
    site: Site { volumes: [], groups: [] },
    volumes: measured.map(on => on.volume),
    details: [],
    target,
  }

  for home, on in measured {
    invariant states_all(survey, measured[..home], running) and pins_every_job(survey, running)

    used = on.contents.used
    limit = volumes.usable_limit(on.volume.limit, used, on.disk)
    disk_room: Int? = if on.disk.total > 0 { on.disk.available } else { none }
    survey.site.volumes.push(plan.Volume {
      used,
      target: percent_of(limit, target),
      limit,
      disk_room,
    })

    for done, tied in on.groups {
      invariant pins_every_job(survey, running)
      invariant survey.site.groups.size == group_count(measured[..home]) + done
      invariant every earlier, other in measured[..home] {
        states_groups(
          survey,
          group_count(measured[..earlier]),
          earlier,
          other.groups,
          other,
          running,
        )
      }

      invariant states_groups(
        survey,
        group_count(measured[..home]),
        home,
        on.groups[..done],
        on,
        running,
      )

      (group, details) = describe(tied, home, on, running)
      survey.site.groups.push(group)
      survey.details.push(details)
    }
  }

  survey
}

fn describe(tied: Tied, home: Size, on: Measured, running: Jobs) -> (Group, Details) {
  claim result.0.home == home and states_group(result.0, result.1, tied, on, running)
  claim result.0.needs == tied.size.plus(record.room_for(on.volume, result.1.projects))

  members = tied.members.map(member => on.contents.projects[member])
  pin = pin_of(members, on.volume, running)
  projects = members.map(project => project.name)
  group = Group {
    home,
    size: tied.size,
    needs: tied.size.plus(record.room_for(on.volume, projects)),
    frees: tied.size.minus(Load { files: projects.size }),
    is_pinned: pin is not none,
  }

  (group, Details { projects, pin })
}

fn percent_of(limit: Load, percent: Percent) -> Load {
  Load {
    bytes: Int(i128(limit.bytes) * percent / 100),
    files: Int(i128(limit.files) * percent / 100),
  }
}

fn pin_of(members: [Project], volume: Volume, running: Jobs) -> Pin? {
  // One project's job or obstacle holds the whole group, and nothing else does.
  claim (result is not none) == any project in members {
    running.is_busy(volume, project.name) or project.obstacle is not none
  }

  for project in members {
    if running.is_busy(volume, project.name) { return :job(project.name) }
    if project.obstacle is some(obstacle) { return :obstacle(obstacle) }
  }

  none
}
