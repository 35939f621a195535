// Looks at the volumes and the jobs, and states the problem for the planner.
import io
import ./jobs { Jobs }
import ./load { Load }
import ./plan { Group, Site }
import ./record
import ./scan { Obstacle, Project }
import ./ties
import ./volumes { Volume }

pub type Percent = Int where 1 <= it <= 100

// Why a group stays put.
pub type Pin = job(project: Text) | obstacle(Obstacle)

pub data Details { projects: List<Text>, pin: Pin? }

// `volumes` and `details` are in the same order as the site's volumes and groups.
pub data Survey { site: Site, volumes: List<Volume>, details: List<Details>, target: Percent }

pub fn make(all: [Volume], target: Percent, edit running: Jobs) -> Survey {
  running.refresh(all)  // A mistake in the list shouldn't have to wait for the scan.
  contents = all.map(volume => scan.volume(io.Folder.open_to_read(volume.path)))
  running.refresh(all)

  var survey = Survey { site: Site { volumes: [], groups: [] }, volumes: all, details: [], target }
  for home, volume in all {
    used = contents[home].used
    limit = volumes.usable_limit(volume.limit, used, volume.disk_space())
    survey.site.volumes.push(plan.Volume { used, target: percent_of(limit, target), limit })
    for tied in ties.groups(contents[home]) {
      members = tied.members.map(member => contents[home].projects[member])
      pin = pin_of(members, volume, running)
      projects = members.map(project => project.name)
      survey.site.groups.push(Group {
        home,
        size: tied.size,
        needs: tied.size.plus(record.room_for(volume, projects)),
        frees: tied.size.minus(Load { files: projects.size }),
        is_pinned: pin is not none,
      })

      survey.details.push(Details { projects, pin })
    }
  }

  survey
}

fn percent_of(limit: Load, percent: Percent) -> Load {
  Load {
    bytes: Int(i128(limit.bytes) * percent / 100),
    files: Int(i128(limit.files) * percent / 100),
  }
}

fn pin_of(members: [Project], volume: Volume, running: Jobs) -> Pin? {
  // One project's job or obstacle holds the whole group, and nothing else does.
  claim (result is not none) == any project in members {
    running.is_busy(volume, project.name) or project.obstacle is not none
  }

  for project in members {
    if running.is_busy(volume, project.name) { return :job(project.name) }
    if project.obstacle is some(obstacle) { return :obstacle(obstacle) }
  }

  none
}
