// Runs the real main on random sites, and judges what it did from the rules alone. Nothing here
// uses the program's own scan, groups or plan.
import io
import random
import system
import server/scenarios { main_host, run_command, write_file }
import ./disks { hard_link, put }
import ./main

// Volumes draw on the same few names, so a project's name is often taken on its receiver.
data Project { volume: Size, name: Text }

// It has a name in each of these projects, which may repeat.
data StoredFile { bytes: Int, holders: List<Size> }

data Use { bytes: Int, files: Int }

data Model {
  top: Text,
  projects: List<Project> = [],
  files: List<StoredFile> = [],
  busy: List<Size> = [],
  limits: List<Use> = [],
}

const target_percent = 70

fn Model.folder(self, volume: Size) -> Text { "{@top}/v{volume}" }

fn Model.path(self, project: Size) -> Text {
  "{@folder(@projects[project].volume)}/{@projects[project].name}"
}

fn Model.names(self, file: Size) -> List<Text> {
  holders = @files[file].holders
  List.filled_by(holders.size, i => "{@path(holders[i])}/file{file}-{i}")
}

fn Model.contents(self, file: Size) -> Text { "{file % 10}".repeat(@files[file].bytes) }

fn Model.homes(self) -> List<Size> { @projects.map(project => project.volume) }

// What a volume holds when the projects are at these places. One that has left leaves a link.
fn Model.use(self, volume: Size, places: [Size]) -> Use {
  stored = @files.filter(file => file.holders.any(holder => places[holder] == volume))
  var files = stored.size
  for at, project in @projects {
    if project.volume == volume or places[at] == volume { files += 1 }
  }

  Use { bytes: stored.sum(file => file.bytes), files }
}

// The projects that have a job, and all that are tied to them.
fn Model.held(self) -> Set<Size> {
  var held = Set.of(@busy)
  for _ in @projects {
    for file in @files {
      if file.holders.any(holder => held.has(holder)) { held.extend(file.holders) }
    }
  }

  held
}

fn random_model(take top: Text, edit rng: random.Rng) -> Model {
  var model = Model { top }
  for volume in 0..2 + rng.below(2) {
    (first, count) = (model.projects.size, 3 + rng.below(4))
    for i in 0..count { model.projects.push(Project { volume, name: "p{i}" }) }
    for _ in 0..rng.below(10) {
      name_count = if rng.below(3) == 0 { 2 + rng.below(2) } else { 1 }
      holders = List.filled_by(name_count, _ => Size(first + rng.below(count)))
      model.files.push(StoredFile { bytes: rng.below(3) * rng.below(1_000), holders })
    }

    if rng.below(3) == 0 { model.busy.push(first + rng.below(count)) }

    // It may start well below either limit, just below it, or above it.
    used = model.use(volume, model.homes())
    model.limits.push(Use {
      bytes: 1 + used.bytes * 9 / 10 + rng.below(5_000),
      files: used.files - 1 + rng.below(30),
    })
  }

  model
}

fn Model.build(self) {
  main_host().run_function(() => {
    for project in 0..@projects.size { io.make_folders(system.any_path(@path(project))) }
    for file in 0..@files.size {
      names = @names(file)
      put(names[0], @contents(file))
      for name in names[1..] { hard_link(names[0], name) }
    }
  })

  main_host().edit_disk(disk => for volume in 0..@limits.size { disk.mount(@folder(volume)) })
  write_file("jobs", @busy.map(project => @path(project)).join("\n"))
}

fn Model.command(self) -> Text {
  var command = "--jobs jobs --target {target_percent} --apply --yes"
  for volume, limit in @limits {
    command += " --volume {@folder(volume)} {limit.bytes} {limit.files}"
  }

  command
}

// Follows the links that the run reported, in order, and returns where each project ended up.
fn Model.expect_each_step_to_fit(self, output: Str) -> List<Size> {
  var places = @homes()
  for line in output.lines() {
    (old_path, some(new_path)) = line.trim().cut_text(" -> ") else continue
    project = List.filled_by(places.size, at => @path(at)).find_where(path => path == old_path)
      else panic("{old_path} isn't a project")
    to = List
        .filled_by(@limits.size, at => @folder(at))
        .find_where(top => new_path.starts_with(top))
      else panic("{new_path} isn't on a volume")

    places[project] = to
    used = @use(to, places)
    expect used.bytes <= @limits[to].bytes and used.files <= @limits[to].files
  }

  places
}

fn Model.expect_on_disk(self, places: [Size]) {
  main_host().run_function(() => {
    for project, place in places {
      expect io.real_path(system.any_path(@path(project))).cut_last('/').0 == @folder(place)
    }

    for file in 0..@files.size {
      names = @names(file).map(name => system.any_path(name))
      for name in names {
        expect io.read_text(name) == @contents(file) and io.is_same_file(name, names[0])
      }
    }

    // There's nothing else, such as a record or a second copy.
    for volume in 0..@limits.size {
      stats = io.walk(system.any_path(@folder(volume)), _ => true).map(entry => entry.stat)
      expect Set.of(stats.map(stat => stat.inode)).size == @use(volume, places).files
    }
  })
}

test "on random sites, every rule holds of what's really on the disks" with scenarios {
  set_time_limit(120s)
  var rng = random.new(each(1..=4)), with_several_moves = 0, with_tied_moves = 0
  for _ in 0..100 {
    model = random_model("/site", edit rng)
    scenarios.run(main.main, autostart: false, () => {
      model.build()
      result = run_command(model.command())
      places = model.expect_each_step_to_fit(result.stdout)
      model.expect_on_disk(places)
      for project in model.held() { expect places[project] == model.projects[project].volume }

      var is_relieved = true
      for volume, limit in model.limits {
        (before, after) = (model.use(volume, model.homes()), model.use(volume, places))
        bytes_target = limit.bytes * target_percent / 100
        files_target = limit.files * target_percent / 100
        expect after.bytes <= max(before.bytes, bytes_target)
        expect after.files <= max(before.files, files_target)
        if after.bytes > bytes_target or after.files > files_target { is_relieved = false }
      }

      expect result.stderr == "" and result.exit_code == if is_relieved { 0 } else { 3 }
      if result.stdout.contains("\nStep 2 of") { with_several_moves += 1 }
      if result.stdout.lines().any(line => line.starts_with("Step ") and line.contains(" + ")) {
        with_tied_moves += 1
      }
    })
  }

  // So the sites are hard enough to test the rules.
  expect with_several_moves >= 5 and with_tied_moves >= 5
}
