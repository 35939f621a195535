// A plan, as the operator reads it.
import printf
import unicode
import ./load { Load }
import ./plan { Plan, Site }
import ./planner { Choice }
import ./survey { Pin, Survey }

pub fn text(found: Survey, choice: Choice) -> Text {
  var sections: List<Text> = [
    "Now\n{volume_table(found, found.site.loads())}{lowered_limits(found)}",
  ]
  if pinned_groups(found) is some(lines) { sections.push("Staying put\n{lines}") }
  if not choice.plan.moves.is_empty() {
    sections.push("Moves\n{move_table(found, choice.plan)}")
    sections.push("Afterward\n{volume_table(found, choice.plan.final_loads())}")
  }

  sections.push(verdict(found, choice))
  sections.join("\n")
}

pub fn amount(load: Load) -> Text { "{size(load.bytes)} in {load.files.with_noun("file")}" }

// A group's projects, safe to show in a terminal.
pub fn names(projects: [Text]) -> Text { printf.replace_control_chars(projects.join(" + ")) }

pub fn link(from: Str, to: Str) -> Text { printf.replace_control_chars("{from} -> {to}") }

fn size(bytes: Int) -> Text { printf.format_size(bytes, :binary) }

// It's rounded up, so that a volume just above its target doesn't seem to be at it.
fn percent(part: Int, whole: Int) -> Text {
  if whole == 0 { return "full" }
  tenths = (i128(part) * 1_000 + whole - 1) / whole
  "{tenths / 10}.{tenths % 10}%"
}

table shortage(has_space: Bool, has_slots: Bool) -> Str {
  true  | true  => "ok"
  false | true  => "short of space"
  true  | false => "short of file slots"
  false | false => "short of both"
}

fn volume_table(found: Survey, loads: [Load]) -> Text {
  var rows: List<List<Text>> = [
    ["Volume", "Bytes", "Limit", "Use", "Files", "Limit", "Use", "State"],
  ]
  for at, volume in found.site.volumes {
    (used, limit) = (loads[at], volume.limit)
    rows.push([
      found.volumes[at].name(),
      size(used.bytes),
      size(limit.bytes),
      percent(used.bytes, limit.bytes),
      used.files.with_commas(),
      limit.files.with_commas(),
      percent(used.files, limit.files),
      shortage(used.bytes <= volume.target.bytes, used.files <= volume.target.files),
    ])
  }

  unicode.format_table(rows, [:left, :right, :right, :right, :right, :right, :right])
}

fn lowered_limits(found: Survey) -> Text {
  var lines = ""
  for at, volume in found.volumes {
    if found.site.volumes[at].limit == volume.limit { continue }
    lines += "The disk of {volume.name()} can't hold the limits you gave, so they were lowered.\n"
  }

  lines
}

fn pinned_groups(found: Survey) -> Text? {
  var rows = List<List<Text>>()
  for at, group in found.details {
    pin = group.pin else continue
    home = found.volumes[found.site.groups[at].home]
    rows.push([home.name(), "{names(group.projects)}: {reason(pin)}"])
  }

  if rows.is_empty() { none } else { unicode.format_table(rows, []) }
}

fn reason(pin: Pin) -> Text {
  match pin {
    :job(project) => "{project} has a running job"
    :obstacle(:linked_outside(path)) => "{path} has a hard link outside this volume's projects"
    :obstacle(:special_file(path)) => "{path} is a pipe, a socket or a device"
    :obstacle(:mount_point(path)) => "{path} is on another disk"
    :obstacle(:divided_link(path)) =>
      "{path} is a symbolic link with another name, and no copy would suit both"
  }
}

// Each step shows how full its receiver is at the step's peak.
fn move_table(found: Survey, chosen: Plan) -> Text {
  var rows: List<List<Text>> = [
    ["Step", "From", "To", "Bytes", "Peak", "Files", "Peak", "Projects"],
  ]
  var loads = found.site.loads()
  for step, move in chosen.moves {
    group = found.site.groups[move.group]
    (peak, limit) = (loads[move.to].plus(group.needs), found.site.volumes[move.to].limit)
    rows.push([
      "{step + 1}",
      found.volumes[group.home].name(),
      found.volumes[move.to].name(),
      size(group.size.bytes),
      percent(peak.bytes, limit.bytes),
      group.size.files.with_commas(),
      percent(peak.files, limit.files),
      names(found.details[move.group].projects),
    ])
    found.site.make(move, edit loads)
  }

  unicode.format_table(rows, [:right, :left, :left, :right, :right, :right, :right])
}

fn verdict(found: Survey, choice: Choice) -> Text {
  moves = choice.plan.moves
  var copied = Load {}
  for move in moves { copied = copied.plus(found.site.groups[move.group].size) }

  work = if moves.is_empty() {
    "Nothing to move."
  } else {
    "{moves.size.with_noun("move")} to copy {amount(copied)}."
  }

  outcome = if choice.plan.relieves_all() {
    "That leaves every volume at or below {found.target}% of its limits."
  } else if choice.is_best {
    "No plan brings every volume down to {found.target}% of its limits."
  } else {
    "The search found no plan that brings every volume down to {found.target}% of its limits."
  }

  "{work} {outcome}\n"
}
