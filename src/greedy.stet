// A quick planner for a site of any size. It keeps taking the move that gives the most relief for
// the least copying, and then drops the moves that turned out not to be needed.
import ./load { Load }
import ./plan { Move, Plan, Site }
import ./score

// Two volumes that are short of different things can only trade projects if one of them gets more
// crowded for a while. A bold run allows that, but may be unable to undo it, so both are tried.
type Nerve = cautious | bold

type Option { move: Move, relief_per_effort: F64, receiver_share: F64 }

pub fn plan(site: Site) -> Plan {
  cautious = trimmed(run(site, :cautious))
  bold = trimmed(run(site, :bold))
  if score.of(bold).is_better_than(score.of(cautious)) { bold } else { cautious }
}

fn run(site: Site, nerve: Nerve) -> Plan {
  var loads = site.loads(), moves = List<Move>(), last_safe_stop = 0
  var is_settled = site.groups.map(group => group.is_pinned)
  while best_option(site, loads, is_settled, nerve) is some(option) {
    site.make(option.move, edit loads)
    is_settled[option.move.group] = true
    moves.push(option.move)
    if site.allows_ending_with(loads) { last_safe_stop = moves.size }
  }

  Plan.checked(site, moves[..last_safe_stop]) else panic("the quick planner made an unsafe move")
}

fn best_option(site: Site, loads: [Load], is_settled: [Bool], nerve: Nerve) -> Option? {
  crowding = List.filled_by(loads.size, at => score.crowding(site.volumes[at], loads[at]))
  var best: Option? = none
  for position, group in site.groups {
    if is_settled[position] or crowding[group.home] == 0.0 { continue }
    left_behind = loads[group.home].minus(group.frees)
    relief = crowding[group.home] - score.crowding(site.volumes[group.home], left_behind)
    effort = score.effort(group.size)
    if best is some(leader) and relief / effort < leader.relief_per_effort { continue }

    for to, receiver in site.volumes {
      if to == group.home or not receiver.can_receive(loads[to], group.needs) { continue }
      received = loads[to].plus(group.size)
      if nerve is :cautious and not received.is_within(receiver.ceiling()) { continue }
      net_relief = relief - (score.crowding(receiver, received) - crowding[to])
      if net_relief <= 0.0 { continue }

      option = Option {
        move: Move { group: position, to },
        relief_per_effort: net_relief / effort,
        receiver_share: score.share(received, receiver.limit),
      }

      if best is some(leader) and not option.beats(leader) { continue }
      best = option
    }
  }

  best
}

// A tie goes to the emptier receiver.
fn Option.beats(self, other: Option) -> Bool {
  @relief_per_effort > other.relief_per_effort
    or (@relief_per_effort == other.relief_per_effort and @receiver_share < other.receiver_share)
}

// Drops each move that the others make needless, trying the largest first.
fn trimmed(plan: Plan) -> Plan {
  site = plan.site
  var kept = copy plan, loads = plan.final_loads()
  for move in plan.moves.sorted_by(move => -score.effort(site.groups[move.group].size)) {
    var without = copy loads
    site.undo(move, edit without)
    if score.total_crowding(site, without) > score.total_crowding(site, loads) { continue }
    kept = Plan.checked(site, kept.moves.filter(other => other != move)) else continue
    loads = without
  }

  kept
}
