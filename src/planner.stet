// Chooses the moves. It starts from the quick planner's answer, and searches the sets of moves that
// could beat it, by branch and bound. On a large site it runs out of steps, and keeps its best.
import ./greedy
import ./load { Load }
import ./plan { Move, Plan, Site }
import ./score { Score }

const usual_steps = 5_000_000  // about a second

// The search recurses once for each move, and couldn't finish at anything near this depth.
const max_moves_searched = 500

// `is_best` is true if the search finished, so that no plan has a better score.
pub data Choice { plan: Plan, is_best: Bool }

// A volume's groups that are free to move, largest first. Those before `next` have been decided.
// `frees_from[i]` is what the volume would gain if all of those from `i` on left.
type Candidates { groups: List<Size>, frees_from: List<Load>, next: Size = 0 }

type Search {
  site: Site,
  candidates: List<Candidates>,
  chosen: List<Move> = [],  // in no particular order
  loads: List<Load>,        // once the chosen moves have been made
  best: List<Move>,
  best_score: Score,
  steps_left: Int,
  was_cut_short: Bool = false,
}

pub fn choose(site: Site, steps: Int = usual_steps) -> Choice {
  claim result.plan.site == site

  quick = greedy.plan(site)
  var search = Search {
    site,
    candidates: List.filled_by(site.volumes.size, volume => candidates_on(site, volume)),
    loads: site.loads(),
    best: quick.moves,
    best_score: score.of(quick),
    steps_left: steps,
  }

  search.explore(0.0)
  plan = Plan.checked(site, search.best) else panic("the search made an unsafe move")
  Choice { plan, is_best: not search.was_cut_short }
}

fn candidates_on(site: Site, volume: Size) -> Candidates {
  var groups = List<Size>()
  for position, group in site.groups {
    if group.home == volume and not group.is_pinned { groups.push(position) }
  }

  groups.sort_by(position => -score.effort(site.groups[position].size))
  var frees_from = List.filled(groups.size + 1, Load {})
  for i in reverse 0..groups.size {
    frees_from[i] = frees_from[i + 1].plus(site.groups[groups[i]].frees)
  }

  Candidates { groups, frees_from }
}

fn Search.take_steps(edit self, count: Size) -> Bool {
  @steps_left -= count
  if @steps_left < 0 or @chosen.size > max_moves_searched { @was_cut_short = true }
  not @was_cut_short
}

// Tries each way to add to the chosen moves, whose copying takes `effort`. Each turn of the loop
// tries one group on every other volume, and the turns after it are those in which the group stays.
fn Search.explore(edit self, effort: F64) {
  cursors = @candidates.map(candidates => candidates.next)
  var has_tried_to_order = false
  while @take_steps(@loads.size) {
    hope = @best_possible(effort) else break
    if not hope.is_better_than(@best_score) { break }

    var from = @undecided_volume(only_crowded: true)
    if from is none {
      if not has_tried_to_order and @order_that_fits() is some(moves) {
        (@best, @best_score) = (moves, hope)
        break
      }

      // No order fits, but it may once another group has made room.
      has_tried_to_order = true
      from = @undecided_volume(only_crowded: false)
    }

    home = from else break
    group = @candidates[home].groups[@candidates[home].next]
    @candidates[home].next += 1
    for to in 0..@loads.size {
      if to != home { @explore_with(Move { group, to }, effort) }
    }
  }

  for at, edit candidates in @candidates { candidates.next = cursors[at] }
}

fn Search.explore_with(edit self, move: Move, effort: F64) {
  @site.make(move, edit @loads)
  @chosen.push(move)
  @explore(effort + score.effort(@site.groups[move.group].size))
  _ = @chosen.pop()
  @site.undo(move, edit @loads)
}

// No plan that includes the chosen moves scores better than this. It's none if each would leave
// some volume more crowded than it was.
fn Search.best_possible(self, effort: F64) -> Score? {
  var hope = Score { crowding: 0.0, effort }
  for at, volume in @site.volumes {
    lowest = @loads[at].minus(@candidates[at].frees_from[@candidates[at].next])
    if not lowest.is_within(volume.ceiling()) { return none }
    hope.crowding += score.crowding(volume, lowest)
    hope.effort += score.effort(@loads[at].above(volume.target).minus(lowest.above(volume.target)))
  }

  hope
}

fn Search.undecided_volume(self, only_crowded: Bool) -> Size? {
  for at, candidates in @candidates {
    if candidates.next == candidates.groups.size { continue }
    if not only_crowded or not @loads[at].is_within(@site.volumes[at].target) { return at }
  }

  none
}

// The first moves of an order, and the sets of first moves that turned out to lead nowhere.
type Ordering {
  moves: List<Move> = [],
  is_made: List<Bool>,
  loads: List<Load>,
  dead_ends: Set<List<Bool>> = Set(),
}

fn Search.order_that_fits(edit self) -> List<Move>? {
  var ordering = Ordering { is_made: List.filled(@chosen.size, false), loads: @site.loads() }
  if @complete(edit ordering) { ordering.moves } else { none }
}

fn Search.complete(edit self, edit ordering: Ordering) -> Bool {
  if ordering.moves.size == @chosen.size { return true }
  if not @take_steps(@chosen.size) or ordering.dead_ends.has(ordering.is_made) { return false }

  for i in 0..@chosen.size {
    move = @chosen[i]
    needs = @site.groups[move.group].needs
    if ordering.is_made[i] { continue }
    if not @site.volumes[move.to].can_receive(ordering.loads[move.to], needs) { continue }

    @site.make(move, edit ordering.loads)
    ordering.moves.push(move)
    ordering.is_made[i] = true
    if @complete(edit ordering) { return true }
    ordering.is_made[i] = false
    _ = ordering.moves.pop()
    @site.undo(move, edit ordering.loads)
  }

  ordering.dead_ends.add(ordering.is_made)
  false
}
