// Errands: jobs that the player chooses with one key, worked out as a series of ordinary actions.
import ./grid { Cell }
import ./haul { Action, Haul, Refusal }
import ./route { RuledOut }
import ./sledge { length }
import ./terms

pub const max_minutes = 300
const max_wait_minutes = 10

pub type Errand = fetch | chock | rope(tree: Cell)

// Why an errand can't be done. It can also fail with the `Refusal` of an action that it needs.
pub type ErrandRefusal =
  | no_spare_log
  | no_bare_dot
  | no_pull
  | no_tree_in_reach
  | no_way_there
  | cart_shut_in
  | hands_full
  | too_long

// One of an errand's actions, and the haul just before it.
pub data Step { before: Haul, action: Action }

// How an errand goes. If it ends at an action that needs a warning, `stops_short_of` is what that
// action would make of `end`.
pub data Trip { steps: List<Step>, end: Haul, stops_short_of: Haul? = none }

// What an errand needs next. Choosing it takes no account of how the player will get anywhere.
type Task =
  | go_to(List<Cell>)  // Walk toward the nearest of these.
  | act(Action)
  | finish_with(Action)

// Works out the whole errand before any of it is done, so that it can be refused whole.
pub fn plan(start: Haul, errand: Errand) -> Trip {
  claim if succeeds {
    terms.is_done_by_hand(start, result.steps, result.end) and terms.is_left_safe(start, result.end)
  }

  claim if succeeds { result.end.minutes <= start.minutes + 300 }
  claim if succeeds and result.stops_short_of is some(after) { terms.is_loose(after) }
  claim if succeeds {
    identical(result.end.village, start.village)
      and if result.stops_short_of is some(after) { identical(after.village, start.village) }
  }

  claim if terms.is_over(start) or terms.is_running(start) { fails }

  start.check_in_play()
  var steps = List<Step>(), end = copy start, ruled_out: RuledOut = Set()
  loop {
    invariant terms.is_done_by_hand(start, steps, end) and terms.is_left_safe(start, end)
    invariant end.minutes <= start.minutes + max_minutes
    invariant identical(end.village, start.village)

    // The task is chosen afresh each time, since carts knock logs about.
    task = next_task(end, errand)
    action = match task {
      :go_to(goals) => step_toward(end, goals, edit ruled_out)
      :act(here) | :finish_with(here) => here
    }

    after = end.after(action)
    if after.is_released_since(end) { return Trip { steps, end, stops_short_of: after } }
    if after.minutes - start.minutes > max_minutes { fail ErrandRefusal.too_long }
    steps.push(Step { before: replace(edit end, after), action })
    if task is :finish_with(_) { return Trip { steps, end } }
  }
}

// The trees to choose from, which are numbered from 1 for as long as there are digits.
pub fn numbered_trees(haul: Haul) -> List<Cell> {
  haul.check_in_play()
  trees = haul.trees_in_reach()
  if trees.is_empty() { fail ErrandRefusal.no_tree_in_reach }
  trees.first_items(9)
}

// ---- Getting there

// Walks or waits. A step into a cart that isn't worth waiting for is ruled out for the rest of the
// errand, and then both the goal and the way are chosen again.
fn step_toward(haul: Haul, goals: [Cell], edit ruled_out: RuledOut) -> Action {
  loop {
    goal = route.nearest(haul, goals, ruled_out) else fail why_unreachable(haul, goals)
    side = route.first_step(haul, goal, ruled_out)
    next = haul.player.step(side)
    if not haul.has_cart(next) { return :walk(side) }
    if comes_free(haul, next) { return :wait }
    ruled_out.add((haul.player, next))
  }
}

// If there's a way once no step is ruled out, it's only a cart that bars it.
fn why_unreachable(haul: Haul, goals: [Cell]) -> ErrandRefusal {
  if route.nearest(haul, goals) is none { :no_way_there } else { :cart_shut_in }
}

// The wait is tried on a copy, since the player may be the very thing that shuts the cart in.
fn comes_free(haul: Haul, cell: Cell) -> Bool {
  var later = copy haul
  for _ in 0..max_wait_minutes {
    // A cart can knock away the log that holds the sledge, and there's no waiting during a run.
    if later.is_running() { return false }
    later.act(:wait)
    if not later.has_cart(cell) { return true }
  }

  false
}

// ---- Choosing the next task

fn next_task(haul: Haul, errand: Errand) -> Task {
  match errand {
    :fetch if not haul.is_carrying => task_to_lift_log(haul)
    :fetch if haul.has_enough_rollers() => task_to_lay_log(haul)
    :fetch => task_to_jack_up(haul)
    :chock => task_to_chock(haul)
    :rope(tree) => task_at_tree(haul, tree)
  }
}

// This task if the player is on one of these cells, and otherwise going to one.
fn once_at(haul: Haul, take cells: List<Cell>, take task: Task) -> Task {
  if cells.has(haul.player) { task } else { :go_to(cells) }
}

fn dots(haul: Haul) -> List<Cell> { haul.course().map(stretch => stretch.cell) }

// Where a log lies that holds the sledge, whether or not a rope does too.
fn holding_log(haul: Haul) -> Cell? {
  way = try haul.downhill()
  if haul.obstacle(way) == :log_end_on { haul.sledge.next_cell(way) } else { none }
}

fn task_to_lift_log(haul: Haul) -> Task {
  (dotted, holding) = (dots(haul), holding_log(haul))
  free = haul.logs.map(log => log.cell).filter(cell => holding != cell)
  off_dots = free.filter(cell => not dotted.has(cell))

  // Logs on the dots are no use to a sledge that's aground.
  spare = if off_dots.is_empty() and not haul.has_enough_rollers() { free } else { off_dots }
  if spare.is_empty() { fail ErrandRefusal.no_spare_log }
  once_at(haul, spare, :act(:lift_or_lay))
}

fn task_to_lay_log(haul: Haul) -> Task {
  dot = dots(haul).first_where(cell => haul.log_at(cell) is none)
    else fail ErrandRefusal.no_bare_dot
  once_at(haul, [dot], :finish_with(:lift_or_lay))
}

fn task_to_jack_up(haul: Haul) -> Task {
  if route.sides.first_where(side => haul.sledge.covers(haul.player.step(side))) is some(inward) {
    return :finish_with(:walk(inward))
  }

  parts = haul.sledge.track.last_items(length)
  :go_to(parts.flat_map(part => route.sides.map(side => part.cell.step(side))))
}

fn task_to_chock(haul: Haul) -> Task {
  way = haul.downhill() else fail ErrandRefusal.no_pull
  below = haul.sledge.next_cell(way) else fail ErrandRefusal.no_way_there
  if not haul.wedges.has(below) and haul.spare_wedges() == 0 {
    if haul.wedges.is_empty() { fail Refusal.no_wedge_left }
    return once_at(haul, haul.wedges, :act(:wedge))
  }

  // A log there only matters on arrival, since a cart may still knock it away.
  if haul.player != below { return :go_to([below]) }
  if haul.log_at(below) is none { return :finish_with(:wedge) }
  if haul.is_carrying { fail ErrandRefusal.hands_full }
  :act(:lift_or_lay)
}

fn task_at_tree(haul: Haul, tree: Cell) -> Task {
  // From a cell between two trees, the action could take the other one.
  cells = tree.around().filter(cell => haul.tree_at_hand(cell) == tree)
  once_at(haul, cells, :finish_with(:rope))
}
