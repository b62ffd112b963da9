// Errands: jobs that the player chooses with one key, worked out as a series of ordinary actions.
import ./grid { Cell }
import ./haul { Action, Haul, Refusal }
import ./route
import ./sledge { length }
import ./terms

const max_minutes = 300

pub type Errand = fetch | chock | rope(tree: Cell)

// One of an errand's actions, and the haul just before it.
pub data Step { before: Haul, action: Action }

// How an errand goes. If it ends at an action that needs a warning, `warning` is what that action
// would make of `end`.
pub data Trip { steps: List<Step>, end: Haul, warning: Haul? = none }

// The next place to go to, and what to do there.
data Task { cell: Cell, action: Action, is_last: Bool = false }

// Works out the whole errand before any of it is done, so that it can be refused whole.
pub fn plan(start: Haul, errand: Errand) -> Trip {
  claim if succeeds {
    terms.is_done_by_hand(start, result.steps, result.end) and terms.is_left_safe(start, result.end)
  }

  claim if succeeds { result.end.minutes <= start.minutes + 300 }
  claim if succeeds and result.warning is some(after) { terms.is_loose(after) }
  claim if succeeds {
    identical(result.end.village, start.village)
      and if result.warning is some(after) { identical(after.village, start.village) }
  }

  claim if terms.is_over(start) or terms.is_running(start) { fails }

  start.check_in_play()
  var steps = List<Step>(), end = copy start
  loop {
    invariant terms.is_done_by_hand(start, steps, end) and terms.is_left_safe(start, end)
    invariant end.minutes <= start.minutes + max_minutes
    invariant identical(end.village, start.village)

    // The task is chosen afresh each time, since carts knock logs about.
    task = next_task(end, errand)
    has_arrived = end.player == task.cell
    action = if has_arrived { task.action } else { step_toward(end, task.cell) }
    after = end.after(action)
    if after.is_released_since(end) { return Trip { steps, end, warning: after } }
    if after.minutes - start.minutes > max_minutes { fail Refusal.too_long }
    steps.push(Step { before: replace(edit end, after), action })
    if has_arrived and task.is_last { return Trip { steps, end } }
  }
}

// The trees to choose from, which are numbered from 1 for as long as there are digits.
pub fn numbered_trees(haul: Haul) -> List<Cell> {
  haul.check_in_play()
  trees = haul.trees_in_reach()
  if trees.is_empty() { fail Refusal.no_tree_in_reach }
  trees.first_items(9)
}

fn step_toward(haul: Haul, goal: Cell) -> Action {
  side = route.first_step(haul, goal)
  if haul.has_cart(haul.player.step(side)) { :wait } else { :walk(side) }
}

fn nearest(haul: Haul, cells: [Cell]) -> Cell {
  route.nearest(haul, cells) else fail Refusal.no_way_there
}

fn next_task(haul: Haul, errand: Errand) -> Task {
  match errand {
    :fetch if not haul.is_carrying => lift_spare_log(haul)
    :fetch if haul.has_enough_rollers() => lay_on_bare_dot(haul)
    :fetch => jack_up(haul)
    :chock => chock(haul)
    :rope(tree) => tie_or_untie(haul, tree)
  }
}

fn dots(haul: Haul) -> List<Cell> { haul.course().map(stretch => stretch.cell) }

// Where a log lies that holds the sledge, whether or not a rope does too.
fn holding_log(haul: Haul) -> Cell? {
  way = try haul.downhill()
  if haul.obstacle(way) == :log_end_on { haul.sledge.next_cell(way) } else { none }
}

fn lift_spare_log(haul: Haul) -> Task {
  (dotted, holding) = (dots(haul), holding_log(haul))
  spare = haul.logs.map(log => log.cell).filter(cell => not dotted.has(cell) and holding != cell)
  if spare.is_empty() { fail Refusal.no_spare_log }
  Task { cell: nearest(haul, spare), action: :lift_or_lay }
}

fn lay_on_bare_dot(haul: Haul) -> Task {
  dot = dots(haul).first_where(cell => haul.log_at(cell) is none) else fail Refusal.no_bare_dot
  Task { cell: nearest(haul, [dot]), action: :lift_or_lay, is_last: true }
}

fn jack_up(haul: Haul) -> Task {
  parts = haul.sledge.track.last_items(length)
  cell = nearest(haul, parts.flat_map(part => route.sides.map(side => part.cell.step(side))))
  inward = route.sides.first_where(side => haul.sledge.covers(cell.step(side)))
    else panic("the cell is beside the sledge")
  Task { cell, action: :walk(inward), is_last: true }
}

fn chock(haul: Haul) -> Task {
  way = haul.downhill() else fail Refusal.no_pull
  below = haul.sledge.next_cell(way) else fail Refusal.no_way_there
  if not haul.wedges.has(below) and haul.spare_wedges() == 0 {
    if haul.wedges.is_empty() { fail Refusal.no_wedge_left }
    return Task { cell: nearest(haul, haul.wedges), action: :wedge }
  }

  cell = nearest(haul, [below])
  if haul.log_at(cell) is none { return Task { cell, action: :wedge, is_last: true } }

  // Until the player gets there, a cart may still knock the log away.
  if haul.is_carrying and haul.player == cell { fail Refusal.hands_full }
  Task { cell, action: :lift_or_lay }
}

fn tie_or_untie(haul: Haul, tree: Cell) -> Task {
  // From a cell between two trees, the action could take the other one.
  cells = tree.around().filter(cell => haul.tree_at_hand(cell) == tree)
  Task { cell: nearest(haul, cells), action: :rope, is_last: true }
}
