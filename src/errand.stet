// Errands: jobs that the player chooses with one key, worked out as a series of ordinary actions.
import ./grid { Cell }
import ./haul { Action, Haul, Refusal }
import ./route { RuledOut }
import ./sledge { length }
import ./terms

pub const max_minutes = 300
const max_wait_minutes = 10

pub type Errand = fetch | chock | rope(tree: Cell)

// Why an errand can't be done. It can also fail with the `Refusal` of an action that it needs.
pub type ErrandRefusal =
  | no_spare_log
  | no_bare_dot
  | no_pull
  | no_tree_in_reach
  | no_way_there
  | cart_shut_in
  | hands_full
  | too_long

// One of an errand's actions, and the haul just before it.
pub data Step { before: Haul, action: Action }

// How an errand goes. If it ends at an action that needs a warning, `warning` is what that action
// would make of `end`.
pub data Trip { steps: List<Step>, end: Haul, warning: Haul? = none }

// The next place to go to, and what to do there.
data Task { cell: Cell, action: Action, is_last: Bool = false }

// Works out the whole errand before any of it is done, so that it can be refused whole.
pub fn plan(start: Haul, errand: Errand) -> Trip {
  claim if succeeds {
    terms.is_done_by_hand(start, result.steps, result.end) and terms.is_left_safe(start, result.end)
  }

  claim if succeeds { result.end.minutes <= start.minutes + 300 }
  claim if succeeds and result.warning is some(after) { terms.is_loose(after) }
  claim if succeeds {
    identical(result.end.village, start.village)
      and if result.warning is some(after) { identical(after.village, start.village) }
  }

  claim if terms.is_over(start) or terms.is_running(start) { fails }

  start.check_in_play()
  var steps = List<Step>(), end = copy start, ruled_out: RuledOut = Set()
  loop {
    invariant terms.is_done_by_hand(start, steps, end) and terms.is_left_safe(start, end)
    invariant end.minutes <= start.minutes + max_minutes
    invariant identical(end.village, start.village)

    // The task is chosen afresh each time, since carts knock logs about.
    task = next_task(end, errand, ruled_out)
    has_arrived = end.player == task.cell
    next_action = if has_arrived {
      task.action
    } else {
      step_toward(end, task.cell, edit ruled_out)
    }

    action = next_action else continue
    after = end.after(action)
    if after.is_released_since(end) { return Trip { steps, end, warning: after } }
    if after.minutes - start.minutes > max_minutes { fail ErrandRefusal.too_long }
    steps.push(Step { before: replace(edit end, after), action })
    if has_arrived and task.is_last { return Trip { steps, end } }
  }
}

// The trees to choose from, which are numbered from 1 for as long as there are digits.
pub fn numbered_trees(haul: Haul) -> List<Cell> {
  haul.check_in_play()
  trees = haul.trees_in_reach()
  if trees.is_empty() { fail ErrandRefusal.no_tree_in_reach }
  trees.first_items(9)
}

// Returns none, and rules the step out, if it's into a cart that isn't worth waiting for.
fn step_toward(haul: Haul, goal: Cell, edit ruled_out: RuledOut) -> Action? {
  side = route.first_step(haul, goal, ruled_out)
  next = haul.player.step(side)
  if not haul.has_cart(next) { return :walk(side) }
  if comes_free(haul, next) { return :wait }
  ruled_out.add((haul.player, next))
  none
}

// The wait is tried on a copy, since the player may be the very thing that shuts the cart in.
fn comes_free(haul: Haul, cell: Cell) -> Bool {
  var later = copy haul
  for _ in 0..max_wait_minutes {
    // A cart can knock away the log that holds the sledge, and there's no waiting during a run.
    if later.is_running() { return false }
    later.act(:wait)
    if not later.has_cart(cell) { return true }
  }

  false
}

fn nearest(haul: Haul, cells: [Cell], ruled_out: RuledOut) -> Cell {
  if route.nearest(haul, cells, ruled_out) is some(cell) { return cell }
  fail if route.nearest(haul, cells) is none {
    ErrandRefusal.no_way_there
  } else {
    ErrandRefusal.cart_shut_in
  }
}

fn next_task(haul: Haul, errand: Errand, ruled_out: RuledOut) -> Task {
  match errand {
    :fetch if not haul.is_carrying => lift_spare_log(haul, ruled_out)
    :fetch if haul.has_enough_rollers() => lay_on_bare_dot(haul, ruled_out)
    :fetch => jack_up(haul, ruled_out)
    :chock => chock(haul, ruled_out)
    :rope(tree) => tie_or_untie(haul, tree, ruled_out)
  }
}

fn dots(haul: Haul) -> List<Cell> { haul.course().map(stretch => stretch.cell) }

// Where a log lies that holds the sledge, whether or not a rope does too.
fn holding_log(haul: Haul) -> Cell? {
  way = try haul.downhill()
  if haul.obstacle(way) == :log_end_on { haul.sledge.next_cell(way) } else { none }
}

fn lift_spare_log(haul: Haul, ruled_out: RuledOut) -> Task {
  (dotted, holding) = (dots(haul), holding_log(haul))
  free = haul.logs.map(log => log.cell).filter(cell => holding != cell)
  off_dots = free.filter(cell => not dotted.has(cell))

  // Logs on the dots are no use to a sledge that's aground.
  spare = if off_dots.is_empty() and not haul.has_enough_rollers() { free } else { off_dots }
  if spare.is_empty() { fail ErrandRefusal.no_spare_log }
  Task { cell: nearest(haul, spare, ruled_out), action: :lift_or_lay }
}

fn lay_on_bare_dot(haul: Haul, ruled_out: RuledOut) -> Task {
  dot = dots(haul).first_where(cell => haul.log_at(cell) is none)
    else fail ErrandRefusal.no_bare_dot
  Task { cell: nearest(haul, [dot], ruled_out), action: :lift_or_lay, is_last: true }
}

fn jack_up(haul: Haul, ruled_out: RuledOut) -> Task {
  parts = haul.sledge.track.last_items(length)
  beside = parts.flat_map(part => route.sides.map(side => part.cell.step(side)))
  cell = nearest(haul, beside, ruled_out)
  inward = route.sides.first_where(side => haul.sledge.covers(cell.step(side)))
    else panic("the cell is beside the sledge")
  Task { cell, action: :walk(inward), is_last: true }
}

fn chock(haul: Haul, ruled_out: RuledOut) -> Task {
  way = haul.downhill() else fail ErrandRefusal.no_pull
  below = haul.sledge.next_cell(way) else fail ErrandRefusal.no_way_there
  if not haul.wedges.has(below) and haul.spare_wedges() == 0 {
    if haul.wedges.is_empty() { fail Refusal.no_wedge_left }
    return Task { cell: nearest(haul, haul.wedges, ruled_out), action: :wedge }
  }

  cell = nearest(haul, [below], ruled_out)
  if haul.log_at(cell) is none { return Task { cell, action: :wedge, is_last: true } }

  // Until the player gets there, a cart may still knock the log away.
  if haul.is_carrying and haul.player == cell { fail ErrandRefusal.hands_full }
  Task { cell, action: :lift_or_lay }
}

fn tie_or_untie(haul: Haul, tree: Cell, ruled_out: RuledOut) -> Task {
  // From a cell between two trees, the action could take the other one.
  cells = tree.around().filter(cell => haul.tree_at_hand(cell) == tree)
  Task { cell: nearest(haul, cells, ruled_out), action: :rope, is_last: true }
}
