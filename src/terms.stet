// What the words in the rules mean, for the claims to use. These go by README.md, NOTES.md and the
// marks on a plan. They repeat some of the code on purpose: if they called it, one slip would
// change both.
import ./errand { Step }
import ./grid { Cell, Heading }
import ./haul { Action, Haul, Refusal }
import ./log { Angle }
import ./sledge { Sledge, Stretch, Way, one_if }
import ./village { Village }

// ---- Places and directions

pub spec fn eastward(heading: Heading) -> Int {
  match heading {
    :northeast | :east | :southeast => 1
    :northwest | :west | :southwest => -1
    :north | :south => 0
  }
}

pub spec fn southward(heading: Heading) -> Int {
  match heading {
    :southwest | :south | :southeast => 1
    :northwest | :north | :northeast => -1
    :east | :west => 0
  }
}

pub spec fn is_step(from: Cell, heading: Heading, to: Cell) -> Bool {
  to.x == from.x + eastward(heading) and to.y == from.y + southward(heading)
}

pub spec fn is_beside(one: Cell, other: Cell) -> Bool {
  (one.x - other.x).abs() + (one.y - other.y).abs() == 1
}

// Beside it, or touching it at a corner.
pub spec fn is_around(one: Cell, other: Cell) -> Bool {
  max((one.x - other.x).abs(), (one.y - other.y).abs()) == 1
}

// The same heading, or half a corner to either side of it.
pub spec fn is_gentle_bend(from: Heading, to: Heading) -> Bool {
  eastward(from) * eastward(to) + southward(from) * southward(to) > 0
}

pub spec fn distance_squared(one: Cell, other: Cell) -> Int {
  (one.x - other.x) * (one.x - other.x) + (one.y - other.y) * (one.y - other.y)
}

// This cell has joined the list or left it, and no other has.
pub spec fn is_toggled(before: [Cell], cell: Cell, after: [Cell]) -> Bool {
  every other: Cell { (after.has(other) != before.has(other)) == (other == cell) }
}

// ---- The map

// Beyond the plan it's all hedge.
pub spec fn mark_at(village: Village, cell: Cell) -> u8 {
  opaque
  village.plan.get(cell.y)?.get(cell.x) else '%'
}

// Houses, the church, hedges, water and trees.
pub spec fn is_solid(village: Village, cell: Cell) -> Bool {
  mark_at(village, cell) is '#' | 'C' | '%' | 'w' | 'T'
}

// A step is walled off if it ends in something solid, or goes between two solid cells.
pub spec fn is_walled_off(village: Village, from: Cell, to: Cell) -> Bool {
  is_solid(village, to)
    or is_solid(village, Cell { x: from.x, y: to.y })
      and is_solid(village, Cell { x: to.x, y: from.y })
}

pub spec fn rollers_needed(village: Village, cell: Cell) -> Int {
  match mark_at(village, cell) {
    '~' => 4
    ',' => 3
    else => 2
  }
}

// How far the slope at one cell drops on the way to another. Its arrow points downhill.
pub spec fn drop(village: Village, from: Cell, to: Cell) -> Int {
  match mark_at(village, from) {
    '>' => to.x - from.x
    '<' => from.x - to.x
    'v' => to.y - from.y
    '^' => from.y - to.y
    else => 0
  }
}

// ---- What's in a cell

spec fn has_log(haul: Haul, cell: Cell) -> Bool { haul.logs.count(log => log.cell == cell) > 0 }

spec fn has_cart(haul: Haul, cell: Cell) -> Bool {
  any cart in haul.carts { cart.cell == cell }
}

spec fn is_filled(haul: Haul, cell: Cell) -> Bool {
  has_cart(haul, cell) or is_solid(haul.village, cell)
}

// Whether a step goes between two cells that each have a cart or something solid.
pub spec fn is_squeeze(haul: Haul, from: Cell, to: Cell) -> Bool {
  is_filled(haul, Cell { x: from.x, y: to.y }) and is_filled(haul, Cell { x: to.x, y: from.y })
}

// How many things stand on a cell that the player can't walk over.
pub spec fn bulk_at(haul: Haul, cell: Cell) -> Int {
  one_if(is_solid(haul.village, cell))
    + haul.carts.count(cart => cart.cell == cell)
    + one_if(haul.sledge.tail().cell == cell)
    + one_if(haul.sledge.bell().cell == cell)
    + one_if(haul.sledge.nose().cell == cell)
}

// How many lie there that the player can.
pub spec fn litter_at(haul: Haul, cell: Cell) -> Int {
  haul.logs.count(log => log.cell == cell) + haul.wedges.count_of(cell)
}

// ---- What's in the sledge's way

// Whether a move would take the sledge into this cell. Going back, it retraces its track.
pub spec fn is_next(sledge: Sledge, way: Way, cell: Cell) -> Bool {
  match way {
    :forward => is_step(sledge.nose().cell, sledge.nose().heading, cell)
    :back => sledge.track.size > 3 and sledge.track[sledge.track.size - 4].cell == cell
  }
}

pub spec fn leading(sledge: Sledge, way: Way) -> Stretch {
  sledge.track[sledge.track.size - if way is :forward { 1 } else { 3 }]
}

pub spec fn trailing(sledge: Sledge, way: Way) -> Stretch {
  sledge.track[sledge.track.size - if way is :forward { 3 } else { 1 }]
}

// Whether a log points along a heading, as the map draws the two.
pub spec fn is_end_on(angle: Angle, heading: Heading) -> Bool {
  match angle {
    :flat => heading is :east | :west
    :upright => heading is :north | :south
    :rising => heading is :northeast | :southwest
    :falling => heading is :northwest | :southeast
  }
}

// Whether a wall, a wedge or an end-on log keeps that end of the sledge out of the next cell.
pub spec fn is_chocked_at(haul: Haul, end: Stretch, next: Cell) -> Bool {
  is_walled_off(haul.village, end.cell, next)
    or haul.wedges.has(next)
    or any log in haul.logs { log.cell == next and is_end_on(log.angle, end.heading) }
}

// Whether a cart is in the next cell, or leaves no gap for some part of the sledge.
pub spec fn meets_cart_at(haul: Haul, end: Stretch, next: Cell) -> Bool {
  has_cart(haul, next)
    or is_squeeze(haul, end.cell, next)
    or is_squeeze(haul, haul.sledge.bell().cell, haul.sledge.nose().cell)
    or is_squeeze(haul, haul.sledge.tail().cell, haul.sledge.bell().cell)
}

// At the start of its track it's chocked behind, since there's no next cell.
pub spec fn is_chocked(haul: Haul, way: Way) -> Bool {
  every next: Cell {
    if is_next(haul.sledge, way, next) { is_chocked_at(haul, leading(haul.sledge, way), next) }
  }
}

pub spec fn meets_wall(haul: Haul, way: Way) -> Bool {
  every next: Cell {
    if is_next(haul.sledge, way, next) {
      is_walled_off(haul.village, leading(haul.sledge, way).cell, next)
    }
  }
}

pub spec fn meets_cart(haul: Haul, way: Way) -> Bool {
  any next: Cell {
    is_next(haul.sledge, way, next) and meets_cart_at(haul, leading(haul.sledge, way), next)
  }
}

pub spec fn is_clear(haul: Haul, way: Way) -> Bool {
  not is_chocked(haul, way) and not meets_cart(haul, way)
}

// ---- Rollers, and what a move does

pub spec fn has_enough_rollers(haul: Haul) -> Bool {
  haul.sledge.rollers.count_of(true) >= rollers_needed(haul.village, haul.sledge.bell().cell)
}

// Whether a move would leave a roller behind.
spec fn drops_roller(sledge: Sledge, way: Way) -> Bool {
  sledge.rollers[if way is :forward { 0 } else { 5 }]
}

spec fn meets_log(haul: Haul, way: Way) -> Bool {
  any log in haul.logs { is_next(haul.sledge, way, log.cell) }
}

pub spec fn rollers_after(haul: Haul, way: Way) -> Int {
  haul.sledge.rollers.count_of(true)
    + one_if(meets_log(haul, way))
    - one_if(drops_roller(haul.sledge, way))
}

// The sledge has gone one cell along its track, and each roller that stays beneath it has gone half
// a cell over the ground. No other roller has appeared among them.
pub spec fn has_rolled(before: Sledge, way: Way, after: Sledge) -> Bool {
  cells = if way is :forward { 1 } else { -1 }
  tail = 2 * (before.track.size - 3)
  after.track.size == before.track.size + cells
    and every i in 0..min(before.track.size, after.track.size) { after.track[i] == before.track[i] }
    and every at in tail + max(cells, 0)..tail + 6 + min(cells, 0) {
      after.has_roller_at(at + cells) == before.has_roller_at(at)
    }
}

// **Half as far.** Over two such moves, a roller goes two half cells.
pub proof fn two_cells_roll_one(first: Sledge, second: Sledge, third: Sledge, way: Way, at: Int) {
  require has_rolled(first, way, second), has_rolled(second, way, third)

  spec cells = third.track.size - first.track.size
  spec tail = 2 * (third.track.size - 3)
  claim cells == if way is :forward { 2 } else { -2 }
  claim if first.has_roller_at(at) and tail <= at + cells < tail + 6 {
    third.has_roller_at(at + cells)
  }
}

// One more roller has been pushed under it, and nothing else has moved.
pub spec fn is_jacked_up(before: Sledge, after: Sledge) -> Bool {
  after.track == before.track
    and after.rollers.count_of(true) == before.rollers.count_of(true) + 1
    and every slot in 0..6 {
      if before.rollers[slot] { after.rollers[slot] }
    }
}

// A move has taken on the log in its path, and left the last roller in the cell that it was in. The
// other logs lie where they did.
pub spec fn has_swapped_logs(before: Haul, way: Way, after: Haul) -> Bool {
  every cell: Cell {
    has_log(after, cell)
      == if cell == trailing(before.sledge, way).cell {
        drops_roller(before.sledge, way)
      } else {
        has_log(before, cell) and not is_next(before.sledge, way, cell)
      }
  }
}

// Where a move may leave the player. One who's in its path steps aside, or climbs over the sledge
// to the cell that it leaves.
pub spec fn makes_way(haul: Haul, way: Way, after: Cell) -> Bool {
  if not is_next(haul.sledge, way, haul.player) { return after == haul.player }
  is_beside(haul.player, after) or after == trailing(haul.sledge, way).cell
}

// ---- Slopes, and what holds the sledge

// The ground under the bell pulls it along the line from the bell to the nose.
pub spec fn downhill(haul: Haul) -> Way? {
  toward_nose = drop(haul.village, haul.sledge.bell().cell, haul.sledge.nose().cell)
  if toward_nose > 0 { :forward } else if toward_nose < 0 { :back } else { none }
}

// A rope holds only if the move would take the bell further from its tree.
pub spec fn is_roped(haul: Haul, way: Way) -> Bool {
  any tree in haul.ropes {
    distance_squared(tree, leading(haul.sledge, way).cell)
      > distance_squared(tree, haul.sledge.bell().cell)
  }
}

pub spec fn is_held(haul: Haul, way: Way) -> Bool { is_chocked(haul, way) or is_roped(haul, way) }

pub spec fn is_loose(haul: Haul) -> Bool { downhill(haul) is some(way) and not is_held(haul, way) }

pub spec fn is_over(haul: Haul) -> Bool {
  haul.is_cracked or mark_at(haul.village, haul.sledge.bell().cell) == 'X'
}

pub spec fn is_running(haul: Haul) -> Bool {
  is_loose(haul) and has_enough_rollers(haul) and not is_over(haul)
}

// The sledge isn't running, hasn't lost its last hold, and hasn't cracked the bell.
pub spec fn is_harmless(before: Haul, after: Haul) -> Bool {
  not is_running(after)
    and (is_loose(before) or not is_loose(after))
    and (before.is_cracked or not after.is_cracked)
}

// The sledge has gone one cell the way that the slope pulled, or has cracked the bell on a cart.
pub spec fn has_run(before: Haul, after: Haul) -> Bool {
  downhill(before) is some(way)
    and if meets_cart(before, way) {
      after.is_cracked
    } else {
      has_rolled(before.sledge, way, after.sledge)
    }
}

// Whether it would have run on this way, but for a wall.
pub spec fn hits_wall(haul: Haul, way: Way) -> Bool {
  downhill(haul) == way
    and has_enough_rollers(haul)
    and meets_wall(haul, way)
    and not is_roped(haul, way)
}

// ---- Actions

pub spec fn is_in_reach(tree: Cell, bell: Cell) -> Bool { distance_squared(tree, bell) <= 7 * 7 }

spec fn runs_short(haul: Haul, way: Way) -> Bool {
  rollers_after(haul, way) < rollers_needed(haul.village, leading(haul.sledge, way).cell)
}

// The founder heaves if the way is clear, every rope would still reach, and there are enough
// rollers both before and after.
pub spec fn may_heave(haul: Haul, way: Way) -> Bool {
  bell_after = leading(haul.sledge, way).cell
  is_clear(haul, way)
    and every tree in haul.ropes { is_in_reach(tree, bell_after) }
    and has_enough_rollers(haul)
    and not runs_short(haul, way)
}

// Whether laying a log in its path would leave it with just enough rollers after a move.
spec fn lacks_one_log(haul: Haul, way: Way) -> Bool {
  not meets_log(haul, way)
    and rollers_after(haul, way) + 1 == rollers_needed(haul.village, leading(haul.sledge, way).cell)
}

// Whether this is a true reason to give the player for refusing a heave.
pub spec fn explains(reason: Refusal, haul: Haul, way: Way) -> Bool {
  match reason {
    :over => is_over(haul)
    :running => is_running(haul)
    :blocked(:wall) => meets_wall(haul, way)
    :blocked(:wedge) => any wedge in haul.wedges { is_next(haul.sledge, way, wedge) }
    :blocked(:log_end_on) => meets_log(haul, way) and is_chocked(haul, way)
    :blocked(:cart) => meets_cart(haul, way)
    :grounded => not has_enough_rollers(haul)
    :rope_at_its_end => any tree in haul.ropes {
      not is_in_reach(tree, leading(haul.sledge, way).cell)
    }
    :needs_a_log => lacks_one_log(haul, way)
    :needs_more_logs => runs_short(haul, way) and not lacks_one_log(haul, way)
    else => false
  }
}

// The minutes that an action took, given what came of it.
pub spec fn minutes_for(before: Haul, action: Action, after: Haul) -> Int {
  match action {
    :heave(_) => 2
    :walk(_) if after.sledge != before.sledge => 15
    :walk(_) if mark_at(after.village, after.player) == '~' => 2
    else => 1
  }
}

// ---- Errands

// Each step's action is allowed, and leads to the haul that the next step starts from. This calls
// the rules for ordinary actions, since an errand is defined by them.
pub spec fn is_done_by_hand(start: Haul, steps: [Step], end: Haul) -> Bool {
  identical(start, haul_at(steps, 0, end)) and every i in 0..steps.size {
    steps[i].before.after(steps[i].action) returns after
      and identical(after, haul_at(steps, i + 1, end))
  }
}

spec fn haul_at(steps: [Step], index: Int, end: Haul) -> Haul {
  if 0 <= index < steps.size { steps[index].before } else { end }
}

// The sledge hasn't moved, isn't about to, and hasn't lost its last hold.
pub spec fn is_left_safe(before: Haul, after: Haul) -> Bool {
  after.sledge.track == before.sledge.track and is_harmless(before, after)
}
