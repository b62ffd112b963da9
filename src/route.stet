// Finds the player's way on an errand. Routes ignore the carts, which will have moved on, but
// avoid the steps that the errand has ruled out.
import ./grid { Cell, Side }
import ./haul { Haul }

// In order of preference, between equally quick steps.
pub const sides: [Side; 4] = [:north, :east, :south, :west]

// Steps from one cell into another. Each is only ruled out in that direction.
pub type RuledOut = Set<(Cell, Cell)>

// The cell that's fewest minutes' walk away, or none if there's no way to any of them. Ties go to
// the northmost, and then the westmost.
pub fn nearest(haul: Haul, cells: [Cell], ruled_out: RuledOut = Set()) -> Cell? {
  minutes = minutes_from(haul, haul.player, (from, to) => ruled_out.has((from, to)))
  cells.filter(cell => minutes.has(cell)).min_by(cell => (minutes[cell], cell.y, cell.x))
}

// The first step of the quickest walk to another cell, which the player has to be able to reach.
pub fn first_step(haul: Haul, goal: Cell, ruled_out: RuledOut = Set()) -> Side {
  // The walk back from the goal to a cell counts that cell's minutes, so it includes this step.
  minutes = minutes_from(haul, goal, (from, to) => ruled_out.has((to, from)))
  open = sides.filter(side => {
    next = haul.player.step(side)
    minutes.has(next) and not ruled_out.has((haul.player, next))
  })

  open.min_by(side => minutes[haul.player.step(side)]) else panic("there's a way to the goal")
}

// How long it takes to walk from `start` to each cell that can be reached.
fn minutes_from(haul: Haul, start: Cell, is_ruled_out: fn(Cell, Cell) -> Bool) -> Map<Cell, Int> {
  var minutes = Map.of_pairs([(start, 0)]), pending = Deque<Cell>()
  pending.push_back(start)
  while pending.pop_front() is some(cell) {
    for side in sides {
      next = cell.step(side)
      ground = haul.village.ground(next)
      if ground.is_solid or haul.sledge.covers(next) or is_ruled_out(cell, next) { continue }
      total = minutes[cell] + ground.walk_minutes
      if minutes.get(next) is some(best) and best <= total { continue }
      minutes[next] = total
      pending.push_back(next)
    }
  }

  minutes
}
