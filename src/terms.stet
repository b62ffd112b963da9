// What the words in the rules mean, for the claims to use. These go by NOTES.md and the marks on a
// plan. They repeat some of the code on purpose: if they called it, one slip would change both.
import ./grid { Cell, Heading }
import ./haul { Haul }
import ./village { Village }

// Beyond the plan it's all hedge.
pub spec fn mark_at(village: Village, cell: Cell) -> u8 {
  opaque
  village.plan.get(cell.y)?.get(cell.x) else '%'
}

// Houses, the church, hedges, water and trees.
pub spec fn is_solid(village: Village, cell: Cell) -> Bool {
  mark_at(village, cell) is '#' | 'C' | '%' | 'w' | 'T'
}

// A step is walled off if it ends in something solid, or goes between two solid cells.
pub spec fn is_walled_off(village: Village, from: Cell, to: Cell) -> Bool {
  is_solid(village, to)
    or is_solid(village, Cell { x: from.x, y: to.y })
      and is_solid(village, Cell { x: to.x, y: from.y })
}

pub spec fn rollers_needed(village: Village, cell: Cell) -> Int {
  match mark_at(village, cell) {
    '~' => 4
    ',' => 3
    else => 2
  }
}

pub spec fn has_enough_rollers(haul: Haul) -> Bool {
  haul.sledge.rollers.count_of(true) >= rollers_needed(haul.village, haul.sledge.bell().cell)
}

pub spec fn eastward(heading: Heading) -> Int {
  match heading {
    :northeast | :east | :southeast => 1
    :northwest | :west | :southwest => -1
    :north | :south => 0
  }
}

pub spec fn southward(heading: Heading) -> Int {
  match heading {
    :southwest | :south | :southeast => 1
    :northwest | :north | :northeast => -1
    :east | :west => 0
  }
}

pub spec fn is_step(from: Cell, heading: Heading, to: Cell) -> Bool {
  to.x == from.x + eastward(heading) and to.y == from.y + southward(heading)
}
