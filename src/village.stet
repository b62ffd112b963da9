// The lie of the land in one village, which never changes during a haul.
import ./grid { Cell, Heading }
import ./sledge { Way, one_if }
import ./terms

// Every village is this many cells wide and tall.
pub const width = 40
pub const height = 14

// `mark` stands for the ground in a village's plan. `rollers` is how many the sledge needs while
// the bell is over it.
pub table Ground | mark: u8 | is_solid: Bool | rollers: Int | walk_minutes: Int {
  lane           | '.'      | false          | 2            | 1
  road           | '='      | false          | 2            | 1
  grass          | ','      | false          | 3            | 1
  mud            | '~'      | false          | 4            | 2
  tower_floor    | 'X'      | false          | 2            | 1
  falls_east     | '>'      | false          | 2            | 1
  falls_south    | 'v'      | false          | 2            | 1
  falls_west     | '<'      | false          | 2            | 1
  falls_north    | '^'      | false          | 2            | 1
  house          | '#'      | true           | 2            | 1
  church         | 'C'      | true           | 2            | 1
  hedge          | '%'      | true           | 2            | 1
  water          | 'w'      | true           | 2            | 1
  tree           | 'T'      | true           | 2            | 1
}

// Which way is downhill, or none on the level.
pub table fall_of(ground: Ground) -> Heading? {
  :falls_east  => :east
  :falls_south => :south
  :falls_west  => :west
  :falls_north => :north
  else         => none
}

// Which way this ground pulls a sledge that points along `heading`. Straight across a slope, it
// doesn't.
pub fn pull_along(ground: Ground, heading: Heading) -> Way? {
  fall = try fall_of(ground)
  pull = fall.dx * heading.dx + fall.dy * heading.dy
  if pull > 0 { :forward } else if pull < 0 { :back } else { none }
}

// A plan has a row of marks for each row of the map. Besides the ground's marks it has @ for the
// player, B for the bell and o for a loose log, which all start in a lane. E and S are carts on a
// road, going east and south.
pub data Village {
  name: Text,
  summary: Text = "",
  // What the founder says when there's nothing more pressing.
  advice: Text = "",
  // The minutes that a good haul takes.
  par: Int = 0,
  wedges: Size = 0,
  ropes: Size = 0,
  plan: List<Text>,
}

// A hedge runs all around the map.
pub fn Village.ground(self, cell: Cell) -> Ground {
  // **The map is read as it's marked.**
  spec marked = terms.mark_at(self, cell)
  claim result.is_solid == terms.is_solid(self, cell)
  claim result.rollers == terms.rollers_needed(self, cell)
  claim result.walk_minutes == if marked == '~' { 2 } else { 1 }
  claim (result is :tower_floor) == (marked == 'X')
  claim (result is :tree) == (marked == 'T')
  claim (result is :road) == (marked is '=' | 'E' | 'S')
  claim fall_of(result) == match marked {
    '>' => some(Heading.east)
    'v' => some(Heading.south)
    '<' => some(Heading.west)
    '^' => some(Heading.north)
    else => none
  }

  mark = @plan.get(cell.y)?.get(cell.x) else return :hedge
  if mark is '@' | 'B' | 'o' { return :lane }
  if mark is 'E' | 'S' { return :road }
  Ground.all.first_where(ground => ground.mark == mark) else panic("a plan has an unknown mark")
}

// Whether something solid bars a step. Two solid cells that touch at a corner are one wall.
pub fn Village.bars(self, from: Cell, to: Cell) -> Bool {
  claim result == terms.is_walled_off(self, from, to)

  (one, other) = from.flanks(to)
  @ground(to).is_solid or @ground(one).is_solid and @ground(other).is_solid
}

// Whether this is open ground with nothing on it at the start.
pub fn Village.is_bare(self, cell: Cell) -> Bool {
  claim result
    == not (terms.is_solid(self, cell) or terms.mark_at(self, cell) is '@' | 'B' | 'o' | 'E' | 'S')

  ground = @ground(cell)
  not ground.is_solid and @plan[cell.y][cell.x] == ground.mark
}

pub fn Village.cells_marked(self, mark: u8) -> List<Cell> {
  claim if mark != '%' {
    every cell: Cell {
      result.count_of(cell) == one_if(terms.mark_at(self, cell) == mark)
    }
  }

  var cells = List<Cell>()
  for y, row in @plan {
    for x, each_mark in row.bytes {
      invariant if mark != '%' {
        every cell: Cell {
          cells.count_of(cell) == one_if(
            terms.mark_at(self, cell) == mark and (cell.y < y or cell.y == y and cell.x < x)
          )
        }
      }

      if each_mark == mark { cells.push(Cell { x, y }) }
    }
  }

  cells
}
