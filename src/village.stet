// The lie of the land in one village, which never changes during a haul.
import ./grid { Cell }

// Every village is this many cells wide and tall.
pub const width = 40
pub const height = 14

// `mark` stands for the ground in a village's plan.
pub table Ground | mark: u8 | is_solid: Bool {
  lane           | '.'      | false
  grass          | ','      | false
  tower_floor    | 'X'      | false
  house          | '#'      | true
  church         | 'C'      | true
  hedge          | '%'      | true
  water          | 'w'      | true
  tree           | 'T'      | true
}

// A plan has a row of marks for each row of the map. Besides the ground's marks it has @ for the
// player, who starts in a lane.
pub data Village { name: Text, plan: List<Text> }

// A hedge runs all around the map.
pub fn Village.ground(self, cell: Cell) -> Ground {
  mark = @plan.get(cell.y)?.get(cell.x) else return :hedge
  if mark == '@' { return :lane }
  Ground.all.first_where(ground => ground.mark == mark) else panic("a plan has an unknown mark")
}

pub fn Village.cells_marked(self, mark: u8) -> List<Cell> {
  var cells = List<Cell>()
  for y, row in @plan {
    for x, each_mark in row.bytes {
      if each_mark == mark { cells.push(Cell { x, y }) }
    }
  }

  cells
}
