// Places and directions on a village's map. x grows to the east, and y to the south.
import ./terms

pub data Cell { x: Int, y: Int }

// The cases go clockwise, an eighth of a turn apart.
pub table Heading | dx: Int | dy: Int {
  east            | 1       | 0
  southeast       | 1       | 1
  south           | 0       | 1
  southwest       | -1      | 1
  west            | -1      | 0
  northwest       | -1      | -1
  north           | 0       | -1
  northeast       | 1       | -1
}

// The player and the carts only go these ways, so they can't slip past a corner.
pub type Side = Heading where it is :north | :east | :south | :west

pub fn Cell.step(self, heading: Heading) -> Cell {
  claim terms.is_step(self, heading, result)

  Cell { x: @x + heading.dx, y: @y + heading.dy }
}

pub fn Cell.around(self) -> List<Cell> { Heading.all.map(heading => @step(heading)) }

// The two cells that a diagonal step from here goes between. For a straight step, they're just its
// two ends.
pub fn Cell.flanks(self, to: Cell) -> (Cell, Cell) {
  (Cell { x: to.x, y: @y }, Cell { x: @x, y: to.y })
}

pub fn Cell.distance_squared(self, other: Cell) -> Int {
  claim result == terms.distance_squared(self, other)

  (@x - other.x).pow(2) + (@y - other.y).pow(2)
}

// Turns clockwise, or the other way if `eighths` is negative.
pub fn Heading.turned(self, eighths: Int) -> Heading {
  Heading.all[(Int(self) + eighths).floor_mod(8)]
}

pub fn Heading.is_diagonal(self) -> Bool { @dx != 0 and @dy != 0 }
