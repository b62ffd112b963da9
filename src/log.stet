// Loose logs, and how they steer the sledge.
import ./grid { Cell, Heading }
import ./terms

// The line that a log lies along, as the map shows it. The cases go clockwise.
pub type Angle = upright | rising | flat | falling

pub data Log { cell: Cell, angle: Angle }

// The angle at which a log rolls along this heading.
pub table square_to(heading: Heading) -> Angle {
  :east or :west           => :upright
  :southeast or :northwest => :rising
  :south or :north         => :flat
  :southwest or :northeast => :falling
}

pub fn Angle.turned(self, eighths: Int) -> Angle { Angle.all[(Int(self) + eighths).floor_mod(4)] }

// The sledge swings square to a log that it rides onto, by an eighth of a turn at most. Returns
// none if the log lies end on, and so can't roll.
pub fn Angle.steer(self, heading: Heading) -> Heading? {
  claim (result is none) == terms.is_end_on(self, heading)
  claim if result is some(after) {
    terms.is_gentle_bend(heading, after) and square_to(after) == self
  }

  [0, -1, 1].map(eighths => heading.turned(eighths)).first_where(each => square_to(each) == self)
}

test "turning a log steers the sledge the same way, until it lies end on" {
  heading = each(Heading.all)
  for eighths in -1..=1 {
    expect square_to(heading).turned(eighths).steer(heading) == heading.turned(eighths)
  }

  expect square_to(heading).turned(2).steer(heading) is none
}
