// Draws the village from above. A cell is two columns wide, so that it looks square.
import extra/tui { Frame, Style }
import ./grid { Cell }
import ./haul { Haul }
import ./village { Ground, Village, height, width }

// Two columns of text, and their colors out of the terminal's 256.
data Tile { text: Str, ink: u8, paper: u8 }

table ground_tile(ground: Ground) -> Tile {
  :lane        => Tile { text: "  ", ink: 95, paper: 180 }
  :grass       => Tile { text: ", ", ink: 71, paper: 65 }
  :tower_floor => Tile { text: "++", ink: 130, paper: 230 }
  :house       => Tile { text: "▒▒", ink: 131, paper: 88 }
  :church      => Tile { text: "▓▓", ink: 248, paper: 240 }
  :hedge       => Tile { text: "▚▚", ink: 28, paper: 22 }
  :water       => Tile { text: "≈≈", ink: 117, paper: 25 }
  :tree        => Tile { text: "♣♣", ink: 120, paper: 22 }
}

pub fn draw(edit frame: Frame, haul: Haul) {
  for y in 0..height {
    for x in 0..width {
      put(edit frame, Cell { x, y }, ground_tile(haul.village.ground(Cell { x, y })))
    }
  }

  put(edit frame, haul.player, Tile { text: "@ ", ink: 231, paper: 19 })
}

fn put(edit frame: Frame, cell: Cell, tile: Tile) {
  style = Style { color: :numbered(tile.ink), background: :numbered(tile.paper), bold: true }
  frame.put(2 * cell.x, cell.y, tile.text, style)
}
