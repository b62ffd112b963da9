// Draws the village from above. A cell is two columns wide, so that it looks square.
import extra/tui { Frame, Style }
import ./grid { Cell, Heading }
import ./haul { Haul }
import ./log { Angle }
import ./village { Ground, Village, height, width }

// Two columns of text, and their colors out of the terminal's 256. A terminal with only 16 shows
// the nearest that it has, so the shades are chosen for ink and paper to differ even then.
pub data Tile { text: Str, ink: u8, paper: u8 }

pub fn Tile.style(self) -> Style {
  Style { color: :numbered(@ink), background: :numbered(@paper), bold: true }
}

pub table ground_tile(ground: Ground) -> Tile {
  :lane        => Tile { text: "  ", ink: 95, paper: 179 }
  :road        => Tile { text: "::", ink: 245, paper: 248 }
  :grass       => Tile { text: ", ", ink: 71, paper: 65 }
  :mud         => Tile { text: "~~", ink: 137, paper: 58 }
  :tower_floor => Tile { text: "++", ink: 166, paper: 230 }
  :falls_east  => Tile { text: "> ", ink: 94, paper: 173 }
  :falls_south => Tile { text: "v ", ink: 94, paper: 173 }
  :falls_west  => Tile { text: "< ", ink: 94, paper: 173 }
  :falls_north => Tile { text: "^ ", ink: 94, paper: 173 }
  :house       => Tile { text: "▒▒", ink: 130, paper: 88 }
  :church      => Tile { text: "▓▓", ink: 248, paper: 240 }
  :hedge       => Tile { text: "▚▚", ink: 28, paper: 234 }
  :water       => Tile { text: "≈≈", ink: 117, paper: 26 }
  :tree        => Tile { text: "♣♣", ink: 192, paper: 22 }
}

table arrow(heading: Heading) -> Str {
  :east      => "→"
  :southeast => "↘"
  :south     => "↓"
  :southwest => "↙"
  :west      => "←"
  :northwest => "↖"
  :north     => "↑"
  :northeast => "↗"
}

table log_text(angle: Angle) -> Str {
  :upright => "┃"
  :rising  => "\u{2571}"
  :flat    => "━"
  :falling => "\u{2572}"
}

const timber = 16
const bronze = 220

pub fn draw(edit frame: Frame, haul: Haul) {
  for y in 0..height {
    for x in 0..width {
      put(edit frame, Cell { x, y }, ground_tile(haul.village.ground(Cell { x, y })))
    }
  }

  for tree in haul.ropes { draw_rope(edit frame, haul, tree) }
  for stretch in haul.course() { put_on_ground(edit frame, haul, stretch.cell, "·", 16) }
  for log in haul.logs {
    put(edit frame, log.cell, Tile { text: "{log_text(log.angle)} ", ink: 231, paper: 95 })
  }

  for wedge in haul.wedges {
    put(edit frame, wedge, Tile { text: "◢ ", ink: 231, paper: 160 })
  }

  for cart in haul.carts {
    put(edit frame, cart.cell, Tile { text: "Θ{arrow(cart.heading)}", ink: 231, paper: 54 })
  }

  draw_sledge(edit frame, haul)
  draw_player(edit frame, haul)
}

// A digit takes a tree's first column, so the second still shows whether it's tied.
pub fn draw_numbers(edit frame: Frame, trees: [Cell]) {
  for index, tree in trees {
    put(edit frame, tree, Tile { text: "{index + 1}", ink: 16, paper: 231 })
  }
}

fn draw_rope(edit frame: Frame, haul: Haul, tree: Cell) {
  bell = haul.sledge.bell().cell
  steps = max((bell.x - tree.x).abs(), (bell.y - tree.y).abs())
  for step in 1..steps {
    cell = Cell { x: between(tree.x, bell.x, step, steps), y: between(tree.y, bell.y, step, steps) }

    // In 16 colors white is lost on pale ground, and this pale pink turns magenta.
    is_pale = haul.village.ground(cell) is :lane | :road | :tower_floor
    put_on_ground(edit frame, haul, cell, "∞∞", if is_pale { 225 } else { 231 })
  }

  put(edit frame, tree, Tile { text: "♣§", ink: 231, paper: 22 })
}

// The nearest whole number to `step` out of `steps` of the way.
fn between(from: Int, to: Int, step: Int, steps: Int) -> Int {
  from + (2 * (to - from) * step + steps).floor_div(2 * steps)
}

fn draw_sledge(edit frame: Frame, haul: Haul) {
  nose = haul.sledge.nose()
  put(edit frame, haul.sledge.tail().cell, Tile { text: "▪▪", ink: 180, paper: timber })
  put(edit frame, haul.sledge.bell().cell, Tile { text: "▟▙", ink: bronze, paper: timber })
  put(edit frame, nose.cell, Tile { text: "{arrow(nose.heading)} ", ink: 231, paper: timber })
}

// The player's second column shows the log that they're carrying, or else what's underfoot.
fn draw_player(edit frame: Frame, haul: Haul) {
  if haul.is_carrying {
    put(edit frame, haul.player, Tile { text: "@●", ink: 16, paper: 231 })
  } else {
    put(edit frame, haul.player, Tile { text: "@{underfoot(haul) else " "}", ink: 16, paper: 51 })
  }
}

// The shape of what the player is standing over.
pub fn underfoot(haul: Haul) -> Str? {
  if haul.log_at(haul.player) is some(log) { return log_text(log.angle) }
  if haul.wedges.has(haul.player) { "◢" } else { none }
}

fn put_on_ground(edit frame: Frame, haul: Haul, cell: Cell, text: Str, ink: u8) {
  put(edit frame, cell, Tile { text, ink, paper: ground_tile(haul.village.ground(cell)).paper })
}

fn put(edit frame: Frame, cell: Cell, tile: Tile) {
  frame.put(2 * cell.x, cell.y, tile.text, tile.style())
}
