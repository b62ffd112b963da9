// Draws the village from above. A cell is two columns wide, so that it looks square.
import extra/tui { Frame, Style }
import ./grid { Cell, Heading }
import ./haul { Haul }
import ./log { Angle }
import ./palette { Shade }
import ./village { Ground, Village, height, width }

// Two columns of text, and their colors.
pub data Tile { text: Str, ink: Shade, paper: Shade }

pub fn Tile.style(self) -> Style {
  Style { color: @ink.color(), background: @paper.color(), bold: true }
}

pub table ground_tile(ground: Ground) -> Tile {
  :lane        => Tile { text: "  ", ink: :bark, paper: :sand }
  :road        => Tile { text: "::", ink: :gray, paper: :light_gray }
  :grass       => Tile { text: ", ", ink: :fern, paper: :moss }
  :mud         => Tile { text: "~~", ink: :brown, paper: :olive }
  :tower_floor => Tile { text: "++", ink: :orange, paper: :cream }
  :falls_east  => Tile { text: "> ", ink: :umber, paper: :clay }
  :falls_south => Tile { text: "v ", ink: :umber, paper: :clay }
  :falls_west  => Tile { text: "< ", ink: :umber, paper: :clay }
  :falls_north => Tile { text: "^ ", ink: :umber, paper: :clay }
  :house       => Tile { text: "▒▒", ink: :rust, paper: :maroon }
  :church      => Tile { text: "▓▓", ink: :light_gray, paper: :dark_gray }
  :hedge       => Tile { text: "▚▚", ink: :leaf, paper: :soot }
  :water       => Tile { text: "≈≈", ink: :sky, paper: :blue }
  :tree        => Tile { text: "♣♣", ink: :lime, paper: :forest }
}

table arrow(heading: Heading) -> Str {
  :east      => "→"
  :southeast => "↘"
  :south     => "↓"
  :southwest => "↙"
  :west      => "←"
  :northwest => "↖"
  :north     => "↑"
  :northeast => "↗"
}

table log_text(angle: Angle) -> Str {
  :upright => "┃"
  :rising  => "\u{2571}"
  :flat    => "━"
  :falling => "\u{2572}"
}

pub fn draw(edit frame: Frame, haul: Haul) {
  for y in 0..height {
    for x in 0..width {
      put(edit frame, Cell { x, y }, ground_tile(haul.village.ground(Cell { x, y })))
    }
  }

  for tree in haul.ropes { draw_rope(edit frame, haul, tree) }
  for stretch in haul.course() { put_on_ground(edit frame, haul, stretch.cell, "·", :black) }
  for log in haul.logs {
    put(edit frame, log.cell, Tile { text: "{log_text(log.angle)} ", ink: :white, paper: :bark })
  }

  for wedge in haul.wedges {
    put(edit frame, wedge, Tile { text: "◢ ", ink: :white, paper: :scarlet })
  }

  for cart in haul.carts {
    put(edit frame, cart.cell, Tile { text: "Θ{arrow(cart.heading)}", ink: :white, paper: :purple })
  }

  draw_sledge(edit frame, haul)
  draw_player(edit frame, haul)
}

// A digit takes a tree's first column, so the second still shows whether it's tied.
pub fn draw_numbers(edit frame: Frame, trees: [Cell]) {
  for index, tree in trees {
    put(edit frame, tree, Tile { text: "{index + 1}", ink: :black, paper: :white })
  }
}

fn draw_rope(edit frame: Frame, haul: Haul, tree: Cell) {
  bell = haul.sledge.bell().cell
  steps = max((bell.x - tree.x).abs(), (bell.y - tree.y).abs())
  for step in 1..steps {
    cell = Cell { x: between(tree.x, bell.x, step, steps), y: between(tree.y, bell.y, step, steps) }

    // In 16 colors white is lost on pale ground, and pink isn't.
    is_pale = haul.village.ground(cell) is :lane | :road | :tower_floor
    put_on_ground(edit frame, haul, cell, "∞∞", if is_pale { :pink } else { :white })
  }

  put(edit frame, tree, Tile { text: "♣§", ink: :white, paper: :forest })
}

// The nearest whole number to `step` out of `steps` of the way.
fn between(from: Int, to: Int, step: Int, steps: Int) -> Int {
  from + (2 * (to - from) * step + steps).floor_div(2 * steps)
}

fn draw_sledge(edit frame: Frame, haul: Haul) {
  nose = haul.sledge.nose()
  put(edit frame, haul.sledge.tail().cell, Tile { text: "▪▪", ink: :tan, paper: :black })
  put(edit frame, haul.sledge.bell().cell, Tile { text: "▟▙", ink: :bronze, paper: :black })
  put(edit frame, nose.cell, Tile { text: "{arrow(nose.heading)} ", ink: :white, paper: :black })
}

// The player's second column shows the log that they're carrying, or else what's underfoot.
fn draw_player(edit frame: Frame, haul: Haul) {
  if haul.is_carrying {
    put(edit frame, haul.player, Tile { text: "@●", ink: :black, paper: :white })
  } else {
    put(edit frame, haul.player, Tile {
      text: "@{underfoot(haul) else " "}",
      ink: :black,
      paper: :aqua,
    })
  }
}

// The shape of what the player is standing over.
pub fn underfoot(haul: Haul) -> Str? {
  if haul.log_at(haul.player) is some(log) { return log_text(log.angle) }
  if haul.wedges.has(haul.player) { "◢" } else { none }
}

fn put_on_ground(edit frame: Frame, haul: Haul, cell: Cell, text: Str, ink: Shade) {
  put(edit frame, cell, Tile { text, ink, paper: ground_tile(haul.village.ground(cell)).paper })
}

fn put(edit frame: Frame, cell: Cell, tile: Tile) {
  frame.put(2 * cell.x, cell.y, tile.text, tile.style())
}
