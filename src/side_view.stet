// Draws the sledge from the side, facing right, so that the player can count its rollers and watch
// them slip back. A cell is six columns wide here, and a roller's slot is three.
import extra/tui { Frame, Style }

import ./haul { Haul }
import ./map_view { ground_tile }
import ./palette { Shade }
import ./sledge { Stretch, Way, length }
import ./village { Ground, pull_along }

pub const columns = 36
pub const rows = 6

const cell_columns = 6
const slot_columns = 3
const log_row = 4
const ground_row = 5
const cells_ahead = 2

const whole_bell: [Str; 3] = ["  ▄██▄  ", " ▐████▌ ", "▄██████▄"]
const cracked_bell: [Str; 3] = ["  ▄█ ▄  ", " ▐█▛▗█▌ ", "▄██▙ ██▄"]
const founder: [Str; 3] = [" o \\", "/|\\ \\", "/ \\  \\"]

const bell = Style { color: Shade.bronze.color() }
const wood = Style { color: Shade.brown.color() }
const roller = Style { color: Shade.apricot.color(), bold: true }
const about_to_drop = Style { color: :red, bold: true }
const wedge = Style { color: :red, bold: true }
const rope = Style { color: Shade.sage.color() }
const red_wall = Style { color: Shade.brick.color() }

// One cell of ground seen edge on. A slope is drawn by the way that it pulls the sledge, so it's
// level for one that points straight across it.
table ground_strip(ground: Ground, pull: Way?) -> (Str, Shade) {
  _            | some(:forward) => ("> > > ", :clay)
  _            | some(:back)    => ("< < < ", :clay)
  :road        | none           => ("::::::", :light_gray)
  :mud         | none           => ("~~~~~~", :brown)
  :grass       | none           => (`""""""`, :fern)
  :tower_floor | none           => ("++++++", :cream)
  _            | none           => ("▔▔▔▔▔▔", :tan)
}

pub fn draw(edit frame: Frame, haul: Haul) {
  sledge = haul.sledge
  for row, line in founder { frame.put(0, row + 1, line, Style {}) }
  for row, line in if haul.is_cracked { cracked_bell } else { whole_bell } {
    frame.put(11, row, line, bell)
  }

  frame.put(cell_columns, 3, "▀▀▀▀▀▀▀▀▀▀▀▀▀▀▀▀▀▘", wood)
  for slot, is_there in sledge.rollers {
    style = if slot == 0 { about_to_drop } else { roller }
    if is_there {
      frame.put(cell_columns + slot * slot_columns, log_row, "(o)", style)
    }
  }

  // The cell behind the tail, the three under the sledge, and then those ahead.
  first = sledge.track.size - length - 1
  for place in 0..=length {
    if sledge.track.get(first + place) is some(stretch) {
      draw_cell(edit frame, haul, place, stretch, is_wall: false)
    }
  }

  var cell = sledge.nose().cell, heading = sledge.nose().heading
  course = haul.course()
  for ahead in 0..cells_ahead {
    is_wall = haul.village.bars(cell, cell.step(heading))
    cell = cell.step(heading)
    if course.get(ahead) is some(stretch) { heading = stretch.heading }
    draw_cell(edit frame, haul, length + 1 + ahead, Stretch { cell, heading }, is_wall)
  }

  draw_ropes(edit frame, haul)
}

fn draw_cell(edit frame: Frame, haul: Haul, place: Int, stretch: Stretch, is_wall: Bool) {
  column = place * cell_columns
  ground = haul.village.ground(stretch.cell)
  (text, shade) = ground_strip(ground, pull_along(ground, stretch.heading))
  frame.put(column, ground_row, text, Style { color: shade.color() })
  is_behind = place == 0
  if is_wall {
    (shape, style) = wall_look(ground)
    for row in 1..=log_row { frame.put(column, row, shape, style) }
  } else if haul.log_at(stretch.cell) is not none {
    frame.put(if is_behind { column + slot_columns } else { column }, log_row, " ● ", wood)
  } else if haul.wedges.has(stretch.cell) {
    frame.put(column, log_row, if is_behind { "    █◣" } else { "◢█" }, wedge)
  }
}

// The red wall is a house, or a gap between two corners that the sledge can't get through.
fn wall_look(ground: Ground) -> (Text, Style) {
  if ground is :house or not ground.is_solid { return ("▒▒▒▒▒▒", red_wall) }
  tile = ground_tile(ground)
  (tile.text.repeat(3), tile.style())
}

// A rope is drawn on the side that it pulls from.
fn draw_ropes(edit frame: Frame, haul: Haul) {
  if haul.is_roped(:forward) { frame.put(0, 0, "♣────────────", rope) }
  if haul.is_roped(:back) { frame.put(17, 0, "───────────────♣", rope) }
}
