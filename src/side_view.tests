import ./map_view
import ./scenes { haul_on, play }
import ./sitting { Sitting, foundry_green_route, sit_down }

fn picture(haul: Haul) -> List<Text> {
  var frame = Frame.new((columns, rows))
  draw(edit frame, haul)
  frame.text().lines().map(line => Text(line.trim_end()))
}

fn lane_or_house() -> Str { each(".", "#") }

fn style_of(frame: Frame, row: Int, text: Str) -> Style? {
  frame.runs()[row].first_where(run => run.text.contains(text))?.style
}

// The style of this shape where it fills the side view's cell just ahead of the sledge.
fn Sitting.wall_ahead(edit self, shape: Str) -> Style? {
  frame = @frame()
  row = village.height + 2
  ahead = frame.text().lines()[row].char_list()[24..30]
  if ahead != shape.char_list() { return none }
  frame.runs()[row].first_where(run => run.text.contains(shape))?.style
}

test "the rollers slip back a slot with each heave, and drop out behind" {
  var haul = haul_on(["@......", ".B.o..."])
  expect picture(haul)[log_row] == "         (o)   (o)   (o) ●"
  play(edit haul, "E")
  expect picture(haul)[log_row] == "      (o)   (o)   (o)(o)"
  play(edit haul, "E")
  expect picture(haul)[log_row] == "    ●    (o)   (o)(o)"
}

test "it shows the slope, and the rope and wedge that hold the sledge" {
  var haul = haul_on(["T@.....", ".B>>>>#"])
  play(edit haul, "rEllljw")
  expect picture(haul)[0].starts_with("♣──")
  expect picture(haul)[log_row].ends_with("◢█")
  expect picture(haul)[ground_row] == "▔▔▔▔▔▔▔▔▔▔▔▔> > > > > > > > > > > >"
}

test "a road looks unlike a lane" {
  expect picture(haul_on(["@....", ".B.=."]))[ground_row].ends_with("▔▔▔▔▔▔::::::▔▔▔▔▔▔")
}

test "two walls that touch at a corner are drawn as a wall, and hide the log beyond them" {
  var haul = haul_on(["...@..", ".B.o#.", "...#o.", "......"])
  play(edit haul, "jxkE")
  expect picture(haul)[log_row] == "      (o)   (o)   (o)(o)▒▒▒▒▒▒"
}

test "the first wall that's drawn ahead is where the founder's heaves would stop" {
  var haul = haul_on([
    "...@..",
    ".B.o{lane_or_house()}{lane_or_house()}",
    "...{lane_or_house()}{lane_or_house()}{lane_or_house()}",
    "....{lane_or_house()}{lane_or_house()}",
  ])

  play(edit haul, each("E", "jxkE"))
  drawn = picture(haul)[log_row].char_list()
  for ahead in 0..cells_ahead {
    if drawn.get((length + 1 + ahead) * cell_columns) == '▒' {
      expect play(edit haul, "E") fails :blocked(:wall)
      return
    }

    play(edit haul, "E")
  }
}

test "the church, a hedge, water and a tree each have the shape and colors that the map gives them" {
  (mark, shape) = each(("C", "▓▓"), ("%", "▚▚"), ("w", "≈≈"), ("T", "♣♣"))
  haul = haul_on([".B.{mark}@"])
  var side = Frame.new((columns, rows)), map = Frame.new((10, 1))
  draw(edit side, haul)
  map_view.draw(edit map, haul)
  on_map = style_of(map, 0, shape) else panic("it's on the map")
  for row in 1..=log_row { expect style_of(side, row, shape.repeat(3)) == on_map }
}

test "each wall ahead has its own shape, and the map's edge is a hedge" {
  (lane, ahead) = each(("#T", "▒▒▒▒▒▒♣♣♣♣♣♣"), (".w", "      ≈≈≈≈≈≈"), ("C", "▓▓▓▓▓▓▚▚▚▚▚▚"))
  expect picture(haul_on(["@...", ".B.{lane}"]))[log_row].ends_with(ahead)
}

test "the side view shows the gray church ahead once the bell is home" {
  var sitting = sit_down()
  _ = sitting.press("E{foundry_green_route}uU")
  expect sitting.wall_ahead("▓▓▓▓▓▓")?.color == :numbered(248)
}

test "the side view shows a green hedge when the sledge's nose is against one" {
  var sitting = sit_down()
  _ = sitting.press("EEEEfEEfxEfxE")
  expect sitting.haul().minutes == 51 and sitting.haul().obstacle(:forward) == :wall
  expect sitting.wall_ahead("▚▚▚▚▚▚")?.color == :numbered(28)
}
