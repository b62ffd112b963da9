// Looks at the map and the side view as a terminal with only 16 colors shows them.
import extra/tui { Color, Frame, Run, Style }
import ./haul { Haul }
import ./map_view
import ./palette { Shade }
import ./scenes { haul_on, play }
import ./side_view
import ./village { Ground, height, width }
import ./villages

const hues: List<Color> = [:black, :red, :green, :yellow, :blue, :magenta, :cyan, :white]

// What such a terminal is sent for this color. A bright shade counts as the plain one.
fn hue(color: Color) -> Color {
  var screen = tui.Pane.new(2, 1, 0)
  _ = screen.push(tui.format_runs([Run { text: "x", style: Style { color } }], :ansi16))
  shown = screen.row(0)[0].style.color
  if shown is :numbered(number) { hues[number % 8] } else { shown }
}

test "each shade turns into the color that the palette says" {
  shade = each(Shade.all)
  expect hue(shade.color()) == shade.in_sixteen
}

data Look { mark: Char, ink: Color, paper: Color }

// One for each column.
fn looks(frame: Frame, row: Int) -> List<Look> {
  frame.runs()[row].flat_map(run => {
    (ink, paper) = (hue(run.style.color), hue(run.style.background))
    run.text.char_list().map(mark => Look { mark, ink, paper })
  })
}

fn map_of(haul: Haul) -> Frame {
  var frame = Frame.new((2 * width, height))
  map_view.draw(edit frame, haul)
  frame
}

test "in Crook Lane a hedge can be told from the grass, and a log shows which way it lies" {
  map = map_of(Haul.new(villages.all[1]))
  (hedge, grass, log) = (looks(map, 2)[2 * 7], looks(map, 1)[2 * 7], looks(map, 3)[2 * 2])
  expect hedge.mark == '▚' and hedge.ink != hedge.paper
  expect (hedge.ink, hedge.paper) != (grass.ink, grass.paper)
  expect log.mark == '┃' and log.ink != log.paper
}

fn side_of(haul: Haul) -> Frame {
  var frame = Frame.new((side_view.columns, side_view.rows))
  side_view.draw(edit frame, haul)
  frame
}

// The terminal's own background may be black or white.
fn Look.is_lost(self) -> Bool {
  if @paper is :usual { @ink is :black | :white } else { @ink == @paper }
}

// Only the texture of grass or a road may be lost.
fn expect_marks_show(haul: Haul) {
  for frame in [map_of(haul), side_of(haul)] {
    for row in 0..frame.rows {
      expect looks(frame, row).filter(look => look.is_lost() and look.mark is not ' ' | ',' | ':')
        == []
    }
  }
}

test "every kind of ground or wall shows its mark, and so does a rope that passes over it" {
  mark = Char(each(Ground.all).mark)
  var haul = haul_on(["T{mark}{mark}.B.{mark}{mark}", "@"])
  expect_marks_show(haul)
  play(edit haul, "r")
  expect map_of(haul).text().contains("∞∞∞∞")
  expect_marks_show(haul)
}

test "a log or a wedge shows on any ground, and underfoot or in hand" {
  mark = Char(each(Ground.all.filter(ground => not ground.is_solid)).mark)
  var haul = haul_on(["...o@..", ".B.{mark}{mark}.."])
  for key in "h j xxxxlwk".chars {
    play(edit haul, "{key}")
    expect_marks_show(haul)
  }
}

test "every mark shows at the start of each village" {
  expect_marks_show(Haul.new(villages.all[each(0..villages.all.size)]))
}

test "lanes don't share the houses' background" {
  row = looks(map_of(haul_on([".#@", ".B."])), 0)
  expect row[0].paper != row[2].paper
}
