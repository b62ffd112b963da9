// Looks at the map and the side view as a terminal with only 16 colors shows them.
import extra/tui { Color, Frame, Run, Style }
import ./haul { Haul }
import ./map_view
import ./village { height, width }
import ./villages

const hues: List<Color> = [:black, :red, :green, :yellow, :blue, :magenta, :cyan, :white]

// What such a terminal is sent for this color. A bright shade counts as the plain one.
fn hue(color: Color) -> Color {
  var screen = tui.Pane.new(2, 1, 0)
  _ = screen.push(tui.format_runs([Run { text: "x", style: Style { color } }], :ansi16))
  shown = screen.row(0)[0].style.color
  if shown is :numbered(number) { hues[number % 8] } else { shown }
}

data Look { mark: Char, ink: Color, paper: Color }

// One for each column.
fn looks(frame: Frame, row: Int) -> List<Look> {
  frame.runs()[row].flat_map(run => {
    (ink, paper) = (hue(run.style.color), hue(run.style.background))
    run.text.char_list().map(mark => Look { mark, ink, paper })
  })
}

fn map_of(haul: Haul) -> Frame {
  var frame = Frame.new((2 * width, height))
  map_view.draw(edit frame, haul)
  frame
}

test "in Crook Lane a hedge can be told from the grass, and a log shows which way it lies" {
  map = map_of(Haul.new(villages.all[1]))
  (hedge, grass, log) = (looks(map, 2)[2 * 7], looks(map, 1)[2 * 7], looks(map, 3)[2 * 2])
  expect hedge.mark == '▚' and hedge.ink != hedge.paper
  expect (hedge.ink, hedge.paper) != (grass.ink, grass.paper)
  expect log.mark == '┃' and log.ink != log.paper
}
