// The shades that the game draws with, out of the terminal's 256.
import extra/tui { Color }

// A terminal with only 16 colors shows the nearest that it has. `in_sixteen` is that color,
// counting a bright one as the plain one, and a mark is lost there if its ink and paper have the
// same. The shades with a comment are delicate, since one that looks much the same would turn into
// the wrong color. sixteen_colors.tests checks both the column and the marks.
pub table Shade | number: u8 | in_sixteen: Color {
  black         | 16         | :black
  soot          | 234        | :black  // Behind a hedge. Forest would turn green, like its leaves.
  dark_gray     | 240        | :black
  gray          | 245        | :black
  ash           | 246        | :black
  light_gray    | 248        | :white  // The church's stone. Ash would turn black, like the dark gray behind it.
  white         | 231        | :white
  maroon        | 88         | :red
  bark          | 95         | :red
  crimson       | 124        | :red
  brick         | 131        | :red
  brown         | 137        | :red
  scarlet       | 160        | :red
  orange        | 166        | :red  // The ++. Rust would turn yellow, like the cream behind it.
  clay          | 173        | :red
  tan           | 180        | :red
  apricot       | 215        | :red
  olive         | 58         | :yellow
  umber         | 94         | :yellow  // A slope's arrows. Bark would turn red, like the clay behind them.
  rust          | 130        | :yellow  // A house's mark. Brick would turn red, like the maroon behind it.
  sand          | 179        | :yellow  // A lane. Tan would turn red, like a house.
  lime          | 192        | :yellow  // A tree's mark. 120 would turn green, like the forest behind it.
  bronze        | 220        | :yellow
  cream         | 230        | :yellow
  forest        | 22         | :green
  leaf          | 28         | :green
  moss          | 65         | :green
  fern          | 71         | :green
  sage          | 151        | :green
  aqua          | 51         | :cyan
  sky           | 117        | :cyan
  blue          | 26         | :blue  // Water. 25 would turn cyan, like its sky-blue ripples.
  purple        | 54         | :magenta
  pink          | 225        | :magenta  // A rope over pale ground. White would be lost on a road.
}

pub fn Shade.color(self) -> Color { :numbered(@number) }
