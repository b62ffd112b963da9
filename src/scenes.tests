// Helpers that set up small scenes for the tests. Every test spells its moves as the game's own
// keys, with E for Enter, so "lj E" walks east and south, lifts or lays a log, and heaves.
import ./game { Forecast, Game }
import ./grid { Cell }
import ./haul { Action, Haul }
import ./village { Village }
import ./villages

pub fn haul_on(plan: List<Text>) -> Haul {
  Haul.new(Village { name: "Test", plan, wedges: 2, ropes: 1 })
}

pub fn village_named(name: Str) -> Village {
  villages.all.first_where(village => village.name == name) else panic("no village has that name")
}

pub fn at(x: Int, y: Int) -> Cell { Cell { x, y } }

// This repeats app.stet's table, which a test compares it with.
table action_for(key: Char) -> Action {
  'k'  => :walk(:north)
  'j'  => :walk(:south)
  'l'  => :walk(:east)
  'h'  => :walk(:west)
  ' '  => :lift_or_lay
  'z'  => :turn_log(:left)
  'x'  => :turn_log(:right)
  'w'  => :wedge
  'r'  => :rope
  '.'  => :wait
  'E'  => :heave(:forward)
  'b'  => :heave(:back)
  else => panic("no action has that key")
}

pub fn actions(keys: Str) -> List<Action> { keys.char_list().map(key => action_for(key)) }

// Does an action for each key, and fails at the first that's refused.
pub fn play(edit haul: Haul, keys: Str) {
  for action in actions(keys) { haul.act(action) }
}

// Lets the sledge run until it stops, and returns how many cells it went.
pub fn run_out(edit haul: Haul) -> Int {
  var cells = 0
  while haul.is_running() {
    haul.run()
    cells += 1
  }

  cells
}

pub fn game_after(plan: List<Text>, keys: Str) -> Game {
  var game = Game.of(haul_on(plan))
  request_each(edit game, keys)
  game
}

// Only the last of these actions may bring a warning.
pub fn request_each(edit game: Game, keys: Str) {
  for action in actions(keys) {
    expect game.warning is none
    game.request(action)
  }
}

// The keys "rE" tie the sledge, and heave it onto the slope.
pub const roped_slope: List<Text> = ["T@......", ".B>>>>>."]

// Like `run_out`, since a game's haul can only be moved through the game.
pub fn finish_run(edit game: Game) {
  while game.haul.is_running() { game.run() }
}

pub fn foreseen(game: Game) -> Forecast? { game.warning?.forecast }
