// Helpers that set up small scenes for the tests. Every test spells its moves as the game's own
// keys, with E for Enter, so "lj E" walks east and south, lifts or lays a log, and heaves.
import ./game { Forecast, Game }
import ./grid { Cell }
import ./haul { Action, Haul }
import ./village { Village }
import ./villages

pub fn haul_on(plan: List<Text>) -> Haul {
  Haul.new(Village { name: "Test", plan, wedges: 2, ropes: 1 })
}

pub fn village_named(name: Str) -> Village {
  villages.all.first_where(village => village.name == name) else panic("no village has that name")
}

pub fn at(x: Int, y: Int) -> Cell { Cell { x, y } }

// This repeats app.stet's table, which a test compares it with.
table action_for(key: Char) -> Action {
  'k'  => :walk(:north)
  'j'  => :walk(:south)
  'l'  => :walk(:east)
  'h'  => :walk(:west)
  ' '  => :lift_or_lay
  'z'  => :turn_log(:left)
  'x'  => :turn_log(:right)
  'w'  => :wedge
  'r'  => :rope
  '.'  => :wait
  'E'  => :heave(:forward)
  'b'  => :heave(:back)
  else => panic("no action has that key")
}

pub fn actions(keys: Str) -> List<Action> { keys.char_list().map(key => action_for(key)) }

// Does an action for each key, and fails at the first that's refused.
pub fn play(edit haul: Haul, keys: Str) {
  for action in actions(keys) { haul.act(action) }
}

// Lets the sledge run until it stops, and returns how many cells it went.
pub fn run_out(edit haul: Haul) -> Int {
  var cells = 0
  while haul.is_running() {
    haul.run()
    cells += 1
  }

  cells
}

// The same for a game, whose haul can only be moved through it.
pub fn finish_run(edit game: Game) {
  while game.haul.is_running() { game.run() }
}

pub fn foreseen(game: Game) -> Forecast? { game.warning?.forecast }
