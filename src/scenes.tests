// Helpers that set up small scenes for the tests.
import ./grid { Cell }
import ./haul { Action, Haul }
import ./village { Village }

pub fn haul_on(plan: List<Text>) -> Haul {
  Haul.new(Village { name: "Test", plan, wedges: 2, ropes: 1 })
}

pub fn at(x: Int, y: Int) -> Cell { Cell { x, y } }

table action_for(letter: Char) -> Action {
  'N'  => :walk(:north)
  'S'  => :walk(:south)
  'E'  => :walk(:east)
  'W'  => :walk(:west)
  'o'  => :lift_or_lay
  'z'  => :turn_log(:left)
  'x'  => :turn_log(:right)
  'w'  => :wedge
  'r'  => :rope
  '.'  => :wait
  '>'  => :heave(:forward)
  '<'  => :heave(:back)
  else => panic("no action has that letter")
}

pub fn actions(letters: Str) -> List<Action> {
  letters.char_list().map(letter => action_for(letter))
}

// Does an action for each letter, and fails at the first that's refused.
pub fn play(edit haul: Haul, letters: Str) {
  for action in actions(letters) { haul.act(action) }
}

// Lets the sledge run until it stops, and returns how many cells it went.
pub fn run_out(edit haul: Haul) -> Int {
  var cells = 0
  while haul.is_running() {
    haul.run()
    cells += 1
  }

  cells
}
