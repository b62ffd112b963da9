// Helpers that set up small scenes for the tests.
import ./grid { Cell }
import ./haul { Action, Haul }
import ./village { Village }

pub fn haul_on(plan: List<Text>) -> Haul { Haul.new(Village { name: "Test", plan }) }

pub fn at(x: Int, y: Int) -> Cell { Cell { x, y } }

table action_for(letter: Char) -> Action {
  'N'  => :walk(:north)
  'S'  => :walk(:south)
  'E'  => :walk(:east)
  'W'  => :walk(:west)
  'o'  => :lift_or_lay
  'z'  => :turn_log(:left)
  'x'  => :turn_log(:right)
  '>'  => :heave(:forward)
  '<'  => :heave(:back)
  else => panic("no action has that letter")
}

// Does an action for each letter, and fails at the first that's refused.
pub fn play(edit haul: Haul, letters: Str) {
  for letter in letters.chars { haul.act(action_for(letter)) }
}
