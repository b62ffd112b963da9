// Plays a village at random, with an errand about every third turn.
import random
import ./errand { Errand }
import ./game { Game }
import ./haul { Haul }
import ./scenes { actions, finish_run }
import ./village { Village }

// Moves and errands are drawn evenly from these lists, so one that's repeated comes up more often.
pub data Habits {
  turns: Int,
  moves: Text,
  errands: fn(Haul) -> List<Errand>,
  // The player says yes to one warning in this many.
  yes_one_in: Int,
}

// Before each turn, shows `look` the game, and the errand if one is about to be tried. By then any
// warning has been answered, any run has ended, and a haul that's over has been undone.
pub fn wander(village: Village, habits: Habits, seed: u64, look: fn(Game, Errand?)) {
  moves = actions(habits.moves)
  var rng = random.new(seed), game = Game.new(village)
  for _ in 0..habits.turns {
    if rng.below(3) == 0 {
      errands = habits.errands(game.haul)
      errand = errands[rng.below(errands.size)]
      look(game, errand)
      _ = game.send_on(errand) catch _ {}
    } else {
      look(game, none)
      game.request(moves[rng.below(moves.size)]) catch _ {}
    }

    if rng.below(habits.yes_one_in) == 0 { game.confirm() } else { game.decline() }
    finish_run(edit game)
    if game.haul.is_over() { game.undo() }
  }
}
