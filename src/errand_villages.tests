// Plays the real villages at random, and looks for errands that let the player down.
import random
import ./errand { Errand, plan }
import ./game { Game }
import ./haul { Haul }
import ./scenes { actions }
import ./villages
import ./words

// Mostly heaves and errands, so that the sledge gets well on its way. Says yes to every warning.
fn wander(name: Str, seed: u64, look: fn(Haul)) {
  village = villages.all.first_where(village => village.name == name) else panic("it's a village")
  moves = actions("EEEEEEEEEEzx.b")
  var rng = random.new(seed), game = Game.new(village)
  for _ in 0..60 {
    look(game.haul)
    if rng.below(3) == 0 {
      errands = [Errand.fetch, Errand.fetch, Errand.fetch, Errand.chock]
        + game.haul.trees_in_reach().map(tree => Errand.rope(tree))
      _ = game.send_on(errands[rng.below(errands.size)]) catch _ {}
    } else {
      game.request(moves[rng.below(moves.size)]) catch _ {}
    }

    game.confirm()
    while game.haul.is_running() { game.run() }
    if game.haul.is_over() { game.undo() }
  }
}

// No walk in a village takes hours, and a wait is only worth it if a cart then makes way.
fn expect_no_idle_wait(haul: Haul) {
  trip = plan(haul, :fetch) catch reason {
    expect reason != :too_long
    return
  }

  for step in trip.steps.filter(step => step.action is :wait) {
    var later = copy step.before
    var staying =
      later.carts.map(cart => cart.cell).filter(cell => cell.distance_squared(later.player) == 1)
    beside = staying.size
    for _ in 0..10 {
      later.act(:wait)
      staying.retain(cell => later.has_cart(cell))
    }

    expect staying.size < beside
  }
}

test "no errand waits for a cart that isn't going to leave" (seed: u64) {
  wander("Market Cross", seed, haul => expect_no_idle_wait(haul))
}

fn expect_fetch_as_advised(haul: Haul) {
  if not words.advice(haul).contains("Press f") { return }
  trip = plan(haul, :fetch)
  expect trip.end.sledge.roller_count() == haul.sledge.roller_count() + 1
}

test "when the advice is to press f, f jacks the sledge up" (seed: u64) {
  wander(each("Church Hill", "High Tor"), seed, haul => expect_fetch_as_advised(haul))
}
