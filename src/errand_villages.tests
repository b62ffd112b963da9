// Plays the real villages at random, and looks for errands that let the player down.
import random
import ./errand { Errand, plan }
import ./game { Game }
import ./haul { Haul }
import ./scenes { actions }
import ./villages

// Mostly heaves and fetches, so that the sledge gets well on its way. Says yes to every warning.
fn wander(name: Str, seed: u64, look: fn(Haul)) {
  village = villages.all.first_where(village => village.name == name) else panic("it's a village")
  moves = actions(">>>>>>>>>>zx.<")
  var rng = random.new(seed), game = Game.new(village)
  for _ in 0..60 {
    look(game.haul)
    if rng.below(3) == 0 {
      _ = game.send_on(if rng.below(4) == 0 { Errand.chock } else { Errand.fetch }) catch _ {}
    } else {
      game.request(moves[rng.below(moves.size)]) catch _ {}
    }

    game.confirm()
    while game.haul.is_running() { game.run() }
    if game.haul.is_over() { game.undo() }
  }
}

// No walk in a village takes hours, and a wait is only worth it if a cart then makes way.
fn expect_no_idle_wait(haul: Haul) {
  trip = plan(haul, :fetch) catch reason {
    expect reason != :too_long
    return
  }

  for step in trip.steps.filter(step => step.action is :wait) {
    var later = copy step.before
    var staying =
      later.carts.map(cart => cart.cell).filter(cell => cell.distance_squared(later.player) == 1)
    beside = staying.size
    for _ in 0..10 {
      later.act(:wait)
      staying.retain(cell => later.has_cart(cell))
    }

    expect staying.size < beside
  }
}

test "no errand waits for a cart that isn't going to leave" (seed: u64) {
  wander("Market Cross", seed, haul => expect_no_idle_wait(haul))
}
