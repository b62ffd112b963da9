// Plays the real villages at random, and looks for errands that let the player down.
import ./errand { Errand, plan }
import ./haul { Haul }
import ./scenes { village_named }
import ./wandering { Habits, wander }
import ./words

fn errands_in_reach(haul: Haul) -> List<Errand> {
  [Errand.fetch, Errand.fetch, Errand.fetch, Errand.chock]
    + haul.trees_in_reach().map(tree => Errand.rope(tree))
}

// Mostly heaves and errands, so that the sledge gets well on its way.
const headlong = Habits {
  turns: 60,
  moves: "EEEEEEEEEEzx.b",
  errands: errands_in_reach,
  yes_one_in: 1,
}

// No walk in a village takes hours, and a wait is only worth it if a cart then makes way.
fn expect_no_idle_wait(haul: Haul) {
  trip = plan(haul, :fetch) catch reason {
    expect reason != :too_long
    return
  }

  for step in trip.steps.filter(step => step.action is :wait) {
    var later = copy step.before
    var staying =
      later.carts.map(cart => cart.cell).filter(cell => cell.distance_squared(later.player) == 1)
    beside = staying.size
    for _ in 0..10 {
      later.act(:wait)
      staying.retain(cell => later.has_cart(cell))
    }

    expect staying.size < beside
  }
}

test "no errand waits for a cart that isn't going to leave" (seed: u64) {
  wander(village_named("Market Cross"), headlong, seed, (game, _) => expect_no_idle_wait(game.haul))
}

fn expect_fetch_as_advised(haul: Haul) {
  if not words.advice(haul).contains("Press f") { return }
  trip = plan(haul, :fetch)
  expect trip.end.sledge.roller_count() == haul.sledge.roller_count() + 1
}

test "when the advice is to press f, f jacks the sledge up" (seed: u64) {
  village = village_named(each("Church Hill", "High Tor"))
  wander(village, headlong, seed, (game, _) => expect_fetch_as_advised(game.haul))
}
