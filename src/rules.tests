// Plays at random in a cramped yard that has a bit of everything, and checks the rules in NOTES.md
// after each step. The checks work from the map and the pieces, and not from the haul's own rules.
import random
import ./game { Game }
import ./grid { Cell }
import ./haul { Action, Haul, Turn }
import ./village { Village }
import ./villages

const yard = Village {
  name: "Yard",
  wedges: 2,
  ropes: 2,
  plan: [
    "..T.>>.S,<T.",
    "@ooo>>o=~<<.",
    ".B.o>>o=o<<#",
    ".ooo>T.=,<<.",
    "#..E=====...",
  ],
}

fn pick_action(edit rng: random.Rng, haul: Haul) -> Action {
  match rng.below(16) {
    0 | 1 => :lift_or_lay
    2 => :turn_log(if rng.below(2) == 0 { Turn.left } else { Turn.right })
    3 => :wedge
    4 => :rope
    5 | 6 | 7 => :heave(:forward)
    8 => if haul.minutes % 2 == 0 { :heave(:back) } else { :wait }
    9 | 10 => :walk(:east)
    11 => :walk(:west)
    12 | 13 => :walk(:north)
    else => :walk(:south)
  }
}

fn sledge_cells(haul: Haul) -> List<Cell> {
  haul.sledge.track.last_items(3).map(stretch => stretch.cell)
}

fn roller_places(haul: Haul) -> List<Int> {
  var places = List<Int>()
  for slot, is_there in haul.sledge.rollers {
    if is_there { places.push(2 * (haul.sledge.track.size - 3) + slot) }
  }

  places
}

fn is_open(village: Village, cell: Cell) -> Bool {
  village.plan.get(cell.y)?.get(cell.x) is some(mark) and not "#C%wT".has(mark)
}

fn expect_nothing_overlaps(haul: Haul) {
  heavy = sledge_cells(haul) + haul.carts.map(cart => cart.cell)
  things = heavy + haul.logs.map(log => log.cell) + haul.wedges
  expect Set.of(things).size == things.size and not heavy.has(haul.player)
  expect (things + [haul.player]).all(cell => is_open(haul.village, cell))

  // The player could walk wherever the sledge has been.
  track = haul.sledge.track
  for i in 1..track.size {
    (from, to) = (track[i - 1].cell, track[i].cell)
    expect is_open(haul.village, Cell { x: from.x, y: to.y })
      or is_open(haul.village, Cell { x: to.x, y: from.y })
  }
}

fn expect_kit_is_whole(haul: Haul) {
  expect haul.logs.size + roller_places(haul).size + (if haul.is_carrying { 1 } else { 0 }) == 13
  expect haul.wedges.size <= 2
    and haul.ropes.size <= 2
    and Set.of(haul.ropes).size == haul.ropes.size
  expect haul.ropes.all(tree => tree.distance_squared(sledge_cells(haul)[1]) <= 49)
}

fn expect_fair_move(before: Haul, after: Haul) {
  moved = after.sledge.track.size - before.sledge.track.size
  if moved == 0 { return }
  expect moved.abs() == 1
  needed = match before.village.ground(sledge_cells(before)[1]) {
    :mud => 4
    :grass => 3
    else => 2
  }

  expect roller_places(before).size >= needed

  // Each roller has gone half a cell, and is still beneath the sledge or lies in that cell.
  for place in roller_places(before) {
    now = place + moved
    if roller_places(after).has(now) { continue }
    cell = before.sledge.track[now / 2].cell
    expect after.logs.any(log => log.cell == cell) != has_cart_entered(before, after, cell)
  }
}

// A heave takes two minutes, in which a cart can drive in behind it and knock the freed log aside.
fn has_cart_entered(before: Haul, after: Haul, cell: Cell) -> Bool {
  for index, cart in before.carts {
    now = after.carts[index].cell
    if now == cell or cart.ahead() == cell and now == cell.step(cart.heading) { return true }
  }

  false
}

// The yard's slopes fall east and west, so a cell's height goes by its column.
const heights = [4, 4, 4, 4, 3, 2, 1, 1, 1, 2, 3, 4]

fn height(haul: Haul) -> Int { heights[sledge_cells(haul)[1].x] }

fn wander(seed: u64) -> Int {
  var rng = random.new(seed), game = Game.new(yard), runs = 0
  for _ in 0..400 {
    before = game.haul
    if before.is_over() {
      game.undo()
    } else if before.is_running() {
      game.run()
      runs += 1
      expect height(game.haul) <= height(before)
      expect_fair_move(before, game.haul)
    } else {
      game.request(pick_action(edit rng, before)) catch _ { expect game.haul == before }

      // Unless the player says yes, leaving it alone moves nothing.
      var left_alone = copy game.haul
      left_alone.run()
      expect left_alone == game.haul
      if rng.below(3) == 0 { game.decline() } else { game.confirm() }
      expect_fair_move(before, game.haul)
    }

    expect_nothing_overlaps(game.haul)
    expect_kit_is_whole(game.haul)
  }

  for _ in 0..400 { game.undo() }
  expect game.haul == Haul.new(yard) and game.past.is_empty() and game.warning is none
  runs
}

test "the rules hold whatever the player does" (seed: u64) { _ = wander(seed) }

test "they hold when a cart knocks aside a log that has just dropped out" {
  _ = wander(64819609817)
}

test "random play does set the sledge running" {
  var runs = 0
  for seed in 0..20 { runs += wander(u64(seed)) }
  expect runs >= 20
}

test "nothing overlaps at the start of any village" {
  for village in villages.all { expect_nothing_overlaps(Haul.new(village)) }
}
