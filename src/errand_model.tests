// Compares errands, in random play, with a slow model that's written from README.md and NOTES.md.
// The model finds its own way by the marks on the plan, and can only ask the game for ordinary
// actions.
import ./errand { Errand, ErrandRefusal }
import ./game { Game, Undone }
import ./grid { Cell, Side }
import ./haul { Action, Haul }
import ./village { Village }
import ./wandering { Habits, wander }

const yard = Village {
  name: "Yard",
  wedges: 2,
  ropes: 1,
  plan: [
    "o.T.>>>S~.#o",
    "@o~o>>>=~.T#",
    ".B..>>>=o...",
    ".~~.>T.=,#~.",
    "#o.E=====..o",
  ],
}

// The roads are short and busy, so that carts are often shut in.
const market = Village {
  name: "Market",
  wedges: 2,
  ropes: 1,
  plan: [
    "o.T.S.S.#S.o",
    "@oo.=.=EE=.#",
    ".B..=>=..=T.",
    ".o~EE=E=.S#.",
    "#o..=.=.o=.o",
  ],
}

const sides: [Side; 4] = [:north, :east, :south, :west]

// In reading order.
fn cells_where(is_wanted: fn(Cell) -> Bool) -> List<Cell> {
  List.filled_by(60, i => Cell { x: i % 12, y: i / 12 }).filter(cell => is_wanted(cell))
}

fn minutes_into(haul: Haul, cell: Cell) -> Int? {
  mark = try haul.village.plan.get(cell.y)?.get(cell.x)
  if mark is '#' | 'T' or haul.sledge.covers(cell) { none } else if mark == '~' { 2 } else { 1 }
}

// The steps that are ruled out, each from one cell into another.
type Barred = List<(Cell, Cell)>

// Spreads out from a cell a minute at a time.
fn walk_minutes(haul: Haul, barred: Barred, from: Cell, to: Cell) -> Int? {
  var arrivals: List<(Int, Cell)> = [(0, from)], seen = Set.of([from]), now = 0
  while arrivals.any(arrival => arrival.0 >= now) {
    for (_, cell) in arrivals.filter(arrival => arrival.0 == now) {
      if cell == to { return now }
      for next in sides.map(side => cell.step(side)) {
        if barred.has((cell, next)) { continue }
        minutes = minutes_into(haul, next) else continue
        if not seen.has(next) { arrivals.push((now + minutes, next)) }
        seen.add(next)
      }
    }

    now += 1
  }

  none
}

fn minutes_through(haul: Haul, barred: Barred, side: Side, goal: Cell) -> Int? {
  next = haul.player.step(side)
  if barred.has((haul.player, next)) { return none }
  (try minutes_into(haul, next)) + (try walk_minutes(haul, barred, next, goal))
}

// An action, and whether it finishes the errand.
type Move = (Action, Bool)

// Makes the move on the nearest of these cells, or else goes toward it.
fn at_nearest(haul: Haul, barred: Barred, is_goal: fn(Cell) -> Bool, move: Move) -> Move? {
  goals = cells_where(is_goal)
  least = try goals.filter_map(cell => walk_minutes(haul, barred, haul.player, cell)).min()
  if least == 0 { return move }
  goal = try goals.first_where(cell => walk_minutes(haul, barred, haul.player, cell) == least)
  side = try sides.first_where(side => minutes_through(haul, barred, side, goal) == least)
  (:walk(side), false)
}

fn cell_below(haul: Haul) -> Cell? { haul.sledge.next_cell(try haul.downhill()) }

fn may_lift(haul: Haul, cell: Cell) -> Bool {
  is_holding =
    haul.downhill() is some(way) and haul.obstacle(way) == :log_end_on and cell_below(haul) == cell
  haul.log_at(cell) is not none and not is_holding
}

fn is_off_dots(haul: Haul, cell: Cell) -> Bool { haul.course().all(dot => dot.cell != cell) }

fn is_spare(haul: Haul, cell: Cell) -> Bool {
  if not may_lift(haul, cell) { return false }
  has_other = haul.logs.any(log => may_lift(haul, log.cell) and is_off_dots(haul, log.cell))
  is_off_dots(haul, cell) or not haul.has_enough_rollers() and not has_other
}

fn toward_sledge(haul: Haul, cell: Cell) -> Side? {
  sides.first_where(side => haul.sledge.covers(cell.step(side)))
}

fn next_move(haul: Haul, barred: Barred, errand: Errand) -> Move? {
  match errand {
    :fetch if not haul.is_carrying =>
      at_nearest(haul, barred, cell => is_spare(haul, cell), (:lift_or_lay, false))
    :fetch if not haul.has_enough_rollers() => {
      if toward_sledge(haul, haul.player) is some(side) { return (:walk(side), true) }
      at_nearest(haul, barred, cell => toward_sledge(haul, cell) is not none, (:wait, false))
    }
    :fetch => {
      dot = try haul.course().first_where(dot => haul.log_at(dot.cell) is none)
      at_nearest(haul, barred, cell => cell == dot.cell, (:lift_or_lay, true))
    }
    :chock => {
      below = try cell_below(haul)
      if haul.wedges.size == haul.village.wedges and not haul.wedges.has(below) {
        return at_nearest(haul, barred, cell => haul.wedges.has(cell), (:wedge, false))
      }

      is_bare = haul.log_at(below) is none
      at_nearest(
        haul,
        barred,
        cell => cell == below,
        (if is_bare { :wedge } else { :lift_or_lay }, is_bare),
      )
    }
    :rope(tree) =>
      at_nearest(haul, barred, cell => cell.distance_squared(tree) is 1 | 2, (:rope, true))
  }
}

// The minutes that a cart stays in this cell while the player waits, or none if it's over ten.
fn minutes_blocked(start: Haul, cell: Cell) -> Int? {
  var haul = copy start
  for minutes in 0..=10 {
    if haul.carts.all(cart => cart.cell != cell) { return minutes }
    haul.act(:wait) catch _ { return none }
  }

  none
}

type Outcome = done | turned_aside | warned | shut_in | refused

// Does the errand by hand, as far as it can be done.
fn by_hand(edit game: Game, errand: Errand) -> Outcome {
  deadline = game.haul.minutes + 300
  var barred: Barred = []
  loop {
    haul = game.haul
    (action, is_last) = next_move(haul, barred, errand) else {
      return if next_move(haul, [], errand) is none { :refused } else { :shut_in }
    }

    next = if action is :walk(side) { haul.player.step(side) } else { haul.player }
    delay = minutes_blocked(haul, next) else {
      barred.push((haul.player, next))
      continue
    }

    game.request(if delay > 0 { :wait } else { action }) catch _ { return :refused }
    if game.haul.minutes > deadline { return :refused }
    if game.warning is not none { return :warned }
    if is_last {
      return if barred.is_empty() { :done } else { :turned_aside }
    }
  }
}

fn compare(before: Game, errand: Errand) -> Outcome {
  var game = copy before, model = Game.of(before.haul)
  outcome = by_hand(edit model, errand)
  if outcome is :shut_in | :refused {
    _ = game.send_on(errand) catch reason {
      expect game == before and (reason is ErrandRefusal(:cart_shut_in)) == (outcome is :shut_in)
      return outcome
    }

    panic("the errand wasn't refused")
  }

  _ = game.send_on(errand)
  expect game.haul == model.haul and game.warning == model.warning
  expect game.haul.sledge.track == before.haul.sledge.track and not game.haul.is_running()

  var undone = copy game
  if game.haul == before.haul {
    undone.decline()
    expect undone == before
  } else {
    undone.undo()
    expect undone.haul == before.haul and undone.past == before.past and undone.warning is none
    expect undone.undone == [Undone { after: game.haul }]
  }

  outcome
}

fn errands_at_any_tree(haul: Haul) -> List<Errand> {
  [Errand.fetch, Errand.fetch, Errand.chock, Errand.chock]
    + haul.village.cells_marked('T').map(tree => Errand.rope(tree))
}

const fidgety = Habits {
  turns: 80,
  moves: "kjllh  xzwEEEEEEb",
  errands: errands_at_any_tree,
  yes_one_in: 3,
}

// Returns each errand that was tried, and what came of it.
fn compare_at_random(village: Village, seed: u64) -> List<(Errand, Outcome)> {
  var tried = List<(Errand, Outcome)>()
  wander(village, fidgety, seed, (game, chosen) => {
    if chosen is some(errand) { tried.push((errand, compare(game, errand))) }
  })

  tried
}

test "an errand does just what the model does by hand" (seed: u64) {
  _ = compare_at_random(yard, seed)
}

test "it does so among carts that are shut in" (seed: u64) { _ = compare_at_random(market, seed) }

test "random play sees each kind of errand done, warned about and refused" {
  var tried = Set<(Errand, Outcome)>()
  for seed in 0..40 { tried.extend(compare_at_random(yard, u64(seed))) }
  for errand in [Errand.fetch, Errand.chock, Errand.rope(Cell { x: 2, y: 0 })] {
    for outcome in [Outcome.done, :warned, :refused] { expect tried.has((errand, outcome)) }
  }
}

test "random play sees errands turn aside for a cart, and find no way round one" {
  var tried = Set<(Errand, Outcome)>()
  for seed in 0..20 { tried.extend(compare_at_random(market, u64(seed))) }
  expect tried.has((:fetch, :turned_aside)) and tried.has((:fetch, :shut_in))
}
