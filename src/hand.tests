// A hired hand, who plays a village by following directions. It fetches the nearest log when the
// sledge is about to need one, and fails the test if it's ever warned.
import ./game { Game }
import ./grid { Cell, Heading }
import ./haul { Action, Haul }

pub type Direction =
  | haul_to(Int, Int, Heading)  // Heave until the nose is on this cell, and turn there.
  | rope(Int, Int)              // Tie the rope to this tree, or untie it.
  | set_wedge
  | pull_wedge

pub fn follow(edit game: Game, directions: [Direction]) {
  for direction in directions {
    match direction {
      :haul_to(x, y, heading) => while game.haul.sledge.nose().cell != Cell { x, y } {
        is_last = game.haul.sledge.next_cell(:forward) == Cell { x, y }
        advance(edit game, if is_last { heading } else { game.haul.sledge.nose().heading })
      }
      :rope(x, y) => go_and(edit game, Heading.all.map(side => Cell { x, y }.step(side)), :rope)
      :set_wedge => {
        way = game.haul.downhill() else panic("it's on the level")
        below = game.haul.sledge.next_cell(way) else panic("there's no cell below it")
        if game.haul.log_at(below) is not none { go_and(edit game, [below], :lift_or_lay) }
        go_and(edit game, [below], :wedge)
      }
      :pull_wedge => go_and(edit game, copy game.haul.wedges, :wedge)
    }
  }
}

fn advance(edit game: Game, heading: Heading) {
  nose = game.haul.sledge.nose()
  next = nose.cell.step(nose.heading)
  while game.haul.sledge.nose() == nose {
    log = game.haul.log_at(next)
    if log is some(lying) and lying.angle.steer(nose.heading) != heading {
      is_left = lying.angle.turned(-1).steer(nose.heading) == heading
      _ = do_at(edit game, [next], :turn_log(if is_left { :left } else { :right }))
    } else if log is none and (heading != nose.heading or runs_short(game.haul)) {
      targets = if game.haul.is_carrying {
        [next][..].map(cell => cell)
      } else {
        game.haul.logs.map(loose => loose.cell)
      }

      _ = do_at(edit game, targets, :lift_or_lay)
    } else {
      act(edit game, if game.haul.obstacle(:forward) == :cart { :wait } else { :heave(:forward) })
    }
  }
}

// Whether it needs a log now, given that it can take on only one with each of the next few heaves.
fn runs_short(haul: Haul) -> Bool {
  nose = haul.sledge.nose()
  var cell = nose.cell
  for heaves in 1..=4 {
    left = haul.sledge.rollers[heaves..].count(is_there => is_there)
    if left + heaves - 1 < haul.village.ground(cell).rollers { return true }
    cell = cell.step(nose.heading)
  }

  false
}

fn go_and(edit game: Game, targets: [Cell], action: Action) {
  while not do_at(edit game, targets, action) {}
}

// Does the action if the hand is on one of these cells, and otherwise takes a step toward them.
fn do_at(edit game: Game, targets: [Cell], action: Action) -> Bool {
  is_there = targets.has(game.haul.player)
  act(edit game, if is_there { action } else { step_toward(game.haul, targets) })
  is_there
}

fn step_toward(haul: Haul, targets: [Cell]) -> Action {
  var frontier = targets.filter(cell => haul.is_walkable(cell)), seen = Set.of(targets), done = 0
  while frontier.get(done) is some(cell) {
    done += 1
    for side in [Heading.north, Heading.south, Heading.east, Heading.west] {
      next = cell.step(side)
      if next == haul.player { return :walk(side.turned(4)) }
      if haul.is_walkable(next) and not seen.has(next) {
        seen.add(next)
        frontier.push(next)
      }
    }
  }

  :wait
}

fn act(edit game: Game, action: Action) {
  game.request(action)
  expect game.warning is none and game.haul.minutes < 2000
}
