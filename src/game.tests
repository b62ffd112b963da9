import ./scenes { at, finish_run, foreseen, game_after, haul_on, request_each, roped_slope }

test "untying the last rope brings a warning, and no leaves it tied" {
  var game = game_after(roped_slope, "rE")
  before = copy game
  request_each(edit game, "r")
  expect foreseen(game) == Forecast { cells: 3, stop: :grounded } and game.haul == before.haul
  game.decline()
  expect game == before
}

test "yes lets the sledge go, and undo brings it back" {
  var game = game_after(roped_slope, "rE")
  before = copy game
  request_each(edit game, "r")
  game.confirm()
  game.run()
  expect game.haul.sledge.bell().cell == at(3, 1) and game.warning is none
  ran = Change { haul: game.haul, warned_of: Forecast { cells: 3, stop: :grounded } }
  game.undo()
  expect game == Game { ..before, undone: [ran] }
}

test "with a wedge set the rope comes off freely, and then the wedge is the last restraint" {
  var game = game_after(roped_slope, "rEllljwkhhhr")
  expect game.warning is none and game.haul.ropes.is_empty()
  request_each(edit game, "llljw")
  expect game.warning is not none and game.haul.wedges == [at(4, 1)]
}

test "on the level, ropes and wedges come off freely" {
  expect game_after(["T@...", ".B..."], "rrlljww").warning is none
}

test "heaving onto a slope unheld brings a warning that says how it would end" {
  expect foreseen(game_after(["@.....", ".B>>>#"], "E")) == Forecast { cells: 1, stop: :cracked }
  expect foreseen(game_after(["@.....", ".B>>.."], "E")) == Forecast { cells: 2, stop: :level }
  expect foreseen(game_after([".....@", ".B>>>>"], "jwkE")) == Forecast { cells: 1, stop: :held }
}

test "taking away a log that it's resting against brings a warning" {
  expect game_after(["....@.", ".B>>o>"], each("jxxkEj ", "jxxkEjz")).warning is not none
}

test "a grounded sledge brings a warning when it's jacked up unheld, or its wedge is pulled" {
  var game = game_after(["@.........", ".B>>>>>>>>"], "E")
  game.confirm()
  for _ in 0..3 { game.run() }
  request_each(edit game, each("lj lll", "llllllljww"))
  expect game.warning is not none
}

test "undo at the start does nothing" {
  var game = game_after(roped_slope, "")
  game.undo()
  expect game == game_after(roped_slope, "")
}

test "redo puts back each undo, the latest first, and undo takes back a redo" {
  var game = game_after(roped_slope, "rEl")
  done = copy game
  game.undo()
  undone_once = copy game
  game.undo()
  game.redo()
  expect game == undone_once
  game.redo()
  expect game == done
  expect game.redo() fails :nothing_to_redo
  expect game == done
  game.undo()
  expect game == undone_once
}

test "an undo with nothing to take back leaves nothing more to put back" {
  var game = game_after(roped_slope, "l")
  for _ in 0..3 { game.undo() }
  game.redo()
  expect game == game_after(roped_slope, "l")
}

test "a run that had ended safely is warned of again, and then put back whole" {
  var game = game_after(["@.....", ".B>>.."], "E")
  game.confirm()
  finish_run(edit game)
  ran = copy game
  game.undo()
  game.redo()
  expect foreseen(game) == Forecast { cells: 2, stop: :level }
  game.confirm()
  expect game == ran
}

test "redo warns before it puts back a sledge that's running, or aground and unheld" {
  cells_run = each(0..=3)
  var game = game_after(roped_slope, "rEr")
  game.confirm()
  for _ in 0..cells_run { game.run() }
  let_go = copy game
  game.undo()
  held = copy game
  game.redo()
  expect game.haul == held.haul
  expect foreseen(game) == Forecast { cells: 3, stop: :grounded }
  game.decline()
  expect game == held
  game.redo()
  game.confirm()
  expect game == let_go
}

test "a start over during a run is put back with no warning" {
  var game = game_after(roped_slope, "rEr")
  game.confirm()
  game.run()
  game.start_over()
  game.undo()
  game.redo()
  expect game.warning is none and game.haul == haul_on(roped_slope)
}

// The sledge runs aground, the player takes a step, and both are undone.
fn runaway_undone() -> Game {
  var game = game_after(roped_slope, "rEr")
  game.confirm()
  finish_run(edit game)
  request_each(edit game, "l")
  game.undo()
  game.undo()
  game
}

test "yes to a redo's warning keeps what else is waiting" {
  var game = runaway_undone()
  waiting = copy game.undone[0].haul
  game.redo()
  game.confirm()
  game.redo()
  expect game.haul == waiting and game.warning is none
}

test "an action's warning forgets the redo at yes, and not at no" {
  var game = runaway_undone()
  before = copy game
  request_each(edit game, "r")
  game.decline()
  expect game == before
  request_each(edit game, "r")
  game.confirm()
  expect game.redo() fails :nothing_to_redo
}
