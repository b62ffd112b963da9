import ./scenes { at, finish_run, foreseen, game_after, haul_on, request_each, roped_slope }

test "untying the last rope brings a warning, and no leaves it tied" {
  var game = game_after(roped_slope, "rE")
  before = copy game
  request_each(edit game, "r")
  expect foreseen(game) == Forecast { cells: 3, stop: :grounded } and game.haul == before.haul
  game.decline()
  expect game == before
}

test "yes lets the sledge go, and undo brings it back" {
  var game = game_after(roped_slope, "rE")
  before = copy game
  request_each(edit game, "r")
  game.confirm()
  game.run()
  expect game.haul.sledge.bell().cell == at(3, 1) and game.warning is none
  ran = Change { haul: game.haul, warned_of: Forecast { cells: 3, stop: :grounded } }
  game.undo()
  expect game == Game { ..before, undone: [ran] }
}

test "with a wedge set the rope comes off freely, and then the wedge is the last restraint" {
  var game = game_after(roped_slope, "rEllljwkhhhr")
  expect game.warning is none and game.haul.ropes.is_empty()
  request_each(edit game, "llljw")
  expect game.warning is not none and game.haul.wedges == [at(4, 1)]
}

test "on the level, ropes and wedges come off freely" {
  expect game_after(["T@...", ".B..."], "rrlljww").warning is none
}

test "heaving onto a slope unheld brings a warning that says how it would end" {
  expect foreseen(game_after(["@.....", ".B>>>#"], "E")) == Forecast { cells: 1, stop: :cracked }
  expect foreseen(game_after(["@.....", ".B>>.."], "E")) == Forecast { cells: 2, stop: :level }
  expect foreseen(game_after([".....@", ".B>>>>"], "jwkE")) == Forecast { cells: 1, stop: :held }
}

test "taking away a log that it's resting against brings a warning" {
  expect game_after(["....@.", ".B>>o>"], each("jxxkEj ", "jxxkEjz")).warning is not none
}

test "a grounded sledge brings a warning when it's jacked up unheld, or its wedge is pulled" {
  var game = game_after(["@.........", ".B>>>>>>>>"], "E")
  game.confirm()
  for _ in 0..3 { game.run() }
  request_each(edit game, each("lj lll", "llllllljww"))
  expect game.warning is not none
}
