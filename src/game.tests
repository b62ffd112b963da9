import ./scenes { actions, at, haul_on }

fn game_after(plan: List<Text>, letters: Str) -> Game {
  var game = Game { haul: haul_on(plan) }
  game.play(letters)
  game
}

// Only the last of these actions may bring a warning.
fn Game.play(edit self, letters: Str) {
  for action in actions(letters) {
    expect @warning is none
    @request(action)
  }
}

fn Game.foreseen(self) -> Forecast? { forecast(try @warning) }

const roped_slope: List<Text> = ["T@......", ".B>>>>>."]

test "untying the last rope brings a warning, and no leaves it tied" {
  var game = game_after(roped_slope, "r>")
  before = copy game
  game.play("r")
  expect game.foreseen() == Forecast { cells: 3, stop: :grounded } and game.haul == before.haul
  game.decline()
  expect game == before
}

test "yes lets the sledge go, and undo brings it back" {
  var game = game_after(roped_slope, "r>")
  before = copy game
  game.play("r")
  game.confirm()
  game.run()
  expect game.haul.sledge.bell().cell == at(3, 1) and game.warning is none
  game.undo()
  expect game == before
}

test "with a wedge set the rope comes off freely, and then the wedge is the last restraint" {
  var game = game_after(roped_slope, "r>EEESwNWWWr")
  expect game.warning is none and game.haul.ropes.is_empty()
  game.play("EEESw")
  expect game.warning is not none and game.haul.wedges == [at(4, 1)]
}

test "on the level, ropes and wedges come off freely" {
  expect game_after(["T@...", ".B..."], "rrEESww").warning is none
}

test "heaving onto a slope unheld brings a warning that says how it would end" {
  expect game_after(["@.....", ".B>>>#"], ">").foreseen() == Forecast { cells: 1, stop: :cracked }
  expect game_after(["@.....", ".B>>.."], ">").foreseen() == Forecast { cells: 2, stop: :level }
  expect game_after([".....@", ".B>>>>"], "SwN>").foreseen() == Forecast { cells: 1, stop: :held }
}

test "taking away a log that it's resting against brings a warning" {
  expect game_after(["....@.", ".B>>o>"], each("SxxN>So", "SxxN>Sz")).warning is not none
}

test "a grounded sledge brings a warning when it's jacked up unheld, or its wedge is pulled" {
  var game = game_after(["@.........", ".B>>>>>>>>"], ">")
  game.confirm()
  for _ in 0..3 { game.run() }
  game.play(each("ESoEEE", "EEEEEEESww"))
  expect game.warning is not none
}

test "undo at the start does nothing" {
  var game = game_after(roped_slope, "")
  game.undo()
  expect game == game_after(roped_slope, "")
}

test "an errand that's warned about before its first step leaves nothing to undo" {
  var game = game_after(roped_slope, "r>")
  before = copy game
  _ = game.send_on(:rope(at(0, 0)))
  expect game.warning is not none
  game.decline()
  expect game == before
}
