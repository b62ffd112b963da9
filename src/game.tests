// The warning before the last restraint is released. An errand's is in errand.tests, and U's in
// redo.tests.
import ./scenes { at, foreseen, game_after, request_each, roped_slope }
import ./sitting { sit_down, sit_down_in }
import ./view { run_beat }

// Opens Church Hill, takes on a log, and heaves until the bell is at the foot of the slope.
const to_the_hill = "jjEhh llllj kEEEE"

// ---- When it comes

test "untying the last rope brings a warning, and no leaves it tied" {
  var game = game_after(roped_slope, "rE")
  before = copy game
  request_each(edit game, "r")
  expect foreseen(game) == Forecast { cells: 3, stop: :grounded } and game.haul == before.haul
  game.decline()
  expect game == before
}

test "with a wedge set the rope comes off freely, and then the wedge is the last restraint" {
  var game = game_after(roped_slope, "rEllljwkhhhr")
  expect game.warning is none and game.haul.ropes.is_empty()
  request_each(edit game, "llljw")
  expect game.warning is not none and game.haul.wedges == [at(4, 1)]
}

test "on the level, ropes and wedges come off freely" {
  expect game_after(["T@...", ".B..."], "rrlljww").warning is none
}

test "taking away a log that it's resting against brings a warning" {
  expect game_after(["....@.", ".B>>o>"], each("jxxkEj ", "jxxkEjz")).warning is not none
}

test "a grounded sledge brings a warning when it's jacked up unheld, or its wedge is pulled" {
  var game = game_after(["@.........", ".B>>>>>>>>"], "E")
  game.confirm()
  for _ in 0..3 { game.run() }
  request_each(edit game, each("lj lll", "llllllljww"))
  expect game.warning is not none
}

// ---- What it says

test "heaving onto a slope unheld brings a warning that says how it would end" {
  expect foreseen(game_after(["@.....", ".B>>>#"], "E")) == Forecast { cells: 1, stop: :cracked }
  expect foreseen(game_after(["@.....", ".B>>.."], "E")) == Forecast { cells: 2, stop: :level }
  expect foreseen(game_after([".....@", ".B>>>>"], "jwkE")) == Forecast { cells: 1, stop: :held }
}

test "a warning says how the run will end, and then it ends that way" {
  (plan, keys, forecast, ending): (List<Text>, Str, Str, Str) = each(
    (["@.....", ".B>>.."], "", "run 2 cells and come to rest.", "no pull either way"),
    (["@.....", ".B<<.."], "", "run 1 cell and come to rest.", "no pull either way"),
    ([".....@", ".B>>>>"], "jwk", "run 1 cell and be caught.", "held by wedge"),
    (["@.......", ".B>>>>>>"], "", "run 3 cells and run aground.", "1 under it"),
    (["@.....", ".B>>>#"], "", "run 1 cell and CRASH", "The bell has cracked"),
    (["@....S", ".B>>>="], "", "run 1 cell and CRASH", "The bell has cracked"),
    (["@....", ".B>X."], "", "run 1 cell and come to rest.", "The bell is home!"),
  )

  var sitting = sit_down_in(plan)
  expect sitting.press("{keys}E").contains("It would {forecast}")
  expect sitting.play("y").contains(ending)
}

test "the warning is shown for a sledge that's aground too" {
  var sitting = sit_down_in(["@.......", ".B>>>>>>"])
  _ = sitting.press("E")
  _ = sitting.play("y")
  expect sitting.press("llllllljw").contains("held by wedge")
  expect sitting.press("w").contains("It would stay only because it's aground.")
}

// ---- Answering it

test "yes lets the sledge go, and undo brings it back" {
  var game = game_after(roped_slope, "rE")
  before = copy game
  request_each(edit game, "r")
  game.confirm()
  game.run()
  expect game.haul.sledge.bell().cell == at(3, 1) and game.warning is none
  ran = Undone { after: game.haul, warned_of: Forecast { cells: 3, stop: :grounded } }
  game.undo()
  expect game == Game { ..before, undone: [ran] }
}

test "a warning stays until it's answered, and yes lets the sledge run" {
  var sitting = sit_down()
  warned = sitting.press("{to_the_hill}E")
  expect warned.contains("It would run 1 cell and come to rest.")
  expect sitting.press("EE lwruU") == warned
  expect sitting.press("n").contains("would let it run")
    and not sitting.press("y").contains("running")
  expect sitting.press("Ey").contains("It's running away!")
  expect sitting.wait(run_beat).contains("no pull either way")
}

test "n, q and Esc all say no, and leave the game as it was" {
  var sitting = sit_down()
  before = sitting.press(to_the_hill)
  game = copy sitting.game()
  expect sitting.press("E").contains("Let it go?")
  expect sitting.press(each("n", "q", "\x1b")) == before and sitting.game() == game
}

test "neither time, nor help, nor a small window answers a warning" {
  var sitting = sit_down()
  warned = sitting.press("{to_the_hill}E")
  expect sitting.wait(10s) == warned and sitting.press("?y") == warned
  sitting.session.resize((79, 24))
  _ = sitting.press("y")
  sitting.session.resize((80, 24))
  expect sitting.screen() == warned
}
