// Undo, redo and starting over. redo_model.tests compares them with a plain model.
import ./game { Forecast, Game, NothingToRedo }
import ./scenes { at, finish_run, foreseen, game_after, haul_on, request_each, roped_slope }
import ./sitting {
  Sitting, foundry_green_route, sit_down, sit_down_in, sitting_after, to_the_last_wedge,
}
import ./view { run_beat }

fn Sitting.expect_nothing_to_redo(edit self) {
  before = copy @app.visits
  _ = @play("U")
  expect @app.refusal == :nothing_to_redo and @app.visits == before
}

// ---- Going back and forth

test "undo at the start does nothing" {
  var game = game_after(roped_slope, "")
  game.undo()
  expect game == game_after(roped_slope, "")
}

test "an undo with nothing to take back leaves nothing more to put back" {
  var game = game_after(roped_slope, "l")
  for _ in 0..3 { game.undo() }
  game.redo()
  expect game == game_after(roped_slope, "l")
}

test "redo puts back each undo, the latest first, and undo takes back a redo" {
  var game = game_after(roped_slope, "rEl")
  done = copy game
  game.undo()
  undone_once = copy game
  game.undo()
  game.redo()
  expect game == undone_once
  game.redo()
  expect game == done
  expect game.redo() fails NothingToRedo {}
  expect game == done
  game.undo()
  expect game == undone_once
}

test "each U puts back one more heave, until there's nothing to redo" {
  var sitting = sitting_after("Foundry Green", "")
  sitting.expect_nothing_to_redo()
  _ = sitting.play("EEEuu")
  expect sitting.time_and_bell() == (2, at(7, 9))
  _ = sitting.play("U")
  expect sitting.time_and_bell() == (4, at(8, 9))
  _ = sitting.play("U")
  expect sitting.time_and_bell() == (6, at(9, 9))
  sitting.expect_nothing_to_redo()
}

test "U puts back a whole errand with no walk to watch, and u takes it back again" {
  var sitting = sitting_after("Foundry Green", "ffuu")
  expect sitting.haul().minutes == 0
  _ = sitting.press("U")
  expect sitting.time_and_place() == (8, at(8, 9))
    and sitting.has_log(8, 9)
    and sitting.app.playback is none
  _ = sitting.play("U")
  expect sitting.time_and_place() == (21, at(9, 9)) and sitting.has_log(9, 9)
  _ = sitting.play("u")
  expect sitting.time_and_place() == (8, at(8, 9))
}

test "U brings the bell home again, and it rings" {
  var sitting = sit_down()
  expect sitting.press("E{foundry_green_route}u").contains("135 min")
  expect sitting.haul().sledge.bell().cell == at(26, 5)
  screen = sitting.press("U")
  expect screen.contains("Home in 137 minutes") and screen.contains("DING!")
}

test "U only takes the trees' numbers away, and the next puts the rope back" {
  var sitting = sitting_after("Church Hill", "EEEt2u")
  before = copy sitting.app
  expect sitting.haul().minutes == 6 and sitting.haul().ropes.is_empty()
  _ = sitting.play("tU")
  expect sitting.app == before
  _ = sitting.play("U")
  expect sitting.time_and_place() == (14, at(14, 6)) and sitting.haul().ropes == [at(15, 5)]
}

test "U says that there's nothing to redo, even during a run or once the haul is over" {
  (plan, keys, beats, usual): (List<Text>, Str, Int, Str) = each(
    (["@...", ".B.."], "", 0, "ready"),
    (["@...", ".BX."], "E", 0, "The bell is home!"),
    (["@.....", ".B>>>#"], "Ey", 0, "It's running away!"),
    (["@.....", ".B>>>#"], "Ey", 1, "The bell has cracked"),
  )

  var sitting = sit_down_in(plan)
  _ = sitting.press(keys)
  before = sitting.wait(run_beat * beats)
  expect before.contains(usual) and sitting.press("U").contains("There's nothing to redo.")
  expect sitting.press("\t") == before
}

// ---- Starting over

test "U puts back a start over, and a new one forgets the redo" {
  var sitting = sitting_after("Foundry Green", "EEEfRu")
  expect sitting.time_and_place() == (17, at(11, 9))
  _ = sitting.play("U")
  expect sitting.time_and_place() == (0, at(9, 8))
  _ = sitting.play("uu")
  expect sitting.haul().minutes == 6
  _ = sitting.play("R")
  expect sitting.haul().minutes == 0
  sitting.expect_nothing_to_redo()
}

test "a start over during a run is put back with no warning" {
  var game = game_after(roped_slope, "rEr")
  game.confirm()
  game.run()
  game.start_over()
  game.undo()
  game.redo()
  expect game.warning is none and game.haul == haul_on(roped_slope)
}

// ---- What forgets the redo

test "anything new forgets the redo, even the same heave again or R at the start" {
  var sitting = sitting_after("Church Hill", "EEuu{each("E", "h", "f", "t1", "w", "R", "hu.")}")
  sitting.expect_nothing_to_redo()
}

test "a key that does nothing to the haul forgets nothing" {
  keys = each("b", " ", "c", "??", "?U", "qE", "qUE", "t0", "y", "n", "u")
  expect sitting_after("Church Hill", "EEuu{keys}UU").game()
    == sitting_after("Church Hill", "EE").game()
}

test "a refused errand keeps the redo, and waiting a minute forgets it" {
  var sitting = sitting_after("Foundry Green", "ffuc")
  expect sitting.haul().minutes == 8 and sitting.app.refusal == :errand(:no_pull)
  _ = sitting.play("U")
  expect sitting.haul().minutes == 21
  _ = sitting.play("u.")
  expect sitting.haul().minutes == 9
  sitting.expect_nothing_to_redo()
}

test "each village keeps its own redo, which puts the carts back too" {
  var sitting = sit_down()
  _ = sitting.play("jjjjEEEEffu")
  expect sitting.haul().village.name == "Market Cross"
  expect sitting.haul().minutes == 17 and not sitting.has_log(11, 4)
  _ = sitting.play("qkkkE")
  expect sitting.haul().village.name == "Crook Lane"
  sitting.expect_nothing_to_redo()

  // Nor does doing something new here forget it.
  _ = sitting.play("{each("", "E")}qjjjEU")
  expect sitting.haul().minutes == 33 and sitting.has_log(10, 4) and sitting.has_log(11, 4)
  _ = sitting.play("f")
  expect sitting.haul().minutes == 65 and sitting.has_log(12, 5)
}

// The sledge runs aground, the player takes a step, and both are undone.
fn runaway_undone() -> Game {
  var game = game_after(roped_slope, "rEr")
  game.confirm()
  finish_run(edit game)
  request_each(edit game, "l")
  game.undo()
  game.undo()
  game
}

test "yes to a redo's warning keeps what else is waiting" {
  var game = runaway_undone()
  waiting = copy game.undone[0].after
  game.redo()
  game.confirm()
  game.redo()
  expect game.haul == waiting and game.warning is none
}

test "an action's warning forgets the redo at yes, and not at no" {
  var game = runaway_undone()
  before = copy game
  request_each(edit game, "r")
  game.decline()
  expect game == before
  request_each(edit game, "r")
  game.confirm()
  expect game.redo() fails NothingToRedo {}
}

// ---- U's warning

test "a run that had ended safely is warned of again, and then put back whole" {
  var game = game_after(["@.....", ".B>>.."], "E")
  game.confirm()
  finish_run(edit game)
  ran = copy game
  game.undo()
  game.redo()
  expect foreseen(game) == Forecast { cells: 2, stop: :level }
  game.confirm()
  expect game == ran
}

test "redo warns before it puts back a sledge that's running, or aground and unheld" {
  cells_run = each(0..=3)
  var game = game_after(roped_slope, "rEr")
  game.confirm()
  for _ in 0..cells_run { game.run() }
  let_go = copy game
  game.undo()
  held = copy game
  game.redo()
  expect game.haul == held.haul
  expect foreseen(game) == Forecast { cells: 3, stop: :grounded }
  game.decline()
  expect game == held
  game.redo()
  game.confirm()
  expect game == let_go
}

test "U warns before it sets the sledge running again, and holding it down doesn't answer" {
  var sitting = sit_down_in(["@.......", ".B>>>>>>"])
  _ = sitting.press("Ey")
  part_way = sitting.wait(run_beat)
  held = sitting.press("u")
  warned = sitting.press("U")
  expect warned.contains("It would run 3 cells and run aground.")
  expect sitting.press("UUu") == warned and sitting.wait(10s) == warned
  expect sitting.press("n") == held and sitting.press("Uy") == part_way
  expect sitting.wait_until_still().contains("1 under it")
}

test "U warns before it puts back a run that cracked the bell, or one that was caught" {
  var sitting = sitting_after("High Tor", "ffzfEt1EEyt1yu")
  held = copy sitting.game()
  expect sitting.time_and_bell() == (50, at(9, 2)) and sitting.screen().contains("held by rope")
  expect sitting.play("U").contains("It would run 1 cell and CRASH")
  _ = sitting.play("n")
  expect sitting.game() == held
  expect sitting.play("Uy").contains("The bell has cracked")
  expect sitting.time_and_bell() == (51, at(10, 1))
  _ = sitting.play("uu")
  expect sitting.time_and_bell() == (48, at(7, 3))
  expect sitting.play("U").contains("It would run 1 cell and be caught.")
  _ = sitting.play("y")
  expect sitting.game() == held
}

test "U's warning says how far the sledge ran before it went aground" {
  var sitting = sitting_after("High Tor", "EEEycfcyu")
  expect sitting.time_and_bell() == (41, at(9, 3))
  expect sitting.play("U").contains("It would run 2 cells and run aground.")
  _ = sitting.play("y")
  expect sitting.time_and_bell() == (42, at(11, 3))
}

test "U's warning is the same however much of the run was watched, and a start over has none" {
  var sitting = sitting_after("Church Hill", "{to_the_last_wedge}c")
  warned = sitting.screen()
  expect warned.contains("It would run 5 cells and come to rest.")
  _ = sitting.press("y")
  _ = sitting.wait_beats(each(0..=5))
  expect sitting.play("uU") == warned
  _ = sitting.play("y")
  expect sitting.time_and_bell() == (65, at(10, 7))
  expect not sitting.play("RuU").contains("Let it go?") and sitting.haul().minutes == 0
}
