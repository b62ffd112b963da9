import ./scenes { at, foreseen, haul_on, play }
import ./sitting { Sitting, foundry_green_route, sit_down, sitting_after }

// Every action can be done here, and each has its own result.
const plan: List<Text> = ["T....", ".@o..", ".....", ".B..."]

test "each key does what README.md says" {
  (keys, usual_keys): (List<Key>, Str) = each(
    ([:up], "k"),
    ([:down], "j"),
    ([:left], "h"),
    ([:right], "l"),
    ([:char('k')], "k"),
    ([:char('j')], "j"),
    ([:char('h')], "h"),
    ([:char('l')], "l"),
    ([:right, :char(' ')], "l "),
    ([:right, :char('z')], "lz"),
    ([:right, :char('x')], "lx"),
    ([:char('w')], "w"),
    ([:char('r')], "r"),
    ([:char('.')], "."),
    ([:enter], "E"),
    ([:enter, :char('b')], "Eb"),
    ([:enter, :up, :char('u')], "E"),
    ([:enter, :up, :backspace], "E"),
    ([:enter, :up, :char('u'), :char('U')], "Ek"),
    ([:enter, :up, :char('R')], ""),
    ([:char('y'), :char('n'), :tab], ""),
  )

  var haul = haul_on(plan), app = App.of([haul.village.value])
  app.press(:enter)
  for key in keys { app.press(key) }
  play(edit haul, usual_keys)
  expect app.game().haul == haul and app.refusal is none and app.page is :haul
}

fn Sitting.expect_nothing_to_redo(edit self) {
  before = copy @app.visits
  _ = @play("U")
  expect @app.refusal == :nothing_to_redo and @app.visits == before
}

test "each U puts back one more heave, until there's nothing to redo" {
  var sitting = sitting_after("Foundry Green", "")
  sitting.expect_nothing_to_redo()
  _ = sitting.play("EEEuu")
  expect sitting.time_and_bell() == (2, at(7, 9))
  _ = sitting.play("U")
  expect sitting.time_and_bell() == (4, at(8, 9))
  _ = sitting.play("U")
  expect sitting.time_and_bell() == (6, at(9, 9))
  sitting.expect_nothing_to_redo()
}

test "U puts back a whole errand with no walk to watch, and u takes it back again" {
  var sitting = sitting_after("Foundry Green", "ffuu")
  expect sitting.haul().minutes == 0
  _ = sitting.press("U")
  expect sitting.time_and_place() == (8, at(8, 9))
    and sitting.has_log(8, 9)
    and sitting.app.playback is none
  _ = sitting.play("U")
  expect sitting.time_and_place() == (21, at(9, 9)) and sitting.has_log(9, 9)
  _ = sitting.play("u")
  expect sitting.time_and_place() == (8, at(8, 9))
}

test "a refused errand keeps the redo, and waiting a minute forgets it" {
  var sitting = sitting_after("Foundry Green", "ffuc")
  expect sitting.haul().minutes == 8 and sitting.app.refusal == :no_pull
  _ = sitting.play("U")
  expect sitting.haul().minutes == 21
  _ = sitting.play("u.")
  expect sitting.haul().minutes == 9
  sitting.expect_nothing_to_redo()
}

test "U puts back a start over, and a new one forgets the redo" {
  var sitting = sitting_after("Foundry Green", "EEEfRu")
  expect sitting.time_and_place() == (17, at(11, 9))
  _ = sitting.play("U")
  expect sitting.time_and_place() == (0, at(9, 8))
  _ = sitting.play("uu")
  expect sitting.haul().minutes == 6
  _ = sitting.play("R")
  expect sitting.haul().minutes == 0
  sitting.expect_nothing_to_redo()
}

test "anything new forgets the redo, even the same heave again or R at the start" {
  var sitting = sitting_after("Church Hill", "EEuu{each("E", "h", "f", "t1", "w", "R", "hu.")}")
  sitting.expect_nothing_to_redo()
}

test "a key that does nothing to the haul forgets nothing" {
  keys = each("b", " ", "c", "??", "?U", "qE", "qUE", "t0", "y", "n", "u")
  expect sitting_after("Church Hill", "EEuu{keys}UU").game()
    == sitting_after("Church Hill", "EE").game()
}

test "U only takes the trees' numbers away, and the next puts the rope back" {
  var sitting = sitting_after("Church Hill", "EEEt2u")
  before = copy sitting.app
  expect sitting.haul().minutes == 6 and sitting.haul().ropes.is_empty()
  _ = sitting.play("tU")
  expect sitting.app == before
  _ = sitting.play("U")
  expect sitting.time_and_place() == (14, at(14, 6)) and sitting.haul().ropes == [at(15, 5)]
}

test "each village keeps its own redo, which puts the carts back too" {
  var sitting = sit_down()
  _ = sitting.play("jjjjEEEEffu")
  expect sitting.haul().village.name == "Market Cross"
  expect sitting.haul().minutes == 17 and not sitting.has_log(11, 4)
  _ = sitting.play("qkkkE")
  expect sitting.haul().village.name == "Crook Lane"
  sitting.expect_nothing_to_redo()

  // Nor does doing something new here forget it.
  _ = sitting.play("{each("", "E")}qjjjEU")
  expect sitting.haul().minutes == 33 and sitting.has_log(10, 4) and sitting.has_log(11, 4)
  _ = sitting.play("f")
  expect sitting.haul().minutes == 65 and sitting.has_log(12, 5)
}
