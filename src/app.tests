// What the keys do, in a haul and in the menu.
import ./scenes { at, haul_on, play }
import ./sitting {
  foundry_green_route, screen_after, sit_down, sit_down_in, sitting_after, to_the_last_wedge,
}

// Every action can be done here, and each has its own result.
const plan: List<Text> = ["T....", ".@o..", ".....", ".B..."]

fn menu_row(screen: Str, name: Str) -> Text {
  row = screen.lines().first_where(line => line.contains(name)) else panic("it's on the menu")
  row.trim()
}

// ---- In a haul

test "each key does what README.md says" {
  (keys, usual_keys): (List<Key>, Str) = each(
    ([:up], "k"),
    ([:down], "j"),
    ([:left], "h"),
    ([:right], "l"),
    ([:char('k')], "k"),
    ([:char('j')], "j"),
    ([:char('h')], "h"),
    ([:char('l')], "l"),
    ([:right, :char(' ')], "l "),
    ([:right, :char('z')], "lz"),
    ([:right, :char('x')], "lx"),
    ([:char('w')], "w"),
    ([:char('r')], "r"),
    ([:char('.')], "."),
    ([:enter], "E"),
    ([:enter, :char('b')], "Eb"),
    ([:enter, :up, :char('u')], "E"),
    ([:enter, :up, :backspace], "E"),
    ([:enter, :up, :char('u'), :char('U')], "Ek"),
    ([:enter, :up, :char('R')], ""),
    ([:char('y'), :char('n'), :tab], ""),
  )

  var haul = haul_on(plan), app = App.of([haul.village.value])
  app.press(:enter)
  for key in keys { app.press(key) }
  play(edit haul, usual_keys)
  expect app.game().haul == haul and app.refusal is none and app.page is :haul
}

test "the arrows and hjkl both walk" {
  var sitting = sit_down()
  expect sitting.press("E\x1b[C\x1b[B\x1b[D\x1b[A\x1b[A") == screen_after("ljhkk")
  expect screen_after("ll").contains("2 min, par 150")
}

test "once the bell has cracked, a step, an errand or n leaves the screen as it is" {
  var sitting = sitting_after("High Tor", "ffzfEt1EEyt1y")
  cracked = sitting.screen()
  expect cracked.contains(" 51 min") and cracked.contains("The bell has cracked")
  expect cracked.contains("Slope   pulls on, held by wall") and cracked.contains("Heave   all done")
  for key in ["l", "f", "t", "n"] { expect sitting.play(key) == cracked }
}

test "once the bell is home, a step or an errand does nothing, and n chooses the next village" {
  var sitting = sitting_after("Foundry Green", "{".".repeat(14)}{foundry_green_route}")
  home = sitting.screen()
  expect home.contains("Home in 151 minutes, against a par of 150.") and home.count("♪") == 2
  expect home.contains("Heave   all done")
  for key in ["l", "f", "t"] {
    screen = sitting.play(key)
    expect screen.contains("151 min, par 150") and screen.contains("The bell is home!")
  }

  expect menu_row(sitting.play("n"), "Foundry Green").ends_with("151 min ♪♪")
  expect sitting.style_of("Crook Lane")?.reverse == true
}

// ---- The menu

test "the menu goes round at both ends, and Space opens a village" {
  var sitting = sit_down()
  expect sitting.play("k ").starts_with("High Tor") and sitting.screen().contains(" 0 min, par 420")
  _ = sitting.play("\x1bj")
  expect sitting.style_of("Foundry Green")?.reverse == true
}

test "the best time is kept when the last heave is undone, or the next finish is slower" {
  var sitting = sitting_after("Foundry Green", foundry_green_route)
  expect menu_row(sitting.play("uq"), "Foundry Green").ends_with("137 min ♪♪♪")
  expect sitting.play("E.E").contains("Home in 138 minutes")
  expect menu_row(sitting.play("q"), "Foundry Green").ends_with("137 min ♪♪♪")
}

test "a haul is kept while the player is in the menu, and starting over can be undone" {
  expect screen_after("llq").contains("under way")
  expect screen_after("llqjElqkE") == screen_after("ll")
  expect screen_after("llR") == screen_after("") and screen_after("llRu") == screen_after("ll")
}

test "a bell that runs home by itself earns its time, and Esc goes to the menu" {
  var sitting = sit_down_in(["@....", ".B>X."])
  _ = sitting.press("E")
  _ = sitting.play("y")
  expect sitting.app.visits[0].best == 2
  expect sitting.press("\x1b").contains("↑ ↓ choose")
}

test "a runaway waits while another village is chosen" {
  var sitting = sitting_after("Church Hill", "{to_the_last_wedge}c")
  _ = sitting.press("yqj")
  _ = sitting.wait_beats(8)
  screen = sitting.press("kE")
  expect screen.contains("It's running away!") and screen.contains("Heave   it's running")
  expect sitting.haul().sledge.bell().cell == at(15, 7)
  _ = sitting.wait_until_still()
  expect sitting.haul().sledge.bell().cell == at(10, 7)
}

test "a runaway goes on behind the menu or the help" {
  var sitting = sitting_after("Church Hill", "{to_the_last_wedge}c")
  _ = sitting.press(each("yq", "y?"))
  _ = sitting.wait_beats(8)
  expect sitting.press("E").contains("no pull either way")
  expect sitting.haul().sledge.bell().cell == at(10, 7)
}
