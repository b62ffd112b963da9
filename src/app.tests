// What the keys do, in a haul and in the menu.
import ./scenes { at, haul_on, play }
import ./sitting { screen_after, sit_down, sit_down_in }

// Every action can be done here, and each has its own result.
const plan: List<Text> = ["T....", ".@o..", ".....", ".B..."]

// ---- In a haul

test "each key does what README.md says" {
  (keys, usual_keys): (List<Key>, Str) = each(
    ([:up], "k"),
    ([:down], "j"),
    ([:left], "h"),
    ([:right], "l"),
    ([:char('k')], "k"),
    ([:char('j')], "j"),
    ([:char('h')], "h"),
    ([:char('l')], "l"),
    ([:right, :char(' ')], "l "),
    ([:right, :char('z')], "lz"),
    ([:right, :char('x')], "lx"),
    ([:char('w')], "w"),
    ([:char('r')], "r"),
    ([:char('.')], "."),
    ([:enter], "E"),
    ([:enter, :char('b')], "Eb"),
    ([:enter, :up, :char('u')], "E"),
    ([:enter, :up, :backspace], "E"),
    ([:enter, :up, :char('u'), :char('U')], "Ek"),
    ([:enter, :up, :char('R')], ""),
    ([:char('y'), :char('n'), :tab], ""),
  )

  var haul = haul_on(plan), app = App.of([haul.village.value])
  app.press(:enter)
  for key in keys { app.press(key) }
  play(edit haul, usual_keys)
  expect app.game().haul == haul and app.refusal is none and app.page is :haul
}

test "the arrows and hjkl both walk" {
  var sitting = sit_down()
  expect sitting.press("E\x1b[C\x1b[B\x1b[D\x1b[A\x1b[A") == screen_after("ljhkk")
  expect screen_after("ll").contains("2 min, par 150")
}

// ---- The menu

test "a haul is kept while the player is in the menu, and starting over can be undone" {
  expect screen_after("llq").contains("under way")
  expect screen_after("llqjElqkE") == screen_after("ll")
  expect screen_after("llR") == screen_after("") and screen_after("llRu") == screen_after("ll")
}

test "a bell that runs home by itself earns its time, and Esc goes to the menu" {
  var sitting = sit_down_in(["@....", ".B>X."])
  _ = sitting.press("E")
  _ = sitting.play("y")
  expect sitting.app.visits[0].best == 2
  expect sitting.press("\x1b").contains("↑ ↓ choose")
}
