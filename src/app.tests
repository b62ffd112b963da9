import ./scenes { at, foreseen, haul_on, play }

// Every action can be done here, and each has its own result.
const plan: List<Text> = ["T....", ".@o..", ".....", ".B..."]

test "each key does what README.md says" {
  (keys, usual_keys): (List<Key>, Str) = each(
    ([:up], "k"),
    ([:down], "j"),
    ([:left], "h"),
    ([:right], "l"),
    ([:char('k')], "k"),
    ([:char('j')], "j"),
    ([:char('h')], "h"),
    ([:char('l')], "l"),
    ([:right, :char(' ')], "l "),
    ([:right, :char('z')], "lz"),
    ([:right, :char('x')], "lx"),
    ([:char('w')], "w"),
    ([:char('r')], "r"),
    ([:char('.')], "."),
    ([:enter], "E"),
    ([:enter, :char('b')], "Eb"),
    ([:enter, :up, :char('u')], "E"),
    ([:enter, :up, :backspace], "E"),
    ([:enter, :up, :char('u'), :char('U')], "Ek"),
    ([:enter, :up, :char('R')], ""),
    ([:char('y'), :char('n'), :tab], ""),
  )

  var haul = haul_on(plan), app = App.of([haul.village.value])
  app.press(:enter)
  for key in keys { app.press(key) }
  play(edit haul, usual_keys)
  expect app.game().haul == haul and app.refusal is none and app.page is :haul
}
