import ./scenes { haul_on, play }

// Every action can be done here, and each has its own result.
const plan: List<Text> = ["T....", ".@o..", ".....", ".B..."]

test "each key does what README.md says" {
  (keys, letters): (List<Key>, Str) = each(
    ([:up], "N"),
    ([:down], "S"),
    ([:left], "W"),
    ([:right], "E"),
    ([:char('k')], "N"),
    ([:char('j')], "S"),
    ([:char('h')], "W"),
    ([:char('l')], "E"),
    ([:right, :char(' ')], "Eo"),
    ([:right, :char('z')], "Ez"),
    ([:right, :char('x')], "Ex"),
    ([:char('w')], "w"),
    ([:char('r')], "r"),
    ([:char('.')], "."),
    ([:enter], ">"),
    ([:enter, :char('b')], "><"),
    ([:enter, :up, :char('u')], ">"),
    ([:enter, :up, :backspace], ">"),
    ([:enter, :up, :char('R')], ""),
    ([:char('y'), :char('n'), :tab], ""),
  )

  var haul = haul_on(plan), app = App.of([haul.village.value])
  app.press(:enter)
  for key in keys { app.press(key) }
  play(edit haul, letters)
  expect app.game().haul == haul and app.refusal is none and app.page is :haul
}
