// What the whole screen shows. The map and the side view also have tests of their own.
import ./sitting {
  foundry_green_route, screen_after, sit_down, sit_down_at, sit_down_in, sitting_after,
}
import ./village { Village }

test "the first game in README.md goes as shown" {
  var sitting = sit_down()
  screen = sitting.play("EEEE")
  expect screen.contains(" 6 min, par 150")
  expect screen.lines()[15..20] == [
    `             ▄██▄                     Rollers 2 under it, 2 needed`,
    ` o \        ▐████▌                    Slope   no pull either way`,
    `/|\ \      ▄██████▄                   Heave   needs a log in front`,
    `/ \  \▀▀▀▀▀▀▀▀▀▀▀▀▀▀▀▀▀▘              Hands   empty`,
    `      (o)   (o)                       Spare   0 wedges, 0 ropes`,
  ]

  expect sitting.play("f").contains(" 17 min") and sitting.screen().contains("Heave   ready")
  expect sitting.play("EEfEEEEfzEEfEEfxEEEEfEEfEE")
    .contains("Home in 137 minutes, against a par of 150.")
}

// ---- The map

test "Enter heaves, and a roller drops out behind" {
  expect screen_after("").contains("▪▪▟▙→")
  expect screen_after("EE").contains("┃ ▪▪▟▙→")
}

test "t puts a digit on each tree in reach, until the next key" {
  var sitting = sit_down()
  before = sitting.press("jjEEEE")
  screen = sitting.press("t")
  for (x, y, digit) in [(8, 2, "1"), (15, 5, "2"), (8, 13, "3"), (21, 9, "♣")] {
    expect "{screen.lines()[1 + y].char_list()[2 * x]}" == digit
  }

  expect screen.contains("Which tree?") and sitting.press("\x1b") == before
}

test "a carried log shows beside the player, and the status then shows what's underfoot" {
  expect screen_after("hhh").contains("@┃") and screen_after("hhh ").contains("@●")
  screen = screen_after("hhh hh")
  expect screen.contains("@●") and screen.contains("carrying a log, with ┃ underfoot")
}

// ---- The status

test "the status counts the rollers, and says when a log is needed" {
  expect screen_after("").contains("3 under it, 2 needed") and screen_after("").contains("ready")
  expect screen_after("EEE").contains("needs a log in front")
  expect screen_after("EEEE").contains("It would run short of rollers.")
}

test "a rope and a wedge are both named as holding the sledge" {
  var sitting = sit_down()
  expect sitting.press("kErEEElllljw").contains("pulls on, held by rope & wedge")
}

test "a cart isn't named as holding the sledge" {
  var sitting = sit_down_in(["T@...", ".B>>S"])
  screen = sitting.press("rE")
  expect screen.contains("held by rope") and not screen.contains("& cart")
}

test "the founder doesn't ask for a log when one wouldn't be enough" {
  // It has three rollers, the last is about to drop out, and the mud needs four.
  var sitting = sit_down_in(each(["@......", ".B.~o.."], ["@......", ".B.~..."]))
  screen = sitting.press("EE")
  expect screen.contains("2 min") and screen.contains("short of rollers")
  expect not screen.contains("Lay a log") and not screen.contains("needs a log")
  expect screen.contains("Back off, and take on more.") and screen.contains("for more logs")
}

test "a sledge that's aground and unheld shows both in the color of a caution" {
  var sitting = sitting_after("High Tor", "EEEy")
  screen = sitting.screen()
  expect screen.contains(" 6 min")
  expect screen.contains("Slope   pulls on, NOT HELD") and screen.contains("Heave   aground")
  expect sitting.style_of("NOT HELD") == caution and sitting.style_of("aground") == caution
  expect sitting.play("E").contains("It's aground. Walk into the sledge with a log to jack it up.")
}

test "a heave that's ready is in the usual color" {
  var sitting = sitting_after("Foundry Green", "")
  expect sitting.style_of("ready") == Style {}
}

test "the status says what stops a heave, and asking for one says why and takes no time" {
  (name, keys, minutes, status_line, reason) = each(
    (
      "High Tor",
      "t1EEEfEEfEEE",
      41,
      "the rope is at its end",
      "The rope is at its end. Get another hold on the sledge, and untie it.",
    ),
    ("Foundry Green", "EEEfEEfxEfxE", 51, "blocked", "The sledge can't go any further that way."),
  )

  var sitting = sitting_after(name, keys)
  expect sitting.haul().minutes == minutes and sitting.screen().contains("Heave   {status_line}")
  expect sitting.play("E").contains(reason) and sitting.haul().minutes == minutes
}

// ---- The message

test "the advice says what to do about a sledge that's unheld or aground, and that works" {
  var sitting = sit_down()
  expect sitting.press("kEEEEy").contains("Take it back with u")
  unheld = sitting.wait_until_still()
  expect unheld.contains("Chock it with c") and not unheld.contains("…")
  _ = sitting.press("c")
  aground = sitting.wait_until_still()
  expect aground.contains("It's aground. Press f") and not aground.contains("…")
  _ = sitting.press("f")
  expect sitting.wait_until_still().contains("Going down, tie to a tree")
}

test "a key that's pressed during a run doesn't leave the screen saying that it's running" {
  var watching = sit_down_in(["@.....", ".B>>.."]), chasing = sit_down_in(["@.....", ".B>>.."])
  _ = watching.press("E")
  expect chasing.press("Eyl").contains("It's running away!")
  screen = chasing.wait_until_still()
  expect not screen.contains("running") and screen == watching.play("y")
}

test "a runaway that crashes ends the haul, and undo mends the bell" {
  var sitting = sit_down_at(Village { name: "Brink", plan: ["@.....", ".B>>>#"] })
  expect sitting.press("E").contains("CRASH")
  _ = sitting.press("y")
  expect sitting.wait(run_beat).contains("The bell has cracked")
  expect sitting.press("u").contains("would let it run")
}

// ---- Coming home

test "the bell rings when it's home, and the menu keeps the best time" {
  var sitting = sit_down_at(Village { name: "Near", par: 2, plan: ["@...", ".BX."] })
  expect sitting.press("E").contains("DING!")
  sitting.session.advance(swing_beat)
  expect sitting.press("E").contains("DONG!")
  expect sitting.press("R..E").contains("Home in 4 minutes")
  expect sitting.press("n").contains("2 min ♪♪♪")
}

test "the ringing panel keeps to the map, clear of the status lines" {
  size = each((80, 24), (81, 25), (120, 50))
  var sitting = sit_down(size)
  screen = sitting.press("E{foundry_green_route}")
  first_row = (size.1 - rows) / 2 + 1
  top = screen.lines().find_where(line => line.contains("has its bell")) else panic("it has a top")
  bottom = screen.lines().find_where(line => line.contains("╰")) else panic("it has a bottom")
  expect first_row <= top and bottom < first_row + village.height
  expect screen.contains("Rollers 2 under it, 2 needed") and not screen.contains("…")
}

// ---- The help and the hints

test "help is shown whole, and any key goes back" {
  expect screen_after("?").contains("Time passes only when you act.")
  expect not screen_after("?").contains("…") and screen_after("?l") == screen_after("")
}

test "the haul's screen shows the keys, and the help and the first advice teach the errands" {
  keys = ["f fetch", "c chock", "t tie", "←↓↑→ hjkl walk", "b back", "u undo", "? help", "q menu"]
  expect screen_after("").contains(each(keys))
  expect ["f fetches", "c chocks", "t ties"].all(words => screen_after("").contains(words))
  expect ["f  fetch", "c  chock", "t  number"].all(words => screen_after("?").contains(words))
}

test "the top line and the help give the key for redo" {
  expect screen_after("").lines()[0].contains("u undo  U redo")
  expect screen_after("?").contains("U      redo")
}

// ---- Fitting the window

test "no village's advice or summary is cut short" {
  var sitting = sit_down()
  expect not sitting.press("j".repeat(each(0..sitting.app.visits.size))).contains("…")
  expect not sitting.press("E").contains("…")
}

test "the game waits while the window is too small" {
  var sitting = sit_down(each((79, 24), (80, 23)))
  expect sitting.press("Ell").contains("needs 80 columns") and sitting.app.page is :menu
  _ = sitting.press("q")
  expect sitting.session.has_quit()
}

test "any keys can be pressed on a screen of any size" (choices: List<u8>, across: u8, down: u8) {
  keys = "hjkl EEEbzxwr.uUynRq?fct12".char_list()
  var sitting = sit_down()
  for choice in choices { _ = sitting.press("{keys[Int(choice) % keys.size]}") }
  sitting.session.resize((Int(across), Int(down)))
  _ = sitting.screen()
}
