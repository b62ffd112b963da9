// A Session runs the view with no terminal.
import ./grid { Cell }
import ./scenes { at }
import ./village { Village }
import ./villages

type Sitting { app: App, session: ui.Session }

fn sit_down(size: (Int, Int) = (80, 24)) -> Sitting {
  var sitting = Sitting { app: App.new(), session: ui.Session.new(size) }
  _ = sitting.press("")
  sitting
}

// Returns the text on the screen afterward.
fn Sitting.press(edit self, keys: Str) -> Text {
  @session.send_keys(keys, uses_alt: false)
  @session.render((edit provider) => with ui.View = edit provider { show(edit @app) }).text()
}

// The screen after these keys are typed in the first village.
fn screen_after(keys: Str) -> Text {
  var sitting = sit_down()
  sitting.press("\r{keys}")
}

// Opens Church Hill, takes on a log, and heaves until the bell is at the foot of the slope.
const to_the_hill = "jj\rhh llllj k\r\r\r\r"

test "the arrows and hjkl both walk" {
  expect screen_after("\x1b[C\x1b[B\x1b[D\x1b[A\x1b[A") == screen_after("ljhkk")
  expect screen_after("ll").contains("2 min, par 150")
}

test "Enter heaves, and a roller drops out behind" {
  expect screen_after("").contains("▪▪▟▙→")
  expect screen_after("\r\r").contains("┃ ▪▪▟▙→")
}

test "the status counts the rollers, and says when a log is needed" {
  expect screen_after("").contains("3 under it, 2 needed") and screen_after("").contains("ready")
  expect screen_after("\r\r\r").contains("needs a log in front")
  expect screen_after("\r\r\r\r").contains("It would run short of rollers.")
}

test "a warning stays until it's answered, and yes lets the sledge run" {
  var sitting = sit_down()
  warned = sitting.press("{to_the_hill}\r")
  expect warned.contains("It would run 1 cell and come to rest.")
  expect sitting.press("\r\r lwruU") == warned
  expect sitting.press("n").contains("would let it run")
    and not sitting.press("y").contains("running")
  expect sitting.press("\ry").contains("It's running away!")
  sitting.session.advance(run_beat)
  expect sitting.press("").contains("no pull either way")
}

test "n, q and Esc all say no, and leave the game as it was" {
  var sitting = sit_down()
  before = sitting.press(to_the_hill)
  game = copy sitting.app.game()
  expect sitting.press("\r").contains("Let it go?")
  expect sitting.press(each("n", "q", "\x1b")) == before and sitting.app.game() == game
}

test "neither time, nor help, nor a small window answers a warning" {
  var sitting = sit_down()
  warned = sitting.press("{to_the_hill}\r")
  sitting.session.advance(10s)
  expect sitting.press("") == warned and sitting.press("?y") == warned
  sitting.session.resize((79, 24))
  _ = sitting.press("y")
  sitting.session.resize((80, 24))
  expect sitting.press("") == warned
}

test "a haul is kept while the player is in the menu, and starting over can be undone" {
  expect screen_after("llq").contains("under way")
  expect screen_after("llqj\rlqk\r") == screen_after("ll")
  expect screen_after("llR") == screen_after("") and screen_after("llRu") == screen_after("ll")
}

test "help is shown whole, and any key goes back" {
  expect screen_after("?").contains("Time passes only when you act.")
  expect not screen_after("?").contains("…") and screen_after("?l") == screen_after("")
}

test "no village's advice or summary is cut short" {
  var sitting = sit_down()
  expect not sitting.press("j".repeat(each(0..sitting.app.visits.size))).contains("…")
  expect not sitting.press("\r").contains("…")
}

test "the game waits while the window is too small" {
  var sitting = sit_down(each((79, 24), (80, 23)))
  expect sitting.press("\rll").contains("needs 80 columns") and sitting.app.page is :menu
  _ = sitting.press("q")
  expect sitting.session.has_quit()
}

test "any keys can be pressed on a screen of any size" (choices: List<u8>, across: u8, down: u8) {
  keys = "hjkl \r\r\rbzxwr.uUynRq?fct12".char_list()
  var sitting = sit_down()
  for choice in choices { _ = sitting.press("{keys[Int(choice) % keys.size]}") }
  sitting.session.resize((Int(across), Int(down)))
  _ = sitting.press("")
}

test "a rope and a wedge are both named as holding the sledge" {
  var sitting = sit_down()
  expect sitting.press("k\rr\r\r\rlllljw").contains("pulls on, held by rope & wedge")
}

test "a runaway that crashes ends the haul, and undo mends the bell" {
  var sitting = Sitting {
    ..sit_down(),
    app: App.of([Village { name: "Brink", plan: ["@.....", ".B>>>#"] }]),
  }

  expect sitting.press("\r\r").contains("CRASH")
  _ = sitting.press("y")
  sitting.session.advance(run_beat)
  expect sitting.press("").contains("The bell has cracked")
  expect sitting.press("u").contains("would let it run")
}

test "the bell rings when it's home, and the menu keeps the best time" {
  var sitting = Sitting {
    ..sit_down(),
    app: App.of([Village { name: "Near", par: 2, plan: ["@...", ".BX."] }]),
  }

  expect sitting.press("\r\r").contains("DING!")
  sitting.session.advance(swing_beat)
  expect sitting.press("\r").contains("DONG!")
  expect sitting.press("R..\r").contains("Home in 4 minutes")
  expect sitting.press("n").contains("2 min ♪♪♪")
}

fn sit_down_in(plan: List<Text>) -> Sitting {
  var sitting = Sitting {
    ..sit_down(),
    app: App.of([Village { name: "Test", wedges: 1, ropes: 1, plan }]),
  }

  _ = sitting.press("\r")
  sitting
}

// Says yes to the warning, and waits for the sledge to stop.
fn Sitting.let_go(edit self) -> Text {
  _ = @press("y")
  @watch()
}

fn Sitting.watch(edit self) -> Text {
  for _ in 0..9 {
    @session.advance(run_beat)
    _ = @press("")
  }

  @press("")
}

test "a warning says how the run will end, and then it ends that way" {
  (plan, keys, forecast, ending): (List<Text>, Str, Str, Str) = each(
    (["@.....", ".B>>.."], "", "run 2 cells and come to rest.", "no pull either way"),
    (["@.....", ".B<<.."], "", "run 1 cell and come to rest.", "no pull either way"),
    ([".....@", ".B>>>>"], "jwk", "run 1 cell and be caught.", "held by wedge"),
    (["@.......", ".B>>>>>>"], "", "run 3 cells and run aground.", "1 under it"),
    (["@.....", ".B>>>#"], "", "run 1 cell and CRASH", "The bell has cracked"),
    (["@....S", ".B>>>="], "", "run 1 cell and CRASH", "The bell has cracked"),
    (["@....", ".B>X."], "", "run 1 cell and come to rest.", "The bell is home!"),
  )

  var sitting = sit_down_in(plan)
  expect sitting.press("{keys}\r").contains("It would {forecast}")
  expect sitting.let_go().contains(ending)
}

test "the warning is shown for a sledge that's aground too" {
  var sitting = sit_down_in(["@.......", ".B>>>>>>"])
  _ = sitting.press("\r")
  _ = sitting.let_go()
  expect sitting.press("llllllljw").contains("held by wedge")
  expect sitting.press("w").contains("It would stay only because it's aground.")
}

test "a cart isn't named as holding the sledge" {
  var sitting = sit_down_in(["T@...", ".B>>S"])
  screen = sitting.press("r\r")
  expect screen.contains("held by rope") and not screen.contains("& cart")
}

test "a bell that runs home by itself earns its time, and Esc goes to the menu" {
  var sitting = sit_down_in(["@....", ".B>X."])
  _ = sitting.press("\r")
  _ = sitting.let_go()
  expect sitting.app.visits[0].best == 2
  expect sitting.press("\x1b").contains("↑ ↓ choose")
}

test "the founder doesn't ask for a log when one wouldn't be enough" {
  // It has three rollers, the last is about to drop out, and the mud needs four.
  var sitting = sit_down_in(each(["@......", ".B.~o.."], ["@......", ".B.~..."]))
  screen = sitting.press("\r\r")
  expect screen.contains("2 min") and screen.contains("short of rollers")
  expect not screen.contains("Lay a log") and not screen.contains("needs a log")
  expect screen.contains("Back off, and take on more.") and screen.contains("for more logs")
}

test "a key that's pressed during a run doesn't leave the screen saying that it's running" {
  var watching = sit_down_in(["@.....", ".B>>.."]), chasing = sit_down_in(["@.....", ".B>>.."])
  _ = watching.press("\r")
  expect chasing.press("\ryl").contains("It's running away!")
  screen = chasing.watch()
  expect not screen.contains("running") and screen == watching.let_go()
}

test "t puts a digit on each tree in reach, until the next key" {
  var sitting = sit_down()
  before = sitting.press("jj\r\r\r\r")
  screen = sitting.press("t")
  for (x, y, digit) in [(8, 2, "1"), (15, 5, "2"), (8, 13, "3"), (21, 9, "♣")] {
    expect "{screen.lines()[1 + y].char_list()[2 * x]}" == digit
  }

  expect screen.contains("Which tree?") and sitting.press("\x1b") == before
}

fn Sitting.wait(edit self, time: Duration) -> Text {
  @session.advance(time)
  @press("")
}

// Lets each timer fire when it's due, and returns the minutes on the screen at each step of a walk.
fn Sitting.follow_walk(edit self) -> List<Int> {
  var minutes = List<Int>(), waited = 0s
  while @app.playback is not none {
    minutes.push(@app.shown_haul().minutes)
    delay = @session.next_timeout() else panic("a walk has a timer")
    waited += delay
    _ = @wait(delay)
    expect waited < 3s
  }

  minutes
}

test "an errand is shown a step at a time" {
  var sitting = sit_down()
  _ = sitting.press("\rf")
  by_hand = "hhh llj "
  for steps in 1..by_hand.size {
    expect sitting.wait(90ms).lines()[..21] == screen_after(by_hand[..steps]).lines()[..21]
  }

  expect sitting.wait(90ms) == screen_after(by_hand)
}

const longest_fetch: List<Text> = ["....@{".".repeat(147)}o", ".B.."]

test "every step of the longest errand is shown within three seconds" {
  var sitting = sit_down_in(longest_fetch)
  _ = sitting.press("f")
  expect sitting.follow_walk() == List.filled_by(300, minute => minute)
}

test "a terminal that misses beats doesn't drag the walk out" {
  var sitting = sit_down_in(longest_fetch)
  expect sitting.press("f").contains(" 0 min") and sitting.wait(3s).contains("300 min")
}

test "a key finishes the walk at once, and then acts as usual" {
  expect screen_after("fk") == screen_after("hhh llj k") and screen_after("fu") == screen_after("")
}

test "the bell comes home in the same time, however fast the errands are typed" {
  pause = each(0ms, 200ms, 3s)
  var sitting = sit_down()
  for key in "EEEEfEEfEEEEfzEEfEEfxEEEEfEEfEE".replace("E", "\r").chars {
    _ = sitting.press("{key}")
    _ = sitting.wait(pause)
  }

  expect sitting.press("").contains("Home in 137 minutes")
}

// Climbs Church Hill until only the wedge holds the sledge.
const to_the_last_wedge = "jj\r\r\r\rt2f\r\rf\r\r\r\rct1"

test "an errand's warning comes after its walk, and its y is undone separately" {
  var sitting = sit_down()
  expect not sitting.press("{to_the_last_wedge}c").contains("Let it go?")
  warned = sitting.wait(3s)
  expect warned.contains("64 min") and warned.contains("run 5 cells and come to rest.")
  expect sitting.app.game().haul.player == at(13, 7)

  _ = sitting.wait(next_frame)
  expect sitting.let_go().contains("65 min")
  expect sitting.app.game().haul.sledge.bell().cell == at(10, 7)
  expect sitting.press("u").contains("64 min") and sitting.app.game().haul.wedges == [at(13, 7)]
  expect sitting.press("u").contains("62 min") and sitting.app.game().haul.player == at(14, 6)
}

test "no key that's pressed before an errand's warning is drawn answers it" {
  var sitting = sit_down()
  _ = sitting.press("{to_the_last_wedge}c")

  // After the longer pause the walk is over, but its last frame hasn't been drawn.
  sitting.session.advance(each(0ms, 100ms, 3s))
  warned = sitting.press(each("y", "yyy", "n", "q", "\x1b", "hy", "?yy"))
  expect warned.contains("64 min") and warned.contains("Let it go?")
  expect sitting.wait(next_frame) == warned and sitting.press("y").contains("It's running away!")
}

test "a warning isn't seen behind the help, or in a window that's too small" {
  var sitting = sit_down()
  _ = sitting.press("{to_the_last_wedge}c")
  if each(true, false) { _ = sitting.press("?") } else { sitting.session.resize((79, 24)) }
  _ = sitting.watch()
  sitting.session.resize((80, 24))
  expect sitting.press("yy").contains("Let it go?")
}

test "the haul's screen shows the keys, and the help and the first advice teach the errands" {
  keys = ["f fetch", "c chock", "t tie", "←↓↑→ hjkl walk", "b back", "u undo", "? help", "q menu"]
  expect screen_after("").contains(each(keys))
  expect ["f fetches", "c chocks", "t ties"].all(words => screen_after("").contains(words))
  expect ["f  fetch", "c  chock", "t  number"].all(words => screen_after("?").contains(words))
}

test "the advice says what to do about a sledge that's unheld or aground, and that works" {
  var sitting = sit_down()
  expect sitting.press("k\r\r\r\ry").contains("Take it back with u")
  unheld = sitting.watch()
  expect unheld.contains("Chock it with c") and not unheld.contains("…")
  _ = sitting.press("c")
  aground = sitting.watch()
  expect aground.contains("It's aground. Press f") and not aground.contains("…")
  _ = sitting.press("f")
  expect sitting.watch().contains("Going down, tie to a tree")
}

test "each reason for refusing an errand is shown whole" {
  (plan, keys, reason): (List<Text>, Str, Str) = each(
    (["@...", ".B.."], "f", "No log is spare."),
    (["@o..", ".B.#"], "f", "no bare dot"),
    (["@#o.", ".B.."], "f", "no way for you to get there"),
    (["@oS.", ".B.."], "f", "A cart is shut in, and there's no way round it."),
    (["...@.{".".repeat(147)}o", ".B.."], "f", "over 300 minutes"),
    (["@...", ".B.."], "c", "Nothing pulls the sledge"),
    (["T@o...", ".B>>o."], "r\rl c", "your hands are full"),
    (["@...", ".B.."], "t", "No tree is within a rope's reach"),
    (["T@..T", ".B..."], "rt2", "no rope to spare"),
  )

  var sitting = sit_down_in(plan)
  screen = sitting.press(keys)
  expect screen.contains(reason) and not screen.contains("…")
}

test "a carried log shows beside the player, and the status then shows what's underfoot" {
  expect screen_after("hhh").contains("@┃") and screen_after("hhh ").contains("@●")
  screen = screen_after("hhh hh")
  expect screen.contains("@●") and screen.contains("carrying a log, with ┃ underfoot")
}

test "the ringing panel keeps to the map, clear of the status lines" {
  size = each((80, 24), (81, 25), (120, 50))
  var sitting = sit_down(size)
  screen = sitting.press("EEEEfEEfEEEEfzEEfEEfxEEEEfEEfEE".replace("E", "\r"))
  first_row = (size.1 - rows) / 2 + 1
  top = screen.lines().find_where(line => line.contains("has its bell")) else panic("it has a top")
  bottom = screen.lines().find_where(line => line.contains("╰")) else panic("it has a bottom")
  expect first_row <= top and bottom < first_row + village.height
  expect screen.contains("Rollers 2 under it, 2 needed") and not screen.contains("…")
}

test "the top line and the help give the key for redo" {
  expect screen_after("").lines()[0].contains("u undo  U redo")
  expect screen_after("?").contains("U      redo")
}

const home_in_foundry_green = "EEEfEEfEEEEfzEEfEEfxEEEEfEEfEE".replace("E", "\r")

test "U brings the bell home again, and it rings" {
  var sitting = sit_down()
  expect sitting.press("\r{home_in_foundry_green}u").contains("135 min")
  expect sitting.app.game().haul.sledge.bell().cell == at(26, 5)
  screen = sitting.press("U")
  expect screen.contains("Home in 137 minutes") and screen.contains("DING!")
}

test "U says that there's nothing to redo, even during a run or once the haul is over" {
  (plan, keys, beats, usual): (List<Text>, Str, Int, Str) = each(
    (["@...", ".B.."], "", 0, "ready"),
    (["@...", ".BX."], "\r", 0, "The bell is home!"),
    (["@.....", ".B>>>#"], "\ry", 0, "It's running away!"),
    (["@.....", ".B>>>#"], "\ry", 1, "The bell has cracked"),
  )

  var sitting = sit_down_in(plan)
  _ = sitting.press(keys)
  before = sitting.wait(run_beat * beats)
  expect before.contains(usual) and sitting.press("U").contains("There's nothing to redo.")
  expect sitting.press("\t") == before
}

test "U warns before it sets the sledge running again, and holding it down doesn't answer" {
  var sitting = sit_down_in(["@.......", ".B>>>>>>"])
  _ = sitting.press("\ry")
  part_way = sitting.wait(run_beat)
  held = sitting.press("u")
  warned = sitting.press("U")
  expect warned.contains("It would run 3 cells and run aground.")
  expect sitting.press("UUu") == warned and sitting.wait(10s) == warned
  expect sitting.press("n") == held and sitting.press("Uy") == part_way
  expect sitting.watch().contains("1 under it")
}

// The style of this shape where it fills the side view's cell just ahead of the sledge.
fn Sitting.wall_ahead(edit self, shape: Str) -> Style? {
  frame = @session.render((edit provider) => with ui.View = edit provider { show(edit @app) })
  row = village.height + 2
  ahead = frame.text().lines()[row].char_list()[24..30]
  if ahead != shape.char_list() { return none }
  frame.runs()[row].first_where(run => run.text.contains(shape))?.style
}

test "the side view shows the gray church ahead once the bell is home" {
  var sitting = sit_down()
  _ = sitting.press("\r{home_in_foundry_green}uU")
  expect sitting.wall_ahead("▓▓▓▓▓▓")?.color == :numbered(248)
}

test "the side view shows a green hedge when the sledge's nose is against one" {
  var sitting = sit_down()
  _ = sitting.press("EEEEfEEfxEfxE".replace("E", "\r"))
  expect sitting.app.game().haul.minutes == 51
    and sitting.app.game().haul.obstacle(:forward) == :wall
  expect sitting.wall_ahead("▚▚▚▚▚▚")?.color == :numbered(28)
}

// E stands for Enter. Each walk and run ends before the next key.
fn Sitting.play(edit self, keys: Str) -> Text {
  for key in keys.replace("E", "\r").chars {
    _ = @press("{key}")
    if @app.playback is not none { _ = @wait(3s) }
    if @app.is_warning_unseen { _ = @wait(next_frame) }
    while @app.game().haul.is_running() { _ = @wait(run_beat) }
  }

  @press("")
}

// Starts a village afresh, and plays these keys there.
fn sitting_after(name: Str, keys: Str) -> Sitting {
  app = App.of(villages.all.filter(village => village.name == name))
  var sitting = Sitting { ..sit_down(), app }
  _ = sitting.play("E{keys}")
  sitting
}

fn Sitting.time_and_bell(self) -> (Int, Cell) {
  (@app.game().haul.minutes, @app.game().haul.sledge.bell().cell)
}

test "U warns before it puts back a run that cracked the bell, or one that was caught" {
  var sitting = sitting_after("High Tor", "ffzfEt1EEyt1yu")
  held = copy sitting.app.game()
  expect sitting.time_and_bell() == (50, at(9, 2)) and sitting.play("").contains("held by rope")
  expect sitting.play("U").contains("It would run 1 cell and CRASH")
  _ = sitting.play("n")
  expect sitting.app.game() == held
  expect sitting.play("Uy").contains("The bell has cracked")
  expect sitting.time_and_bell() == (51, at(10, 1))
  _ = sitting.play("uu")
  expect sitting.time_and_bell() == (48, at(7, 3))
  expect sitting.play("U").contains("It would run 1 cell and be caught.")
  _ = sitting.play("y")
  expect sitting.app.game() == held
}

test "U's warning says how far the sledge ran before it went aground" {
  var sitting = sitting_after("High Tor", "EEEycfcyu")
  expect sitting.time_and_bell() == (41, at(9, 3))
  expect sitting.play("U").contains("It would run 2 cells and run aground.")
  _ = sitting.play("y")
  expect sitting.time_and_bell() == (42, at(11, 3))
}

test "U's warning is the same however much of the run was watched, and a start over has none" {
  var sitting = sitting_after("Church Hill", "EEEt2fEEfEEEEct1c")
  warned = sitting.play("")
  expect warned.contains("It would run 5 cells and come to rest.")
  _ = sitting.press("y")
  for _ in 0..each(0..=5) { _ = sitting.wait(run_beat) }
  expect sitting.play("uU") == warned
  _ = sitting.play("y")
  expect sitting.time_and_bell() == (65, at(10, 7))
  expect not sitting.play("RuU").contains("Let it go?") and sitting.app.game().haul.minutes == 0
}

fn Sitting.has_just_laid(self, minutes: Int, cell: Cell) -> Bool {
  haul = @app.game().haul
  haul.minutes == minutes and haul.player == cell and haul.log_at(cell) is not none
}

// Sends the player on an errand, and returns each cell that its walk shows them on.
fn Sitting.cells_walked(edit self, key: Str) -> List<Cell> {
  _ = @press(key)
  var cells = List<Cell>()
  while @app.playback?.beat() is some(beat) {
    cells.push(@app.shown_haul().player)
    _ = @wait(beat)
  }

  cells
}

test "f turns back from a cart that the sledge has shut in, and goes round" {
  var sitting = sitting_after("Market Cross", "fzEEEfE")
  before = copy sitting.app.game().haul
  cells = sitting.cells_walked("f")
  expect before.minutes == 31 and sitting.has_just_laid(60, at(11, 0))
  expect cells.count(cell => cell == at(9, 0)) == 1 and not cells.has(at(10, 0))
  _ = sitting.play("u")
  expect sitting.app.game().haul == before
}

test "f doesn't wait for a cart that the player would be shutting in" {
  (name, keys, start, end, cell) = each(
    ("High Tor", "t1EEEfEEfEEEct1t2cEfEEfEfxEt1fxEEEEEfzEfzEEE", 199, 214, at(24, 10)),
    ("Market Cross", "EEEfEEfffxEEEfEEfEEEE", 133, 144, at(21, 11)),
  )

  var sitting = sitting_after(name, keys)
  expect sitting.app.game().haul.minutes == start
  _ = sitting.play("f")
  expect sitting.has_just_laid(end, cell)
}

test "f steps off the road for a cart on its dot, and enters that cell from another side" {
  var sitting = sitting_after("Market Cross", "EEfEfEEfEfxEEE.EEfzEfff")
  expect sitting.app.game().haul.minutes == 142
  cells = sitting.cells_walked("f")
  expect sitting.has_just_laid(153, at(19, 9)) and cells.last_items(2) == [at(19, 8), at(19, 9)]
}

test "f is refused whole when a cart is shut in on the only dot" {
  var sitting = sitting_after("Market Cross", "EfzEEfzEfE")
  before = copy sitting.app.game()
  expect sitting.play("f").contains("A cart is shut in, and there's no way round it.")
  expect sitting.app.game() == before
  expect before.haul.minutes == 52
    and before.haul.player == at(9, 1)
    and not before.haul.is_carrying
}

test "f jacks the sledge up when it's told to, though every loose log is on the dots" {
  var sitting = sitting_after("Church Hill", "EEEfEffft2EEft2y")
  aground = copy sitting.app.game().haul
  expect aground.minutes == 97 and aground.sledge.roller_count() == 1
  expect sitting.play("").contains("Press f to fetch a log and jack it up")
  expect sitting.play("f").contains("2 under it, 2 needed")
  jacked = copy sitting.app.game().haul
  expect jacked.minutes == 117 and jacked.player == at(12, 7)
  expect jacked.logs == aground.logs.filter(log => log.cell != at(15, 7))
  expect sitting.play("f").contains("No log is spare.")
}
