import ./game { Forecast }
import ./scenes { at, haul_on, play }

// Every action can be done here, and each has its own result.
const plan: List<Text> = ["T....", ".@o..", ".....", ".B..."]

test "each key does what README.md says" {
  (keys, usual_keys): (List<Key>, Str) = each(
    ([:up], "k"),
    ([:down], "j"),
    ([:left], "h"),
    ([:right], "l"),
    ([:char('k')], "k"),
    ([:char('j')], "j"),
    ([:char('h')], "h"),
    ([:char('l')], "l"),
    ([:right, :char(' ')], "l "),
    ([:right, :char('z')], "lz"),
    ([:right, :char('x')], "lx"),
    ([:char('w')], "w"),
    ([:char('r')], "r"),
    ([:char('.')], "."),
    ([:enter], "E"),
    ([:enter, :char('b')], "Eb"),
    ([:enter, :up, :char('u')], "E"),
    ([:enter, :up, :backspace], "E"),
    ([:enter, :up, :char('u'), :char('U')], "Ek"),
    ([:enter, :up, :char('R')], ""),
    ([:char('y'), :char('n'), :tab], ""),
  )

  var haul = haul_on(plan), app = App.of([haul.village.value])
  app.press(:enter)
  for key in keys { app.press(key) }
  play(edit haul, usual_keys)
  expect app.game().haul == haul and app.refusal is none and app.page is :haul
}

// Starts a village afresh, and types these keys there.
fn app_after(name: Str, keys: Str) -> App {
  var app = App.of(villages.all.filter(village => village.name == name))
  app.type_keys("E{keys}")
  app
}

// E stands for Enter. The player watches each errand to its end.
fn App.type_keys(edit self, keys: Str) {
  for key in keys.chars {
    @press(if key == 'E' { :enter } else { :char(key) })
    @watch(0s)
    @watch(3s)
    @note_warning_seen()
  }
}

fn App.time_and_place(self) -> (Int, Cell) { (@game().haul.minutes, @game().haul.player) }

fn App.has_log(self, x: Int, y: Int) -> Bool { @game().haul.log_at(at(x, y)) is not none }

fn App.foreseen(self) -> Forecast? { @game().warning?.forecast }

test "f fetches until no log is spare, and each u takes back a whole errand" {
  var app = app_after("Foundry Green", "f")
  expect app.time_and_place() == (8, at(8, 9)) and app.has_log(8, 9)
  app.type_keys("f")
  expect app.time_and_place() == (21, at(9, 9)) and app.has_log(9, 9)
  before = copy app.game()
  app.type_keys("f")
  expect app.refusal == :no_spare_log and app.game() == before
  app.type_keys("u")
  expect app.time_and_place() == (8, at(8, 9))
  app.type_keys("u")
  expect app.time_and_place() == (0, at(9, 8))
}

test "errands bring the bell home, with no warning" {
  (name, keys, minutes) = each(
    ("Foundry Green", "EEEfEEfEEEEfzEEfEEfxEEEEfEEfEE", 137),
    ("Church Hill", "EEEt2fEEfEEEEct1t2cfEEfEEEEct3t2cfEEfEEEEfEEfE", 215),
    ("Marsh End", "EEEfEEfEEEfEfEfEfEEEEEfEfEEEEEfEfEE", 217),
  )

  var app = app_after(name, "")
  for key in keys.chars {
    app.type_keys("{key}")
    expect app.game().warning is none
  }

  expect app.game().haul.is_home() and app.visits[0].best == minutes
}

test "f lays a log where a cart has knocked one away, and waits for a cart" {
  var app = app_after("Market Cross", "EEEf")
  expect app.time_and_place() == (17, at(10, 4)) and app.has_log(10, 4)
  app.type_keys("f")
  expect app.time_and_place() == (33, at(10, 4)) and app.has_log(10, 4) and app.has_log(11, 4)

  // It waits once on the way out, and once on the way back.
  waits = errand.plan(app.game().haul, :fetch).steps.filter(step => step.action is :wait)
  expect Set.of(waits.map(step => step.before.player)).keys() == [at(10, 4), at(9, 3)]
  app.type_keys("f")
  expect app.time_and_place() == (65, at(12, 5)) and app.has_log(12, 5)
}

fn aground_in_high_tor() -> App {
  var app = app_after("High Tor", "EEEy")
  while app.game().haul.is_running() { app.run() }
  app
}

test "f stops short of jacking up an unheld sledge, and n leaves the player there" {
  var app = aground_in_high_tor()
  app.type_keys("f")
  warned = copy app.game().haul
  expect app.time_and_place() == (13, at(8, 2)) and warned.is_carrying
  expect app.foreseen() == Forecast { cells: 2, stop: :grounded }
  app.type_keys("n")
  expect app.game().warning is none and app.game().haul == warned
  expect warned.sledge.roller_count() == 1
}

test "once c has set a wedge, f jacks the sledge up with no warning" {
  var app = aground_in_high_tor()
  app.type_keys("c")
  expect app.game().haul.minutes == 13 and app.game().haul.wedges == [at(11, 3)]
  app.type_keys("f")
  expect app.time_and_place() == (35, at(7, 3)) and app.game().warning is none
  expect app.game().haul.sledge.roller_count() == 2
  before = copy app.game()
  app.type_keys("f")
  expect app.refusal == :no_bare_dot and app.game() == before
}

test "in Foundry Green there's no pull to chock against, and no rope to tie" {
  (keys, reason): (Str, Refusal) = each(("c", :no_pull), ("t1", :no_rope_left))
  app = app_after("Foundry Green", keys)
  expect app.refusal == reason and app.game() == app_after("Foundry Green", "").game()
}

test "a tree's digit sends the player to tie the rope there" {
  var app = app_after("Church Hill", "EEEt")
  expect app.trees == [at(8, 2), at(15, 5), at(8, 13)]
  app.type_keys("2")
  expect app.time_and_place() == (14, at(14, 6)) and app.game().haul.ropes == [at(15, 5)]
  expect app.trees.is_empty()
}

test "after t, any other key only cancels" {
  key = each("04EftchuU?qR ".char_list())
  expect app_after("Church Hill", "EEEt{key}") == app_after("Church Hill", "EEE")
}

fn App.time_and_bell(self) -> (Int, Cell) {
  (@game().haul.minutes, @game().haul.sledge.bell().cell)
}

fn App.expect_nothing_to_redo(edit self) {
  before = copy @visits
  @type_keys("U")
  expect @refusal == :nothing_to_redo and @visits == before
}

test "each U puts back one more heave, until there's nothing to redo" {
  var app = app_after("Foundry Green", "")
  app.expect_nothing_to_redo()
  app.type_keys("EEEuu")
  expect app.time_and_bell() == (2, at(7, 9))
  app.type_keys("U")
  expect app.time_and_bell() == (4, at(8, 9))
  app.type_keys("U")
  expect app.time_and_bell() == (6, at(9, 9))
  app.expect_nothing_to_redo()
}

test "U puts back a whole errand with no walk to watch, and u takes it back again" {
  var app = app_after("Foundry Green", "ffuu")
  expect app.game().haul.minutes == 0
  app.press(:char('U'))
  expect app.time_and_place() == (8, at(8, 9)) and app.has_log(8, 9) and app.playback is none
  app.type_keys("U")
  expect app.time_and_place() == (21, at(9, 9)) and app.has_log(9, 9)
  app.type_keys("u")
  expect app.time_and_place() == (8, at(8, 9))
}

test "a refused errand keeps the redo, and waiting a minute forgets it" {
  var app = app_after("Foundry Green", "ffuc")
  expect app.game().haul.minutes == 8 and app.refusal == :no_pull
  app.type_keys("U")
  expect app.game().haul.minutes == 21
  app.type_keys("u.")
  expect app.game().haul.minutes == 9
  app.expect_nothing_to_redo()
}

test "U puts back a start over, and a new one forgets the redo" {
  var app = app_after("Foundry Green", "EEEfRu")
  expect app.time_and_place() == (17, at(11, 9))
  app.type_keys("U")
  expect app.time_and_place() == (0, at(9, 8))
  app.type_keys("uu")
  expect app.game().haul.minutes == 6
  app.type_keys("R")
  expect app.game().haul.minutes == 0
  app.expect_nothing_to_redo()
}

test "anything new forgets the redo, even the same heave again or R at the start" {
  var app = app_after("Church Hill", "EEuu{each("E", "h", "f", "t1", "w", "R", "hu.")}")
  app.expect_nothing_to_redo()
}

test "a key that does nothing to the haul forgets nothing" {
  keys = each("b", " ", "c", "??", "?U", "qE", "qUE", "t0", "y", "n", "u")
  expect app_after("Church Hill", "EEuu{keys}UU").game() == app_after("Church Hill", "EE").game()
}

test "U only takes the trees' numbers away, and the next puts the rope back" {
  var app = app_after("Church Hill", "EEEt2u")
  before = copy app
  expect app.game().haul.minutes == 6 and app.game().haul.ropes.is_empty()
  app.type_keys("tU")
  expect app == before
  app.type_keys("U")
  expect app.time_and_place() == (14, at(14, 6)) and app.game().haul.ropes == [at(15, 5)]
}

test "each village keeps its own redo, which puts the carts back too" {
  var app = App.new()
  app.type_keys("jjjjEEEEffu")
  expect app.game().haul.village.name == "Market Cross"
  expect app.game().haul.minutes == 17 and not app.has_log(11, 4)
  app.type_keys("qkkkE")
  expect app.game().haul.village.name == "Crook Lane"
  app.expect_nothing_to_redo()

  // Nor does doing something new here forget it.
  app.type_keys("{each("", "E")}qjjjEU")
  expect app.game().haul.minutes == 33 and app.has_log(10, 4) and app.has_log(11, 4)
  app.type_keys("f")
  expect app.game().haul.minutes == 65 and app.has_log(12, 5)
}
