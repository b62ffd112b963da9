// What errands do, on small plans and in the villages. errand_model.tests compares them with a slow
// model, and playback.tests has how they're shown.
import ./app { KeyRefusal }
import ./game { Forecast }
import ./scenes {
  actions, at, foreseen, game_after, haul_on, play, roped_slope, run_out, village_named,
}
import ./sitting {
  Sitting, foundry_green_route, sit_down, sit_down_in, sitting_after, to_the_last_wedge,
}
import ./view { next_frame }
import ./village { Village }
import ./wandering { Habits, wander }
import ./words

// The haul after these actions, and any run that they start.
fn haul_after(rows: List<Text>, keys: Str) -> Haul {
  var haul = haul_on(rows)
  play(edit haul, keys)
  _ = run_out(edit haul)
  haul
}

fn Trip.does(self, keys: Str) -> Bool { @steps.map(step => step.action) == actions(keys) }

fn Sitting.has_just_laid(self, minutes: Int, cell: Cell) -> Bool {
  haul = @haul()
  haul.minutes == minutes and haul.player == cell and haul.log_at(cell) is not none
}

// Sends the player on an errand, and returns each cell that its walk shows them on.
fn Sitting.cells_walked(edit self, key: Str) -> List<Cell> {
  _ = @press(key)
  var cells = List<Cell>()
  while @app.playback?.beat() is some(beat) {
    cells.push(@app.shown_haul().player)
    _ = @wait(beat)
  }

  cells
}

// ---- f: fetching a log

test "fetching passes over a log on the dots, and lays the spare one on the first bare dot" {
  expect plan(haul_on(["o..@..", ".B.o.."]), :fetch).does("hhh llllj ")
}

test "a log that's being carried is the one that's laid" {
  expect plan(haul_after(["@oo..", ".B..."], "l "), :fetch).does("llj ")
}

test "an end-on log is spare on the level, and lifting it makes the dots" {
  expect plan(haul_after(["...@.", ".B.o."], "jxx"), :fetch).does("  ")
}

test "a log that holds the sledge isn't spare, even if a rope holds it too" {
  haul = haul_after(["T@....", ".B>>o>"], each("llljxxkE", "rllljxxkE"))
  expect plan(haul, :fetch) fails :no_spare_log
}

test "fetching is refused with no bare dot, or no way to a log or to the first bare dot" {
  expect plan(haul_on(["@o...", ".B.o#"]), :fetch) fails :no_bare_dot
  expect plan(haul_on([each("@#o..", "@o#.."), ".B..."]), :fetch) fails :no_way_there
}

test "f fetches until no log is spare, and each u takes back a whole errand" {
  var sitting = sitting_after("Foundry Green", "f")
  expect sitting.time_and_place() == (8, at(8, 9)) and sitting.has_log(8, 9)
  _ = sitting.play("f")
  expect sitting.time_and_place() == (21, at(9, 9)) and sitting.has_log(9, 9)
  before = copy sitting.game()
  _ = sitting.play("f")
  expect sitting.app.refusal == :errand(:no_spare_log) and sitting.game() == before
  _ = sitting.play("u")
  expect sitting.time_and_place() == (8, at(8, 9))
  _ = sitting.play("u")
  expect sitting.time_and_place() == (0, at(9, 8))
}

// ---- f: jacking up

test "a sledge that's aground is jacked up, or warned about if it would run" {
  stranded = haul_after(["@.......", ".B>>>>>>"], "E")
  warned = plan(stranded, :fetch)
  expect warned.does("lj ll") and warned.stops_short_of == warned.end.after(:walk(:east))

  var wedged = copy stranded
  play(edit wedged, "llllllljw")
  jacked = plan(wedged, :fetch)
  expect jacked.does("khhhhj l")
    and jacked.end.has_enough_rollers()
    and jacked.stops_short_of is none
}

test "a sledge that's aground takes the nearest log on the dots, but only if no other is spare" {
  // It's tied once it has run aground, and a log that it dropped is carried round to the dots.
  var haul = haul_after(["T@........", ".B>>>>>>>>"], "E")
  play(edit haul, "rllj klllllj ")
  expect plan(haul, :fetch).end.logs.map(log => log.cell) == [at(8, 1)]
  play(edit haul, "khhhhhhhj kllllllllj ")
  expect plan(haul, :fetch).does(" hhh")
}

test "a log that holds a sledge that's aground stays put, though the rest are on the dots" {
  // It climbs on a rope, with each freed log carried round to the front, and is then let go.
  var haul = haul_after([".........", ".B<<<<<<<", "......@T"], "r")
  for _ in 0..2 {
    play(edit haul, "EE")
    haul = plan(haul, :fetch).end
  }

  play(edit haul, "r")
  _ = run_out(edit haul)
  play(edit haul, " khhhhhhj xx")
  expect haul.obstacle(:back) == :log_end_on and not haul.has_enough_rollers()
  trip = plan(haul, :fetch)
  expect trip.end.logs.map(log => log.cell) == [at(1, 1)] and trip.end.has_enough_rollers()
}

test "once c has set a wedge, f jacks the sledge up with no warning" {
  var sitting = sitting_after("High Tor", "EEEy")
  _ = sitting.play("c")
  expect sitting.haul().minutes == 13 and sitting.haul().wedges == [at(11, 3)]
  _ = sitting.play("f")
  expect sitting.time_and_place() == (35, at(7, 3)) and sitting.game().warning is none
  expect sitting.haul().sledge.roller_count() == 2
  before = copy sitting.game()
  _ = sitting.play("f")
  expect sitting.app.refusal == :errand(:no_bare_dot) and sitting.game() == before
}

test "f jacks the sledge up when it's told to, though every loose log is on the dots" {
  var sitting = sitting_after("Church Hill", "EEEfEffft2EEft2y")
  aground = copy sitting.haul()
  expect aground.minutes == 97 and aground.sledge.roller_count() == 1
  expect sitting.screen().contains("Press f to fetch a log and jack it up")
  expect sitting.play("f").contains("2 under it, 2 needed")
  jacked = copy sitting.haul()
  expect jacked.minutes == 117 and jacked.player == at(12, 7)
  expect jacked.logs == aground.logs.filter(log => log.cell != at(15, 7))
  expect sitting.play("f").contains("No log is spare.")
}

// ---- c: chocking

test "chocking sets a wedge on the downhill side, and pulls one that's there" {
  expect plan(haul_after(["...@T", ".B<<."], "rE"), :chock).does("hhhjw")

  set = plan(haul_after(["T@....", ".B>>>."], "rE"), :chock)
  expect set.does("llljw") and set.end.wedges == [at(4, 1)]
  pulled = plan(set.end, :chock)
  expect pulled.does("w") and pulled.end.wedges.is_empty()
}

test "chocking pulls the nearest wedge only if none is spare, and lifts a log in the way" {
  expect plan(haul_after(["T@....", ".B>>o."], "rEwl"), :chock).does("llj w")
  trip = plan(haul_after(["T@....", ".B>>o."], "rEwllllwh"), :chock)
  expect trip.does("lwjh w") and trip.end.wedges == [at(1, 0), at(4, 1)] and trip.end.is_carrying
}

test "chocking is refused with no pull, no wedge, no way there or full hands" {
  expect plan(haul_on(["@...", ".B.."]), :chock) fails :no_pull
  expect plan(haul_after(["T@...", ".B>>#"], "rE"), :chock) fails :no_way_there
  expect plan(haul_after(["T@o...", ".B>>o."], "rEl "), :chock) fails :hands_full

  var wedgeless = Haul.new(Village { name: "Test", ropes: 1, plan: ["T@...", ".B>>."] })
  play(edit wedgeless, "rE")
  expect plan(wedgeless, :chock) fails :no_wedge_left
}

test "full hands don't matter if a cart knocks the log away first" {
  // The road is long enough to lay one log on it and lift another before the cart comes.
  var rows: List<Text> = ["T@.o=.o", ".B>>=.."]
  rows.grow_by(12, "....=")
  rows.push("....S")
  haul = haul_after(rows, "rEll lj llk ")
  expect haul.is_carrying and haul.log_at(at(4, 1)) is not none
  expect plan(haul, :chock).end.wedges == [at(4, 1)]
}

// ---- t: ropes

test "the trees within a rope's reach are numbered in reading order" {
  trees = numbered_trees(haul_on(["@..T.T..T", ".B......TT", "T........"]))
  expect trees == [at(3, 0), at(5, 0), at(8, 1), at(0, 2)]
  expect numbered_trees(haul_on(["@.......T", ".B."])) fails :no_tree_in_reach
}

test "a tree's digit sends the player to tie the rope there" {
  var sitting = sitting_after("Church Hill", "EEEt")
  expect sitting.app.trees == [at(8, 2), at(15, 5), at(8, 13)]
  _ = sitting.play("2")
  expect sitting.time_and_place() == (14, at(14, 6)) and sitting.haul().ropes == [at(15, 5)]
  expect sitting.app.trees.is_empty()
}

test "after t, any other key only cancels" {
  key = each("04EftchuU?qR ".char_list())
  expect sitting_after("Church Hill", "EEEt{key}").app == sitting_after("Church Hill", "EEE").app
}

test "a rope is tied from a tree's corner, and untied unless it's the last restraint" {
  errand = Errand.rope(at(4, 1))
  tied = plan(haul_on(["@....", ".B<.T"]), errand)
  expect tied.does("lllr") and tied.end.ropes == [at(4, 1)]
  expect plan(tied.end, errand).end.ropes.is_empty()
  warned = plan(tied.end.after(:heave(:forward)), errand)
  expect warned.does("") and warned.stops_short_of == warned.end.after(:rope)
}

test "between two trees, it's the chosen one that's tied or untied" {
  tied = plan(haul_on([".....", ".T@T.", ".....", ".B..."]), :rope(at(1, 1)))
  expect tied.does("jr") and tied.end.ropes == [at(1, 1)]
  expect plan(tied.end, :rope(at(3, 1))) fails :no_rope_left
}

test "tying is refused with no way to the tree" {
  expect plan(haul_on(["@#..T", ".B..."]), :rope(at(4, 0))) fails :no_way_there
}

// ---- Carts

test "f lays a log where a cart has knocked one away, and waits for a cart" {
  var sitting = sitting_after("Market Cross", "EEEf")
  expect sitting.time_and_place() == (17, at(10, 4)) and sitting.has_log(10, 4)
  _ = sitting.play("f")
  expect sitting.time_and_place() == (33, at(10, 4))
    and sitting.has_log(10, 4)
    and sitting.has_log(11, 4)

  // It waits once on the way out, and once on the way back.
  waits = plan(sitting.haul(), :fetch).steps.filter(step => step.action is :wait)
  expect Set.of(waits.map(step => step.before.player)).keys() == [at(10, 4), at(9, 3)]
  _ = sitting.play("f")
  expect sitting.time_and_place() == (65, at(12, 5)) and sitting.has_log(12, 5)
}

test "the player waits ten minutes for a cart, and not eleven" {
  // The last cart of this queue takes eleven minutes to move.
  queue = haul_on([".B.", "#@#", "#EEEEEE=", "#.", "#T"])
  expect plan(queue, :rope(at(1, 4))) fails :cart_shut_in
  expect plan(queue.after(:wait), :rope(at(1, 4))).does("..........jjr")
}

test "a cart isn't waited for if the sledge would run first" {
  // A second cart is on its way to knock aside the log that holds the sledge.
  var rows: List<Text> = ["T@.o=.S.T", ".B>>=...."]
  rows.grow_by(16, "....=")
  rows.push("....S")
  haul = haul_after(rows, "ll lj xxkE")
  var idle = copy haul
  expect play(edit idle, "..........") fails :running
  expect plan(haul, :rope(at(8, 0))).does("ljllr")
}

test "each errand goes round a cart that can't leave, without waiting" {
  (errand, keys): (Errand, Str) =
    each((:fetch, "l klljj "), (:chock, "lklljjw"), (:rope(at(5, 1)), "lkllr"))

  var haul =
    Haul.new(Village { name: "Test", wedges: 1, ropes: 2, plan: ["......", "T@oS.T", ".B>>>."] })
  play(edit haul, "rE")
  expect plan(haul, errand).does(keys)
}

test "a log that a cart cuts off gives way to the next nearest" {
  expect plan(haul_on(["o....#o#", "....@.S#", ".B.....#"]), :fetch).steps
    .any(step => step.before.player == at(0, 0))
}

test "f turns back from a cart that the sledge has shut in, and goes round" {
  var sitting = sitting_after("Market Cross", "fzEEEfE")
  before = copy sitting.haul()
  cells = sitting.cells_walked("f")
  expect before.minutes == 31 and sitting.has_just_laid(60, at(11, 0))
  expect cells.count(cell => cell == at(9, 0)) == 1 and not cells.has(at(10, 0))
  _ = sitting.play("u")
  expect sitting.haul() == before
}

test "f doesn't wait for a cart that the player would be shutting in" {
  (name, keys, start, end, cell) = each(
    ("High Tor", "t1EEEfEEfEEEct1t2cEfEEfEfxEt1fxEEEEEfzEfzEEE", 199, 214, at(24, 10)),
    ("Market Cross", "EEEfEEfffxEEEfEEfEEEE", 133, 144, at(21, 11)),
  )

  var sitting = sitting_after(name, keys)
  expect sitting.haul().minutes == start
  _ = sitting.play("f")
  expect sitting.has_just_laid(end, cell)
}

test "f steps off the road for a cart on its dot, and enters that cell from another side" {
  var sitting = sitting_after("Market Cross", "EEfEfEEfEfxEEE.EEfzEfff")
  expect sitting.haul().minutes == 142
  cells = sitting.cells_walked("f")
  expect sitting.has_just_laid(153, at(19, 9)) and cells.last_items(2) == [at(19, 8), at(19, 9)]
}

test "each errand is refused if a cart that can't leave is on the only way there" {
  errand: Errand = each(:fetch, :chock, :rope(at(5, 0)))
  expect plan(haul_after(["T@oS.T", ".B>>>."], "rE"), errand) fails :cart_shut_in
}

test "f is refused whole when a cart is shut in on the only dot" {
  var sitting = sitting_after("Market Cross", "EfzEEfzEfE")
  before = copy sitting.game()
  expect sitting.play("f").contains("A cart is shut in, and there's no way round it.")
  expect sitting.game() == before
  expect before.haul.minutes == 52
    and before.haul.player == at(9, 1)
    and not before.haul.is_carrying
}

// ---- Stopping to warn

test "chocking stops short of taking away the wedge or the log that's the last restraint" {
  (row, keys, last): (Text, Str, Action) =
    each((".B>>>.", "jwkE", :wedge), (".B>>o.", "jxxkE", :lift_or_lay))

  trip = plan(haul_after(["....@.", row], keys), :chock)
  expect trip.does("j") and trip.stops_short_of == trip.end.after(last)
}

test "f stops short of jacking up an unheld sledge, and n leaves the player there" {
  var sitting = sitting_after("High Tor", "EEEy")
  _ = sitting.play("f")
  warned = copy sitting.haul()
  expect sitting.time_and_place() == (13, at(8, 2)) and warned.is_carrying
  expect foreseen(sitting.game()) == Forecast { cells: 2, stop: :grounded }
  _ = sitting.play("n")
  expect sitting.game().warning is none and sitting.haul() == warned
  expect warned.sledge.roller_count() == 1
}

test "an errand's warning comes after its walk, and its y is undone separately" {
  var sitting = sit_down()
  expect not sitting.press("jjE{to_the_last_wedge}c").contains("Let it go?")
  warned = sitting.wait(3s)
  expect warned.contains("64 min") and warned.contains("run 5 cells and come to rest.")
  expect sitting.haul().player == at(13, 7)

  _ = sitting.wait(next_frame)
  expect sitting.play("y").contains("65 min")
  expect sitting.haul().sledge.bell().cell == at(10, 7)
  expect sitting.press("u").contains("64 min") and sitting.haul().wedges == [at(13, 7)]
  expect sitting.press("u").contains("62 min") and sitting.haul().player == at(14, 6)
}

test "an errand that's warned about before its first step leaves nothing to undo" {
  var game = game_after(roped_slope, "rE")
  before = copy game
  _ = game.send_on(:rope(at(0, 0)))
  expect game.warning is not none
  game.decline()
  expect game == before
}

// ---- Any errand

test "errands bring the bell home, with no warning" {
  (name, keys, minutes) = each(
    ("Foundry Green", foundry_green_route, 137),
    ("Church Hill", "EEEt2fEEfEEEEct1t2cfEEfEEEEct3t2cfEEfEEEEfEEfE", 215),
    ("Marsh End", "EEEfEEfEEEfEfEfEfEEEEEfEfEEEEEfEfEE", 217),
  )

  var sitting = sitting_after(name, "")
  for key in keys.chars {
    _ = sitting.play("{key}")
    expect sitting.game().warning is none
  }

  expect sitting.haul().is_home() and sitting.app.visits[sitting.app.selected].best == minutes
}

test "an errand may take 300 minutes, and no more" {
  // Lifting and laying take a minute each, and the dot is a step south of the lane.
  lane = ".".repeat(147)
  expect plan(haul_after(["....@{lane}o", ".B.."], "."), :fetch).end.minutes == 1 + 300
  expect plan(haul_on(["...@.{lane}o", ".B.."]), :fetch) fails :too_long
}

test "no errand starts during a run, or once the haul is over" {
  errand: Errand = each(:fetch, :chock, :rope(at(0, 0)))
  running = haul_on(["T@o...", ".B>>.."]).after(:heave(:forward))
  expect plan(running, errand) fails :running
  expect numbered_trees(running) fails :running

  over = haul_after(["T@o...", each(".B>>>#", ".BX...")], "E")
  expect plan(over, errand) fails :over
  expect numbered_trees(over) fails :over
}

test "in Foundry Green there's no pull to chock against, and no rope to tie" {
  (keys, reason): (Str, KeyRefusal) = each(("c", :errand(:no_pull)), ("t1", :action(:no_rope_left)))
  sitting = sitting_after("Foundry Green", keys)
  expect sitting.app.refusal == reason
    and sitting.game() == sitting_after("Foundry Green", "").game()
}

test "each reason for refusing an errand is shown whole" {
  (plan, keys, reason): (List<Text>, Str, Str) = each(
    (["@...", ".B.."], "f", "No log is spare."),
    (["@o..", ".B.#"], "f", "no bare dot"),
    (["@#o.", ".B.."], "f", "no way for you to get there"),
    (["@oS.", ".B.."], "f", "A cart is shut in, and there's no way round it."),
    (["...@.{".".repeat(147)}o", ".B.."], "f", "over 300 minutes"),
    (["@...", ".B.."], "c", "Nothing pulls the sledge"),
    (["T@o...", ".B>>o."], "rEl c", "your hands are full"),
    (["@...", ".B.."], "t", "No tree is within a rope's reach"),
    (["T@..T", ".B..."], "rt2", "no rope to spare"),
  )

  var sitting = sit_down_in(plan)
  screen = sitting.press(keys)
  expect screen.contains(reason) and not screen.contains("…")
}

// ---- Random play in the villages

fn errands_in_reach(haul: Haul) -> List<Errand> {
  [Errand.fetch, Errand.fetch, Errand.fetch, Errand.chock]
    + haul.trees_in_reach().map(tree => Errand.rope(tree))
}

// Mostly heaves and errands, so that the sledge gets well on its way.
const headlong = Habits {
  turns: 60,
  moves: "EEEEEEEEEEzx.b",
  errands: errands_in_reach,
  yes_one_in: 1,
}

// No walk in a village takes hours, and a wait is only worth it if a cart then makes way.
fn expect_no_idle_wait(haul: Haul) {
  trip = plan(haul, :fetch) catch reason {
    expect reason is not ErrandRefusal(:too_long)
    return
  }

  for step in trip.steps.filter(step => step.action is :wait) {
    var later = copy step.before
    var staying =
      later.carts.map(cart => cart.cell).filter(cell => cell.distance_squared(later.player) == 1)
    beside = staying.size
    for _ in 0..10 {
      later.act(:wait)
      staying.retain(cell => later.has_cart(cell))
    }

    expect staying.size < beside
  }
}

test "no errand waits for a cart that isn't going to leave" (seed: u64) {
  wander(village_named("Market Cross"), headlong, seed, (game, _) => expect_no_idle_wait(game.haul))
}

fn expect_fetch_as_advised(haul: Haul) {
  if not words.advice(haul).contains("Press f") { return }
  trip = plan(haul, :fetch)
  expect trip.end.sledge.roller_count() == haul.sledge.roller_count() + 1
}

test "when the advice is to press f, f jacks the sledge up" (seed: u64) {
  village = village_named(each("Church Hill", "High Tor"))
  wander(village, headlong, seed, (game, _) => expect_fetch_as_advised(game.haul))
}
