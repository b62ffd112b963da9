import ./scenes { actions, at, haul_on, play, run_out }
import ./village { Village }

// The haul after these actions, and any run that they start.
fn haul_after(rows: List<Text>, keys: Str) -> Haul {
  var haul = haul_on(rows)
  play(edit haul, keys)
  _ = run_out(edit haul)
  haul
}

fn Trip.does(self, keys: Str) -> Bool { @steps.map(step => step.action) == actions(keys) }

test "fetching passes over a log on the dots, and lays the spare one on the first bare dot" {
  expect plan(haul_on(["o..@..", ".B.o.."]), :fetch).does("hhh llllj ")
}

test "a log that's being carried is the one that's laid" {
  expect plan(haul_after(["@oo..", ".B..."], "l "), :fetch).does("llj ")
}

test "an end-on log is spare on the level, and lifting it makes the dots" {
  expect plan(haul_after(["...@.", ".B.o."], "jxx"), :fetch).does("  ")
}

test "a log that holds the sledge isn't spare, even if a rope holds it too" {
  haul = haul_after(["T@....", ".B>>o>"], each("llljxxkE", "rllljxxkE"))
  expect plan(haul, :fetch) fails :no_spare_log
}

test "a sledge that's aground is jacked up, or warned about if it would run" {
  stranded = haul_after(["@.......", ".B>>>>>>"], "E")
  warned = plan(stranded, :fetch)
  expect warned.does("lj ll") and warned.warning == warned.end.after(:walk(:east))

  var wedged = copy stranded
  play(edit wedged, "llllllljw")
  jacked = plan(wedged, :fetch)
  expect jacked.does("khhhhj l") and jacked.end.has_enough_rollers() and jacked.warning is none
}

test "a sledge that's aground takes the nearest log on the dots, but only if no other is spare" {
  // It's tied once it has run aground, and a log that it dropped is carried round to the dots.
  var haul = haul_after(["T@........", ".B>>>>>>>>"], "E")
  play(edit haul, "rllj klllllj ")
  expect plan(haul, :fetch).end.logs.map(log => log.cell) == [at(8, 1)]
  play(edit haul, "khhhhhhhj kllllllllj ")
  expect plan(haul, :fetch).does(" hhh")
}

test "a log that holds a sledge that's aground stays put, though the rest are on the dots" {
  // It climbs on a rope, with each freed log carried round to the front, and is then let go.
  var haul = haul_after([".........", ".B<<<<<<<", "......@T"], "r")
  for _ in 0..2 {
    play(edit haul, "EE")
    haul = plan(haul, :fetch).end
  }

  play(edit haul, "r")
  _ = run_out(edit haul)
  play(edit haul, " khhhhhhj xx")
  expect haul.obstacle(:back) == :log_end_on and not haul.has_enough_rollers()
  trip = plan(haul, :fetch)
  expect trip.end.logs.map(log => log.cell) == [at(1, 1)] and trip.end.has_enough_rollers()
}

test "fetching is refused with no bare dot, or no way to a log or to the first bare dot" {
  expect plan(haul_on(["@o...", ".B.o#"]), :fetch) fails :no_bare_dot
  expect plan(haul_on([each("@#o..", "@o#.."), ".B..."]), :fetch) fails :no_way_there
}

test "chocking sets a wedge on the downhill side, and pulls one that's there" {
  expect plan(haul_after(["...@T", ".B<<."], "rE"), :chock).does("hhhjw")

  set = plan(haul_after(["T@....", ".B>>>."], "rE"), :chock)
  expect set.does("llljw") and set.end.wedges == [at(4, 1)]
  pulled = plan(set.end, :chock)
  expect pulled.does("w") and pulled.end.wedges.is_empty()
}

test "chocking pulls the nearest wedge only if none is spare, and lifts a log in the way" {
  expect plan(haul_after(["T@....", ".B>>o."], "rEwl"), :chock).does("llj w")
  trip = plan(haul_after(["T@....", ".B>>o."], "rEwllllwh"), :chock)
  expect trip.does("lwjh w") and trip.end.wedges == [at(1, 0), at(4, 1)] and trip.end.is_carrying
}

test "chocking stops short of taking away the wedge or the log that's the last restraint" {
  (row, keys, last): (Text, Str, Action) =
    each((".B>>>.", "jwkE", :wedge), (".B>>o.", "jxxkE", :lift_or_lay))

  trip = plan(haul_after(["....@.", row], keys), :chock)
  expect trip.does("j") and trip.warning == trip.end.after(last)
}

test "chocking is refused with no pull, no wedge, no way there or full hands" {
  expect plan(haul_on(["@...", ".B.."]), :chock) fails :no_pull
  expect plan(haul_after(["T@...", ".B>>#"], "rE"), :chock) fails :no_way_there
  expect plan(haul_after(["T@o...", ".B>>o."], "rEl "), :chock) fails :hands_full

  var wedgeless = Haul.new(Village { name: "Test", ropes: 1, plan: ["T@...", ".B>>."] })
  play(edit wedgeless, "rE")
  expect plan(wedgeless, :chock) fails :no_wedge_left
}

test "full hands don't matter if a cart knocks the log away first" {
  // The road is long enough to lay one log on it and lift another before the cart comes.
  var rows: List<Text> = ["T@.o=.o", ".B>>=.."]
  rows.grow_by(12, "....=")
  rows.push("....S")
  haul = haul_after(rows, "rEll lj llk ")
  expect haul.is_carrying and haul.log_at(at(4, 1)) is not none
  expect plan(haul, :chock).end.wedges == [at(4, 1)]
}

test "the trees within a rope's reach are numbered in reading order" {
  trees = numbered_trees(haul_on(["@..T.T..T", ".B......TT", "T........"]))
  expect trees == [at(3, 0), at(5, 0), at(8, 1), at(0, 2)]
  expect numbered_trees(haul_on(["@.......T", ".B."])) fails :no_tree_in_reach
}

test "a rope is tied from a tree's corner, and untied unless it's the last restraint" {
  errand = Errand.rope(at(4, 1))
  tied = plan(haul_on(["@....", ".B<.T"]), errand)
  expect tied.does("lllr") and tied.end.ropes == [at(4, 1)]
  expect plan(tied.end, errand).end.ropes.is_empty()
  warned = plan(tied.end.after(:heave(:forward)), errand)
  expect warned.does("") and warned.warning == warned.end.after(:rope)
}

test "between two trees, it's the chosen one that's tied or untied" {
  tied = plan(haul_on([".....", ".T@T.", ".....", ".B..."]), :rope(at(1, 1)))
  expect tied.does("jr") and tied.end.ropes == [at(1, 1)]
  expect plan(tied.end, :rope(at(3, 1))) fails :no_rope_left
}

test "tying is refused with no way to the tree" {
  expect plan(haul_on(["@#..T", ".B..."]), :rope(at(4, 0))) fails :no_way_there
}

test "an errand may take 300 minutes, and no more" {
  // Lifting and laying take a minute each, and the dot is a step south of the lane.
  lane = ".".repeat(147)
  expect plan(haul_after(["....@{lane}o", ".B.."], "."), :fetch).end.minutes == 1 + 300
  expect plan(haul_on(["...@.{lane}o", ".B.."]), :fetch) fails :too_long
}

test "the player waits ten minutes for a cart, and not eleven" {
  // The last cart of this queue takes eleven minutes to move.
  queue = haul_on([".B.", "#@#", "#EEEEEE=", "#.", "#T"])
  expect plan(queue, :rope(at(1, 4))) fails :cart_shut_in
  expect plan(queue.after(:wait), :rope(at(1, 4))).does("..........jjr")
}

test "a cart isn't waited for if the sledge would run first" {
  // A second cart is on its way to knock aside the log that holds the sledge.
  var rows: List<Text> = ["T@.o=.S.T", ".B>>=...."]
  rows.grow_by(16, "....=")
  rows.push("....S")
  haul = haul_after(rows, "ll lj xxkE")
  var idle = copy haul
  expect play(edit idle, "..........") fails :running
  expect plan(haul, :rope(at(8, 0))).does("ljllr")
}

test "each errand is refused if a cart that can't leave is on the only way there" {
  errand: Errand = each(:fetch, :chock, :rope(at(5, 0)))
  expect plan(haul_after(["T@oS.T", ".B>>>."], "rE"), errand) fails :cart_shut_in
}

test "each errand goes round a cart that can't leave, without waiting" {
  (errand, keys): (Errand, Str) =
    each((:fetch, "l klljj "), (:chock, "lklljjw"), (:rope(at(5, 1)), "lkllr"))

  var haul =
    Haul.new(Village { name: "Test", wedges: 1, ropes: 2, plan: ["......", "T@oS.T", ".B>>>."] })
  play(edit haul, "rE")
  expect plan(haul, errand).does(keys)
}

test "a log that a cart cuts off gives way to the next nearest" {
  expect plan(haul_on(["o....#o#", "....@.S#", ".B.....#"]), :fetch).steps
    .any(step => step.before.player == at(0, 0))
}

test "no errand starts during a run, or once the haul is over" {
  errand: Errand = each(:fetch, :chock, :rope(at(0, 0)))
  running = haul_on(["T@o...", ".B>>.."]).after(:heave(:forward))
  expect plan(running, errand) fails :running
  expect numbered_trees(running) fails :running

  over = haul_after(["T@o...", each(".B>>>#", ".BX...")], "E")
  expect plan(over, errand) fails :over
  expect numbered_trees(over) fails :over
}
