import ./scenes { actions, at, haul_on, play, run_out }

// The haul after these actions, and any run that they start.
fn haul_after(rows: List<Text>, letters: Str) -> Haul {
  var haul = haul_on(rows)
  play(edit haul, letters)
  _ = run_out(edit haul)
  haul
}

fn Trip.does(self, letters: Str) -> Bool { @steps.map(step => step.action) == actions(letters) }

test "fetching passes over a log on the dots, and lays the spare one on the first bare dot" {
  expect plan(haul_on(["o..@..", ".B.o.."]), :fetch).does("WWWoEEEESo")
}

test "a log that's being carried is the one that's laid" {
  expect plan(haul_after(["@oo..", ".B..."], "Eo"), :fetch).does("EESo")
}

test "an end-on log is spare on the level, and lifting it makes the dots" {
  expect plan(haul_after(["...@.", ".B.o."], "Sxx"), :fetch).does("oo")
}

test "a log that holds the sledge isn't spare, even if a rope holds it too" {
  haul = haul_after(["T@....", ".B>>o>"], each("EEESxxN>", "rEEESxxN>"))
  expect plan(haul, :fetch) fails :no_spare_log
}

test "a sledge that's aground is jacked up, or warned about if it would run" {
  stranded = haul_after(["@.......", ".B>>>>>>"], ">")
  warned = plan(stranded, :fetch)
  expect warned.does("ESoEE") and warned.warning == warned.end.after(:walk(:east))

  var wedged = copy stranded
  play(edit wedged, "EEEEEEESw")
  jacked = plan(wedged, :fetch)
  expect jacked.does("NWWWWSoE") and jacked.end.has_enough_rollers() and jacked.warning is none
}

test "fetching is refused with no bare dot, or no way to a log or to the first bare dot" {
  expect plan(haul_on(["@o...", ".B.o#"]), :fetch) fails :no_bare_dot
  expect plan(haul_on([each("@#o..", "@o#.."), ".B..."]), :fetch) fails :no_way_there
}

test "an errand may take 300 minutes, and no more" {
  // Lifting and laying take a minute each, and the dot is a step south of the lane.
  lane = ".".repeat(147)
  expect plan(haul_after(["....@{lane}o", ".B.."], "."), :fetch).end.minutes == 1 + 300
  expect plan(haul_on(["...@.{lane}o", ".B.."]), :fetch) fails :too_long
}

test "waiting for a cart that can't leave takes too long" {
  expect plan(haul_on(["@oS..", ".B..."]), :fetch) fails :too_long
}

test "no errand starts during a run, or once the haul is over" {
  errand: Errand = :fetch
  expect plan(haul_on(["T@o...", ".B>>.."]).after(:heave(:forward)), errand) fails :running
  expect plan(haul_after(["T@o...", each(".B>>>#", ".BX...")], ">"), errand) fails :over
}
