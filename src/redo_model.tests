// Presses keys at random in three villages, and compares undo and redo with a plain model. That
// keeps each village's hauls in one line, with the warning that the player had before each, and has
// u and U move back and forth along it.
import random
import ./app { App }
import ./game { Forecast }
import ./haul { Haul }
import ./village { Village }

const yards: List<Village> = [
  Village {
    name: "Hill",
    wedges: 1,
    ropes: 1,
    plan: ["T@oo.......", ".B>>>>>>>>.", "..E======.."],
  },
  Village { name: "Brink", wedges: 1, plan: ["@oo...S", ".B.>>.=", "......="] },
  Village { name: "Wall", wedges: 1, ropes: 1, plan: ["T@o...", ".B>>>#"] },
]

// `warning` came before the action that led to this haul, and `cells` is how far it has run since.
type Entry { haul: Haul, warning: Forecast? = none, cells: Int = 0 }

type Timeline { entries: List<Entry>, at: Size = 0 }

fn Timeline.now(self) -> read Haul { @entries[@at].haul }

// A sledge that's running is never gone back to, so a start over takes its place.
fn Timeline.add(edit self, haul: Haul, warning: Forecast? = none) {
  if not @now().is_running() { @at += 1 }
  @entries.truncate(@at)
  @entries.push(Entry { haul, warning })
}

fn shown_warning(app: App) -> Forecast? {
  if app.shows_warning() { app.game().warning?.forecast } else { none }
}

fn expect_warning_came_true(entry: Entry) {
  haul = entry.haul
  warning = entry.warning else {
    expect entry.cells == 0 and not haul.is_running() and not haul.is_cracked
    return
  }

  if haul.is_running() { return }
  expect entry.cells == warning.cells and haul.is_cracked == (warning.stop is :cracked)
  expect match warning.stop {
    :level => haul.downhill() is none
    :held => haul.downhill() is not none and not haul.is_loose()
    :grounded => not haul.has_enough_rollers()
    :cracked => haul.is_over()
  }
}

type Outcome = put_back | warned_of_run | warned_of_ended_run | warned_of_crash | nothing_waiting

fn redo(edit app: App, edit line: Timeline, says_yes: Bool) -> Outcome {
  app.press(:char('U'))
  expect app.playback is none
  next = line.entries.get(line.at + 1) else {
    expect app.refusal == :nothing_to_redo
    return :nothing_waiting
  }

  expect app.refusal is none and shown_warning(app) == next.warning
  if next.warning is none {
    line.at += 1
    return :put_back
  }

  expect app.game().haul == line.now()
  app.press(:char(if says_yes { 'y' } else { 'n' }))
  if says_yes { line.at += 1 }
  if next.haul.is_cracked { return :warned_of_crash }
  if next.haul.is_running() { :warned_of_run } else { :warned_of_ended_run }
}

// Presses any other key, and answers its warning if it has one.
fn act(edit app: App, edit line: Timeline, key: Char, says_yes: Bool) {
  app.press(if key == 'E' { :enter } else { :char(key) })
  if key == 't' { app.press(:char('1')) }
  if key == 'R' or app.game().haul != line.now() { line.add(app.game().haul) }
  if app.game().warning is none { return }

  app.watch(0s)
  app.watch(3s)
  app.note_warning_seen()
  warning = shown_warning(app)
  app.press(:char(if says_yes { 'y' } else { 'n' }))
  if says_yes { line.add(app.game().haul, warning) }
}

// Returns what came of each U.
fn wander(seed: u64) -> List<Outcome> {
  keys = "uuuuuUUUUUUEEEEbfcthjkl w.Rq--".char_list()
  var rng = random.new(seed), app = App.of(yards), outcomes = List<Outcome>()
  var lines = yards.map(yard => Timeline { entries: [Entry { haul: Haul.new(yard) }] })
  app.press(:enter)
  for _ in 0..200 {
    edit line = lines[app.selected]
    says_yes = rng.below(3) > 0
    match keys[rng.below(keys.size)] {
      'u' => {
        app.press(:char('u'))
        if line.at > 0 { line.at -= 1 }
      }
      'U' => outcomes.push(redo(edit app, edit line, says_yes))
      'q' => for key in "qUj ?U".chars { app.press(:char(key)) }
      '-' => for _ in 0..=rng.below(3) {
        if line.now().is_running() {
          app.run()
          edit entry = line.entries[line.at]
          if app.game().haul.sledge != entry.haul.sledge { entry.cells += 1 }
          entry.haul = app.game().haul
        }
      }
      key => act(edit app, edit line, key, says_yes)
    }

    expect_warning_came_true(line.entries[line.at])
    for index, visit in app.visits { expect visit.game.haul == lines[index].now() }
  }

  outcomes
}

test "u and U move along each village's own line of hauls" (seed: u64) { _ = wander(seed) }

test "random play sees U put things back, warn of each kind of run and find nothing" {
  var seen = Set<Outcome>()
  for seed in 0..20 { seen.extend(wander(u64(seed))) }
  for outcome in Outcome.all { expect seen.has(outcome) }
}
