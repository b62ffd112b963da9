// Presses keys at random in two villages, and compares undo and redo with a plain model. That keeps
// each village's hauls in one line, and has u and U move back and forth along it.
import random
import ./app { App }
import ./haul { Haul }
import ./village { Village }

const yards: List<Village> = [
  Village {
    name: "Hill",
    wedges: 1,
    ropes: 1,
    plan: ["T@oo.......", ".B>>>>>>>>.", "..E======.."],
  },
  Village { name: "Brink", wedges: 1, plan: ["@oo...S", ".B.>>.=", "......="] },
]

type Timeline { hauls: List<Haul>, at: Size = 0 }

fn Timeline.now(self) -> read Haul { @hauls[@at] }

// A sledge that's running is never gone back to, so a start over takes its place.
fn Timeline.add(edit self, haul: Haul) {
  if not @now().is_running() { @at += 1 }
  @hauls.truncate(@at)
  @hauls.push(haul)
}

type Outcome = put_back | warned | nothing_waiting

fn redo(edit app: App, edit line: Timeline, says_yes: Bool) -> Outcome {
  app.press(:char('U'))
  expect app.playback is none
  next = line.hauls.get(line.at + 1) else {
    expect app.refusal == :nothing_to_redo
    return :nothing_waiting
  }

  lets_go = next.is_running() or next.is_loose() and not line.now().is_loose()
  expect app.refusal is none and app.shows_warning() == lets_go
  if lets_go {
    app.press(:char(if says_yes { 'y' } else { 'n' }))
  }

  if says_yes or not lets_go { line.at += 1 }
  if lets_go { :warned } else { :put_back }
}

// Presses any other key, and answers its warning if it has one.
fn act(edit app: App, edit line: Timeline, key: Char, says_yes: Bool) {
  app.press(if key == 'E' { :enter } else { :char(key) })
  if key == 't' { app.press(:char('1')) }
  if key == 'R' or app.game().haul != line.now() { line.add(app.game().haul) }
  if app.game().warning is none { return }

  app.watch(0s)
  app.watch(3s)
  app.note_warning_seen()
  app.press(:char(if says_yes { 'y' } else { 'n' }))
  if says_yes { line.add(app.game().haul) }
}

// Returns what came of each U.
fn wander(seed: u64) -> List<Outcome> {
  keys = "uuuuuUUUUUUEEEEbfcthjkl w.Rq--".char_list()
  var rng = random.new(seed), app = App.of(yards), outcomes = List<Outcome>()
  var lines = yards.map(yard => Timeline { hauls: [Haul.new(yard)] })
  app.press(:enter)
  for _ in 0..200 {
    edit line = lines[app.selected]
    says_yes = rng.below(3) > 0
    match keys[rng.below(keys.size)] {
      'u' => {
        app.press(:char('u'))
        if line.at > 0 { line.at -= 1 }
      }
      'U' => outcomes.push(redo(edit app, edit line, says_yes))
      'q' => for key in "qUj ?U".chars { app.press(:char(key)) }
      '-' => for _ in 0..=rng.below(3) {
        if line.now().is_running() {
          app.run()
          line.hauls[line.at] = app.game().haul
        }
      }
      key => act(edit app, edit line, key, says_yes)
    }

    for index, visit in app.visits { expect visit.game.haul == lines[index].now() }
  }

  outcomes
}

test "u and U move along each village's own line of hauls" (seed: u64) { _ = wander(seed) }

test "random play sees U put things back, warn and find nothing" {
  var seen = Set<Outcome>()
  for seed in 0..20 { seen.extend(wander(u64(seed))) }
  for outcome in Outcome.all { expect seen.has(outcome) }
}
