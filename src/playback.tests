// How an errand is shown once it has been worked out. What it does is in errand.tests.
import ./sitting {
  Sitting, foundry_green_route, screen_after, sit_down, sit_down_in, to_the_last_wedge,
}
import ./view { next_frame }

// Lets each timer fire when it's due, and returns the minutes on the screen at each step of a walk.
fn Sitting.follow_walk(edit self) -> List<Int> {
  var minutes = List<Int>(), waited = 0s
  while @app.playback is not none {
    minutes.push(@app.shown_haul().minutes)
    delay = @session.next_timeout() else panic("a walk has a timer")
    waited += delay
    _ = @wait(delay)
    expect waited < 3s
  }

  minutes
}

const longest_fetch: List<Text> = ["....@{".".repeat(147)}o", ".B.."]

// ---- The walk

test "an errand is shown a step at a time" {
  var sitting = sit_down()
  _ = sitting.press("Ef")
  by_hand = "hhh llj "
  for steps in 1..by_hand.size {
    expect sitting.wait(90ms).lines()[..21] == screen_after(by_hand[..steps]).lines()[..21]
  }

  expect sitting.wait(90ms) == screen_after(by_hand)
}

test "every step of the longest errand is shown within three seconds" {
  var sitting = sit_down_in(longest_fetch)
  _ = sitting.press("f")
  expect sitting.follow_walk() == List.filled_by(300, minute => minute)
}

test "a terminal that misses beats doesn't drag the walk out" {
  var sitting = sit_down_in(longest_fetch)
  expect sitting.press("f").contains(" 0 min") and sitting.wait(3s).contains("300 min")
}

test "a key finishes the walk at once, and then acts as usual" {
  (hasty, by_hand) = each(("fk", "hhh llj k"), ("fu", ""))
  var sitting = sit_down()
  expect sitting.press("E{hasty}") == screen_after(by_hand)
}

test "the bell comes home in the same time, however fast the errands are typed" {
  pause = each(0ms, 200ms, 3s)
  var sitting = sit_down()
  for key in "E{foundry_green_route}".chars {
    _ = sitting.press("{key}")
    _ = sitting.wait(pause)
  }

  expect sitting.screen().contains("Home in 137 minutes")
}

// ---- When its warning counts as seen

test "no key that's pressed before an errand's warning is drawn answers it" {
  var sitting = sit_down()
  _ = sitting.press("jjE{to_the_last_wedge}c")

  // After the longer pause the walk is over, but its last frame hasn't been drawn.
  sitting.session.advance(each(0ms, 100ms, 3s))
  warned = sitting.press(each("y", "yyy", "n", "q", "\x1b", "hy", "?yy"))
  expect warned.contains("64 min") and warned.contains("Let it go?")
  expect sitting.wait(next_frame) == warned and sitting.press("y").contains("It's running away!")
}

test "a warning isn't seen behind the help, or in a window that's too small" {
  var sitting = sit_down()
  _ = sitting.press("jjE{to_the_last_wedge}c")
  if each(true, false) { _ = sitting.press("?") } else { sitting.session.resize((79, 24)) }
  _ = sitting.wait_beats(9)
  sitting.session.resize((80, 24))
  expect sitting.press("yy").contains("Let it go?")
}
