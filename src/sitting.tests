// Plays the whole game, keys and screen, with no terminal. E stands for Enter. There are three ways
// to move a sitting on, and each returns the text on the screen afterward:
// - `press` sends keys all at once, and no time passes.
// - `wait` lets time pass, and draws one frame at the end of it.
// - `play` presses one key at a time, and lets each walk and run end before the next.
import extra/term_ui as ui
import extra/tui { Frame, Style }
import ./app { App }
import ./game { Game }
import ./grid { Cell }
import ./haul { Haul }
import ./scenes { village_named }
import ./view
import ./village { Village }
import ./villages

// Brings the bell home in Foundry Green, in 137 minutes.
pub const foundry_green_route = "EEEfEEfEEEEfzEEfEEfxEEEEfEEfEE"

// Climbs Church Hill until only the wedge holds the sledge.
pub const to_the_last_wedge = "EEEt2fEEfEEEEct1"

pub data Sitting { app: App, session: ui.Session }

// Starts the program afresh, at its menu.
pub fn sit_down(size: (Int, Int) = (80, 24)) -> Sitting {
  var sitting = Sitting { app: App.new(), session: ui.Session.new(size) }
  _ = sitting.frame()
  sitting
}

// Starts with this village open, and no other on the menu.
pub fn sit_down_at(village: Village) -> Sitting {
  var sitting = Sitting { ..sit_down(), app: App.of([village]) }
  _ = sitting.press("E")
  sitting
}

pub fn sit_down_in(plan: List<Text>) -> Sitting {
  sit_down_at(Village { name: "Test", wedges: 1, ropes: 1, plan })
}

// Starts afresh, opens one of the game's villages from the menu, and plays these keys there.
pub fn sitting_after(name: Str, keys: Str) -> Sitting {
  row = villages.all.find(village_named(name)) else panic("it's on the menu")
  var sitting = sit_down()
  _ = sitting.play("{"j".repeat(row)}E{keys}")
  sitting
}

// The screen once these keys have been played in Foundry Green.
pub fn screen_after(keys: Str) -> Text {
  var sitting = sitting_after("Foundry Green", keys)
  sitting.screen()
}

pub fn Sitting.frame(edit self) -> Frame {
  @session.render((edit provider) => with ui.View = edit provider { view.show(edit @app) })
}

pub fn Sitting.screen(edit self) -> Text { @frame().text() }

// The style of the first text like this on the screen.
pub fn Sitting.style_of(edit self, text: Str) -> Style? {
  @frame().runs().flat_map(row => row).first_where(run => run.text.contains(text))?.style
}

pub fn Sitting.press(edit self, keys: Str) -> Text {
  @session.send_keys(keys.replace("E", "\r"), uses_alt: false)
  @screen()
}

pub fn Sitting.wait(edit self, time: Duration) -> Text {
  @session.advance(time)
  @screen()
}

// A single `wait` lets each timer fire only once, so this draws a frame at every beat of a run.
pub fn Sitting.wait_beats(edit self, beats: Int) -> Text {
  for _ in 0..beats { _ = @wait(view.run_beat) }
  @screen()
}

pub fn Sitting.play(edit self, keys: Str) -> Text {
  for key in keys.chars {
    _ = @press("{key}")
    _ = @wait_until_still()
  }

  @screen()
}

// Waits for a walk to end and its warning to be seen, or for the sledge to stop.
pub fn Sitting.wait_until_still(edit self) -> Text {
  if @app.playback is not none { _ = @wait(3s) }
  if @app.is_warning_unseen { _ = @wait(view.next_frame) }
  while @haul().is_running() { _ = @wait(view.run_beat) }
  @screen()
}

pub fn Sitting.game(self) -> read Game { @app.game() }
pub fn Sitting.haul(self) -> read Haul { @app.game().haul }

pub fn Sitting.time_and_place(self) -> (Int, Cell) { (@haul().minutes, @haul().player) }
pub fn Sitting.time_and_bell(self) -> (Int, Cell) { (@haul().minutes, @haul().sledge.bell().cell) }

pub fn Sitting.has_log(self, x: Int, y: Int) -> Bool { @haul().log_at(Cell { x, y }) is not none }
