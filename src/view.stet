// What the screen shows, and what each key does.
import extra/term_ui as ui
import extra/tui { Key }
import ./game { Game, forecast }
import ./haul { Action, Refusal }
import ./map_view
import ./village
import ./words

// How long a runaway sledge takes to go one cell.
const run_beat = 250ms

table action_for(key: Key) -> Action? {
  :up or :char('k')    => :walk(:north)
  :down or :char('j')  => :walk(:south)
  :left or :char('h')  => :walk(:west)
  :right or :char('l') => :walk(:east)
  :char(' ')           => :lift_or_lay
  :char('z')           => :turn_log(:left)
  :char('x')           => :turn_log(:right)
  :char('w')           => :wedge
  :char('r')           => :rope
  :char('.')           => :wait
  :enter               => :heave(:forward)
  :char('b')           => :heave(:back)
  else                 => none
}

// `refusal` is why the last key did nothing.
pub data App { game: Game, refusal: Refusal? = none }

pub fn show(edit app: App) {
  ui.label("{app.game.haul.village.name}, {app.game.haul.minutes} min")
  ui.canvas(
    height: :fixed(village.height),
    (edit frame) => map_view.draw(edit frame, app.game.haul),
  )
  if app.game.warning is some(after) { ui.label(words.warning(forecast(after))) }
  if app.refusal is some(reason) { ui.label(words.refusal(reason)) }
  if app.game.haul.is_running() and ui.every("run", run_beat) { app.game.run() }
  if ui.is_pressed(:char('q')) { ui.quit() }
  ui.on_event(event => {
    :key(key, :plain) = event else return false
    app.press(key)
    true
  })
}

fn App.press(edit self, key: Key) {
  @refusal = none

  // A warning takes only its own keys, so that a key that's held down can't answer it.
  if @game.warning is not none {
    if key is :char('y') { @game.confirm() }
    if key is :char('n') | :escape { @game.decline() }
  } else if key is :char('u') {
    @game.undo()
  } else if action_for(key) is some(action) {
    @game.request(action) catch reason { @refusal = reason }
  }
}
