// What the screen shows, and what each key does.
import extra/term_ui as ui
import extra/tui { Key }
import ./haul { Action, Haul }
import ./map_view
import ./village

// How long a runaway sledge takes to go one cell.
const run_beat = 250ms

table action_for(key: Key) -> Action? {
  :up or :char('k')    => :walk(:north)
  :down or :char('j')  => :walk(:south)
  :left or :char('h')  => :walk(:west)
  :right or :char('l') => :walk(:east)
  :char(' ')           => :lift_or_lay
  :char('z')           => :turn_log(:left)
  :char('x')           => :turn_log(:right)
  :char('w')           => :wedge
  :char('r')           => :rope
  :enter               => :heave(:forward)
  :char('b')           => :heave(:back)
  else                 => none
}

pub fn show(edit haul: Haul) {
  ui.label("{haul.village.name}, {haul.minutes} min")
  ui.canvas(height: :fixed(village.height), (edit frame) => map_view.draw(edit frame, haul))
  if haul.is_running() and ui.every("run", run_beat) { haul.run() }
  if ui.is_pressed(:char('q')) { ui.quit() }
  ui.on_event(event => {
    :key(key, :plain) = event else return false
    action = action_for(key) else return false
    haul.act(action) catch _ {}
    true
  })
}
