// What the screen shows, and what each key does.
import extra/term_ui as ui
import extra/tui { Key, Style }
import ./game { Game, forecast }
import ./haul { Action, Haul, Refusal }
import ./map_view
import ./side_view
import ./village
import ./words

// How long a runaway sledge takes to go one cell.
const run_beat = 250ms

table action_for(key: Key) -> Action? {
  :up or :char('k')    => :walk(:north)
  :down or :char('j')  => :walk(:south)
  :left or :char('h')  => :walk(:west)
  :right or :char('l') => :walk(:east)
  :char(' ')           => :lift_or_lay
  :char('z')           => :turn_log(:left)
  :char('x')           => :turn_log(:right)
  :char('w')           => :wedge
  :char('r')           => :rope
  :char('.')           => :wait
  :enter               => :heave(:forward)
  :char('b')           => :heave(:back)
  else                 => none
}

// `refusal` is why the last key did nothing.
pub data App { game: Game, refusal: Refusal? = none }

const muted = Style { color: :numbered(246) }
const strong = Style { bold: true }
const alarm = Style { color: :numbered(231), background: :numbered(124), bold: true }
const caution = Style { color: :yellow, bold: true }

pub fn show(edit app: App) {
  haul_screen(app)
  if app.game.haul.is_running() and ui.every("run", run_beat) { app.game.run() }
  if ui.is_pressed(:char('q')) { ui.quit() }
  ui.on_event(event => {
    :key(key, :plain) = event else return false
    app.press(key)
    true
  })
}

fn App.press(edit self, key: Key) {
  @refusal = none

  // A warning takes only its own keys, so that a key that's held down can't answer it.
  if @game.warning is not none {
    if key is :char('y') { @game.confirm() }
    if key is :char('n') | :escape { @game.decline() }
  } else if key is :char('u') {
    @game.undo()
  } else if action_for(key) is some(action) {
    @game.request(action) catch reason { @refusal = reason }
  }
}

fn haul_screen(app: App) {
  haul = app.game.haul
  ui.row(() => {
    ui.label(haul.village.name, style: strong)
    ui.spacer()
    ui.label("{haul.minutes} min, par {haul.village.par}")
  })

  ui.canvas(height: :fixed(village.height), (edit frame) => map_view.draw(edit frame, haul))
  ui.row(height: :fixed(side_view.rows), gap: 2, () => {
    ui.canvas(width: :fixed(side_view.columns), (edit frame) => side_view.draw(edit frame, haul))
    ui.column(width: :fill, () => status(haul))
  })

  ui.column(height: :fixed(2), () => message(app))
  ui.label("Enter heave  Space lift/lay  z x angle  w wedge  r rope  u undo  q quit", style: muted)
}

fn status(haul: Haul) {
  ui.spacer()
  fact(
    "Rollers",
    "{haul.sledge.roller_count()} under it, {haul.rollers_needed()} needed",
    not haul.has_enough_rollers(),
  )
  fact("Slope", words.hold(haul), haul.is_loose())
  next_heave = words.next_heave(haul)
  fact("Heave", next_heave, next_heave != "ready")
  fact("Hands", if haul.is_carrying { "carrying a log" } else { "empty" }, false)
  fact(
    "Spare",
    "{haul.spare_wedges().with_noun("wedge", "wedges")}, {haul.spare_ropes().with_noun("rope", "ropes")}",
    false,
  )
}

fn fact(name: Str, value: Str, needs_care: Bool) {
  ui.row(() => {
    ui.label(name, style: muted, width: :fixed(8))
    ui.label(value, style: if needs_care { caution } else { Style {} })
  })
}

fn message(app: App) {
  if app.game.warning is some(after) {
    ui.label(words.warning(forecast(after)), style: alarm)
    ui.label("Let it go?  y yes  n no", style: alarm)
  } else if app.game.haul.is_running() {
    ui.label(words.refusal(:running), style: alarm)
  } else if app.refusal is some(reason) {
    ui.label(words.refusal(reason), style: caution)
  } else {
    ui.text(app.game.haul.village.advice)
  }
}
