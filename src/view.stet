// What the screen shows.
import extra/term_ui as ui
import extra/tui { Style }
import ./app { App, Visit }
import ./haul { Haul }
import ./map_view
import ./palette { Shade }
import ./side_view
import ./village
import ./words

const columns = 80
const rows = 24

// How long a runaway sledge takes to go one cell, and the hung bell to swing.
pub const run_beat = 250ms
const swing_beat = 600ms

// This timer can't fire until the frame that set it has been drawn. One of zero would fire between
// keys that arrive together, and a longer one could lose a prompt answer.
pub const next_frame = 1us

const muted = Style { color: Shade.ash.color() }
const strong = Style { bold: true }
const alarm = Style { color: Shade.white.color(), background: Shade.crimson.color(), bold: true }
const caution = Style { color: :yellow, bold: true }
const festive = Style { color: Shade.bronze.color(), bold: true }

const title_picture = """
                ▄██▄
               ▐████▌
              ▄██████▄
          ▀▀▀▀▀▀▀▀▀▀▀▀▀▀▀▀▀▘
    (o)     (o)   (o)   (o)     (o)
  """

const swings: [[Str; 4]; 2] = [
  ["═════════╦═════════", "      ▄██▛         ", "  ▄▄████▛    DING! ", "  ▀▀███▛           "],
  ["═════════╦═════════", "         ▜██▄      ", " DONG!    ▜████▄▄  ", "           ▜███▀▀  "],
]

pub fn show(edit app: App) {
  ui.with_size((room_across, room_down) => {
    // The game stands still while it doesn't fit, since a warning could be out of sight.
    if room_across < columns or room_down < rows {
      ui.text(words.too_small(columns, rows))
      if ui.is_pressed(:char('q')) { ui.quit() }
      return
    }

    padding = (Size((room_across - columns) / 2), Size((room_down - rows) / 2))
    ui.column(height: :fill, padding: padding, () => page(app))
    keep_time(edit app)
    ui.on_event(event => {
      :key(key, :plain) = event else return false
      app.press(key)
      app.watch(ui.elapsed())  // A walk is timed from the key that began it.
      if app.has_quit { ui.quit() }
      true
    })
  })
}

fn keep_time(edit app: App) {
  if app.game().haul.is_running() and ui.every("run", run_beat) { app.run() }
  if app.playback?.beat() is some(beat) and ui.every("walk", beat) { app.watch(ui.elapsed()) }
  if app.is_warning_unseen and app.shows_warning() and ui.after("warning", next_frame) {
    app.note_warning_seen()
  }
}

fn page(app: App) {
  if app.shows_help { return help_screen() }
  match app.page {
    :menu => menu_screen(app)
    :haul => haul_screen(app)
  }
}

fn menu_screen(app: App) {
  ui.column(height: :fill, gap: 1, padding: (2, 1), () => {
    ui.label("B R I N G I N G   H O M E   T H E   B E L L", style: strong, align: :center)
    ui.row(() => {
      ui.spacer()
      ui.text(title_picture, style: festive, width: :fixed(37))
      ui.spacer()
    })

    ui.text(words.story, align: :center)
    ui.column(() => {
      for index, visit in app.visits { menu_row(visit, index == app.selected) }
    })

    ui.spacer()
    ui.label(words.menu_keys, style: muted, align: :center)
  })
}

fn menu_row(visit: Visit, is_selected: Bool) {
  haul = visit.game.haul
  ui.row(style: Style { reverse: is_selected }, () => {
    ui.label(" {haul.village.name}", style: strong, width: :fixed(16))
    ui.label(haul.village.summary, width: :fill)
    ui.label(
      if visit.best is some(minutes) {
        "{minutes} min {words.peals(minutes, haul.village.par)} "
      } else if haul.minutes > 0 {
        "under way "
      } else {
        ""
      }
    )
  })
}

fn help_screen() {
  ui.text(words.help)
  ui.spacer()
  ui.label(words.help_keys, style: muted)
}

fn ringing(haul: Haul) {
  _ = ui.every("swing", swing_beat)
  ui.overlay(:below, () => ui.panel("{haul.village.name} has its bell", padding: (3, 1), () => {
    for line in swings[ui.elapsed().ms() / swing_beat.ms() % 2] {
      ui.label(line, style: festive, align: :center)
    }

    ui.label("")
    ui.label(words.time_taken(haul))
    ui.label(words.peals(haul.minutes, haul.village.par), style: festive, align: :center)
  }))
}

fn haul_screen(app: App) {
  haul = app.shown_haul()
  ui.row(() => {
    ui.label(haul.village.name, style: strong, width: :fixed(16))
    ui.label(words.game_keys, style: muted)

    // The panel hangs from that label, so that it only covers the map.
    if haul.is_home() { ringing(haul) }
    ui.spacer()
    ui.label("{haul.minutes} min, par {haul.village.par}")
  })

  ui.canvas(height: :fixed(village.height), (edit frame) => {
    map_view.draw(edit frame, haul)
    map_view.draw_numbers(edit frame, app.trees)
  })

  ui.row(height: :fixed(side_view.rows), gap: 2, () => {
    ui.canvas(width: :fixed(side_view.columns), (edit frame) => side_view.draw(edit frame, haul))
    ui.column(width: :fill, () => {
      status(haul)
      fact("Errands", words.errand_keys, false)
    })
  })

  ui.column(height: :fixed(2), () => message(app))
  ui.label(words.action_keys, style: muted)
}

fn status(haul: Haul) {
  fact(
    "Rollers",
    "{haul.sledge.roller_count()} under it, {haul.rollers_needed()} needed",
    not haul.has_enough_rollers(),
  )
  fact("Slope", words.hold(haul), haul.is_loose())
  next_heave = words.next_heave(haul)
  fact("Heave", next_heave.text, next_heave is not :ready)
  fact("Hands", hands(haul), false)
  fact(
    "Spare",
    "{haul.spare_wedges().with_noun("wedge", "wedges")}, {haul.spare_ropes().with_noun("rope", "ropes")}",
    false,
  )
}

// On the map a carried log hides what's underfoot, so that's shown here.
fn hands(haul: Haul) -> Text {
  if not haul.is_carrying { return "empty" }
  shape = map_view.underfoot(haul) else return "carrying a log"
  "carrying a log, with {shape} underfoot"
}

fn fact(name: Str, value: Str, needs_care: Bool) {
  ui.row(() => {
    ui.label(name, style: muted, width: :fixed(8))
    ui.label(value, style: if needs_care { caution } else { Style {} })
  })
}

fn message(app: App) {
  haul = app.game().haul
  if app.playback is not none {
    ui.label(words.walking, style: muted)
  } else if app.game().warning is some(warning) {
    ui.label(words.warning(warning.forecast), style: alarm)
    ui.label(words.warning_keys, style: alarm)
  } else if app.refusal is some(refused) and words.refusal(refused) is some(reason) {
    ui.label(reason, style: caution)
  } else if haul.is_running() {
    ui.label(words.running, style: alarm)
    ui.label(words.advice(haul))
  } else if haul.is_cracked {
    ui.label(words.cracked, style: alarm)
    ui.label(words.cracked_keys, style: alarm)
  } else if haul.is_home() {
    ui.label(words.home, style: strong)
  } else if not app.trees.is_empty() {
    ui.label(words.which_tree, style: strong)
  } else {
    ui.text(words.advice(haul))
  }
}
