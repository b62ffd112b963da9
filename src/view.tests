// A Session runs the view with no terminal.
import ./villages

fn screen_after(keys: Str) -> Text {
  var app = App { game: Game.new(villages.all[0]) }, session = ui.Session.new((80, 24))
  session.send_keys(keys)
  session.render((edit provider) => with ui.View = edit provider { show(edit app) }).text()
}

test "the arrows and hjkl both walk" {
  expect screen_after("\x1b[C\x1b[B\x1b[D\x1b[A\x1b[A") == screen_after("ljhkk")
  expect screen_after("ll").contains("2 min, par 150")
}

test "Enter heaves, and a roller drops out behind" {
  expect screen_after("").contains("▪▪▟▙→")
  expect screen_after("\r\r").contains("┃ ▪▪▟▙→")
}

test "the status counts the rollers, and says when a log is needed" {
  expect screen_after("").contains("3 under it, 2 needed") and screen_after("").contains("ready")
  expect screen_after("\r\r\r").contains("needs a log in front")
  expect screen_after("\r\r\r\r").contains("It would run short of rollers.")
}
