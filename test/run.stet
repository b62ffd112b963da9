// Plays one village by hand and another by errands, through the built program, PROGRAM, on a
// terminal of its own.
import exec
import net
import settings
import tasks
import extra/tui

// Plays the program's output on `screen`, which is a terminal emulator, until that shows `text`.
fn wait_for(terminal: net.Conn, edit screen: tui.Pane, text: Str) {
  while not screen.frame(0).text().contains(text) {
    output = tasks.limit_waits(10s, () => terminal.next()) catch _ { none }
    _ = screen.push(output else panic("it didn't show {text}, but {screen.frame(0).text()}"))
  }
}

fn main() {
  program = settings.program("PROGRAM") else panic("PROGRAM isn't set")
  options = exec.Start {
    input: :terminal,
    output: :terminal,
    rows: 24,
    columns: 80,
    input_permit: exec.any_input(),
  }

  :started(child) = exec.start(program, options) else panic("it didn't start")
  terminal = Exec.stream(child, :input) else panic("it has no terminal")
  var screen = tui.Pane.new(80, 24, 0)
  wait_for(terminal, edit screen, "Foundry Green")

  // Heave until the founder wants a log.
  terminal.add("\r\r\r\r".bytes)
  wait_for(terminal, edit screen, "6 min, par 150")
  wait_for(terminal, edit screen, "needs a log in front")

  // Carry logs round to the front, turn twice, and bring the bell in.
  terminal.add("hhh lllllj \r\rhhhj lkllllj \r\r\r\rhhhj lllkllllj z".bytes)
  terminal.add(
    "\r\rhhhj lkllkll \r\rhhhjjj lllllkkkk x\r\r\r\rhjj lllllk \r\rhhhj lkllllj \r\r".bytes
  )
  wait_for(terminal, edit screen, "Home in 137 minutes")

  // Undo more than there is, and put it all back.
  terminal.add("u".repeat(150).bytes)
  wait_for(terminal, edit screen, " 0 min, par 150")
  terminal.add("U".repeat(150).bytes)
  wait_for(terminal, edit screen, "There's nothing to redo.")
  wait_for(terminal, edit screen, "Home in 137 minutes")

  // On Church Hill, no y that's typed along with an errand answers its warning.
  terminal.add("qjj\r\r\r\rt2f\r\rf\r\r\r\rct1cyyy".bytes)
  wait_for(terminal, edit screen, "run 5 cells and come to rest")

  // Say no, watch a walk to its end, and type the rest all at once.
  terminal.add("nut2".bytes)
  wait_for(terminal, edit screen, "held by rope & wedge")
  terminal.add("cf\r\rf\r\r\r\rct3t2cf\r\rf\r\r\r\rf\r\rf\r".bytes)
  wait_for(terminal, edit screen, "Home in 215 minutes")
  terminal.add("qq".bytes)

  // Read to the end, since it can't end while the terminal's buffer is full.
  while tasks.limit_waits(10s, () => terminal.next()) is not none {}
  if not exec.wait_for_end(child) is :exited(0) { panic("it didn't end cleanly") }
}
