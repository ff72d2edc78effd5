// Plays a whole week in the built program, PROGRAM, on a terminal of its own.
import exec
import net
import settings
import tasks
import extra/tui

// Saturday brings the most boats, and an x does nothing once night has fallen.
const most_arrivals = 13

// Plays the program's output on `screen`, which is a terminal emulator, until that shows `text`.
fn wait_for(terminal: net.Conn, edit screen: tui.Pane, text: Str) {
  while not screen.frame(0).text().contains(text) {
    output = tasks.limit_waits(10s, () => terminal.next()) catch _ { none }
    _ = screen.push(output else panic("it didn't show {text}, but {screen.frame(0).text()}"))
  }
}

fn main() {
  program = settings.program("PROGRAM") else panic("PROGRAM isn't set")
  options = exec.Start {
    input: :terminal,
    output: :terminal,
    rows: 24,
    columns: 80,
    input_permit: exec.any_input(),
  }

  :started(child) = exec.start("{program} 11", options) else panic("it didn't start")
  terminal = Exec.stream(child, :input) else panic("it has no terminal")
  var screen = tui.Pane.new(80, 24, 0)
  wait_for(terminal, edit screen, "Rafted for the Night")
  terminal.add("\r".bytes)
  for day in ["Monday", "Tuesday", "Wednesday", "Thursday", "Friday", "Saturday", "Sunday"] {
    wait_for(terminal, edit screen, "{day} evening")

    // Offer a boat to each raft and send the rest away. Monday night is left to play by itself.
    terminal.add("1 2 3 4 {"x".repeat(most_arrivals)}".bytes)
    if day != "Monday" { terminal.add(" ".bytes) }
    wait_for(terminal, edit screen, "Enter carry on")
    terminal.add("\r".bytes)
  }

  wait_for(terminal, edit screen, "The committee names you")
  wait_for(terminal, edit screen, "Week 11")
  terminal.add("q".bytes)

  // Read to the end, since it can't end while the terminal's buffer is full.
  while tasks.limit_waits(10s, () => terminal.next()) is not none {}
  if not exec.wait_for_end(child) is :exited(0) { panic("it didn't end cleanly") }
}
