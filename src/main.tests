// These tests run the real main on a fake terminal. Time is simulated, so waiting takes no time.
import sockets { FakeSignals }
import system { FakeEnv, FakeLog, FakeStdin, FakeStdout }
import unix { FakeTerminal }
import extra/tui
import ./keyboard { Player }

with Env = FakeEnv.new(),
  Log = FakeLog.new(),
  Signals = FakeSignals.new(),
  Stdin = FakeStdin { input: [], stays_open: true },
  Stdout, Console = FakeStdout.new(),
  Terminal = FakeTerminal.new()

test "q quits, and the terminal is put back" {
  // If the q were lost, the program would rightly keep running.
  run_as_written()
  Stdin.after(1s, "\r")
  Stdin.after(2s, "q")
  expect main() == 0 and Terminal.mode is :normal
  expect Stdout.out.contains("Monday evening")
}

test "Ctrl-C isn't a success" {
  run_as_written()
  Stdin.after(1s, "\x03")
  expect main() == 130
}

test "Ctrl-C ends a week that's under way at once, without asking" {
  run_as_written()
  Stdin.after(1s, "\r")
  Stdin.after(2s, "x")
  Stdin.after(3s, "\x03")
  expect main() == 130 and Terminal.mode is :normal
  expect Stdout.out.contains("Waiting") and not Stdout.out.contains("Give up")
}

test "the terminal is put back after SIGTERM" {
  run_as_written()  // If the signal were lost, the program would rightly keep running.
  Signals.after(1s, :term)
  _ = main()
  expect Terminal.mode is :normal and Signals.exit_signal == :term
}

test "it says so if there's no terminal" {
  Terminal.attached = false
  expect main() == 1 and Log.lines.any(line => line.contains("can't use the terminal"))
}

test "a week's number can't be negative, or a word" {
  Env.arguments = [each("-1", "soon")]
  expect main() == 2
}

// Runs main, closes the help and quits. Returns what was on the terminal just before it ended.
fn first_evening() -> Text {
  run_as_written()
  Stdin.after(1s, "\r")
  Stdin.after(2s, "q")
  expect main() == 0

  (drawn, _) = Stdout.out.cut_bytes("\x1b[?1049l")
  var pane = tui.Pane.new(80, 24, 0)
  _ = pane.push(drawn)
  pane.frame(0).text()
}

test "the week that's played is the one that was asked for" {
  week = each(0, 7, 11, 12, 99_999, 100_000, Int.max_value())
  Env.arguments = ["{week}"]
  expect first_evening() == Player.new(App.new(week)).press("")
}

test "with no number, the week is drawn at random" {
  week = each(3, 54_321)
  Random.below.answer_next(week)
  expect first_evening() == Player.new(App.new(week)).press("")
}
