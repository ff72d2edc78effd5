// Rafted for the Night, a harbor game.
import cli
import io
import screen_io { ScreenIo }
import terminal
import extra/term_ui as ui
import ./app { App, random_seed }
import ./arrivals { Seed }
import ./view

// Ties visiting boats side by side through a holiday week.
data Options {
  week: Seed?,  // the number of the week to play, in place of a random one
}

Options is cli.Cli { week as "WEEK" }

// How long the program has to finish after a signal such as SIGTERM.
const time_to_stop = 5s

// Takes over the terminal, runs the view until it ends, and then puts the terminal back.
fn run_on_screen(edit app: App) -> ui.Ending {
  (ending, received) = terminal.full_screen(time_to_stop, screen => with ScreenIo = screen.io() {
    ui.run(
      edit app,
      ui.Options { uses_mouse: false },
      (edit draft, edit provider) => with ui.View = edit provider { view.show(edit draft) },
    )
  })

  // If a signal stopped the program, it exits by that signal once main has returned.
  if received is some(signal) { Signals.exit_with_signal(signal) }
  ending
}

fn main() -> u8 {
  options = cli.read<Options>("rafted") catch e { return cli.report(e) }
  var app = App.new(options.week else random_seed())
  app.page = :help
  ending = run_on_screen(edit app) catch e {
    return io.report(1, "rafted: can't use the terminal: {e}")
  }

  match ending {
    :quit => 0
    :interrupted => 130  // as a shell reports Ctrl-C
  }
}
