// A player at the keyboard, for the tests. A Session runs the view with no terminal.
import extra/term_ui as ui
import extra/tui { Frame }
import ./app { App }
import ./boat { Boat }
import ./samples { week_of }
import ./view

pub const up = "\x1b[A"
pub const down = "\x1b[B"
pub const right = "\x1b[C"
pub const left = "\x1b[D"

pub data Player { app: App, session: ui.Session }

pub fn Player.new(app: App) -> Player { Player { app, session: ui.Session.new((80, 24)) } }

pub fn playing(monday: [Boat]) -> Player { Player.new(App { seed: 1, game: week_of(monday) }) }

// Returns the screen after these keys are typed.
pub fn Player.look(edit self, keys: Str) -> Frame {
  @session.send_keys(keys)
  @session.render((edit provider) => with ui.View = edit provider { view.show(edit @app) })
}

// The same, as text without its styles.
pub fn Player.press(edit self, keys: Str) -> Text { @look(keys).text() }
