// A player at the keyboard, for the tests. A Session runs the view with no terminal.
import extra/term_ui as ui
import extra/tui { Frame }
import ./app { App }
import ./arrivals { Seed }
import ./boat { Boat, Night }
import ./samples { week_of }
import ./view

pub const up = "\x1b[A"
pub const down = "\x1b[B"
pub const right = "\x1b[C"
pub const left = "\x1b[D"

// Saturday brings the most boats. An x does nothing once night has fallen, so this many will clear
// any evening of a real week.
const most_arrivals = 13

// The keys that send all of an evening's boats away, skip the night and leave the morning.
pub const empty_day: Text = "x".repeat(most_arrivals) + " \r"

// Reads keys in the form that the tickets give them, where v is Down and _ is Space.
pub fn keys_in(evening: Str) -> Text {
  evening.replace(" ", "").replace("v", down).replace("_", " ")
}

pub data Player { app: App, session: ui.Session }

pub fn Player.new(app: App) -> Player { Player { app, session: ui.Session.new((80, 24)) } }

pub fn playing(monday: [Boat]) -> Player { Player.new(App { seed: 1, game: week_of(monday) }) }

pub fn four_boats() -> Player {
  playing(["A", "B", "C", "D"].map(name => samples.boat(name)))
}

// Every boat has been sent away until this evening.
pub fn on_evening(week: Seed, night: Night) -> Player {
  var player = Player.new(App.new(week))
  _ = player.press(empty_day.repeat(night))
  player
}

// It's Monday evening, and the Pierhead is selected.
pub fn at_the_pierhead(week: Seed) -> Player {
  var player = Player.new(App.new(week))
  _ = player.press("4")
  player
}

// Returns the screen after these keys are typed.
pub fn Player.look(edit self, keys: Str) -> Frame {
  @session.send_keys(keys)
  @session.render((edit provider) => with ui.View = edit provider { view.show(edit @app) })
}

// The same, as text without its styles.
pub fn Player.press(edit self, keys: Str) -> Text { @look(keys).text() }

// Lets the night run until the screen shows this text, and returns that screen.
pub fn Player.wait_for(edit self, text: Str) -> Text {
  for _ in 0..200 {
    screen = @press("")
    if screen.contains(text) { return screen }
    @session.advance(100ms)
  }

  panic("it never showed {text}")
}

// Sends the rest of the evening's boats away, and returns the morning's screen.
pub fn Player.sleep(edit self) -> Text { @press("x".repeat(@app.game.queue.size) + " ") }

// Plays these evenings, each written as `keys_in` reads it, and returns the screen that follows the
// last one's morning.
pub fn Player.play(edit self, evenings: [Str]) -> Text {
  for evening in evenings { _ = @press(keys_in(evening) + " \r") }
  @press("")
}

// Sends every other boat of the week away, and returns the final accounts.
pub fn Player.finish_week(edit self) -> Text {
  while @app.game.phase is not :over {
    _ = @sleep()
    _ = @press("\r")
  }

  @press("")
}
