// The question that q asks before it ends a week. main.tests has how the program then exits, and
// Ctrl-C.
import ./app { App }
import ./keyboard { Player, empty_day, four_boats }
import ./samples { names }

test "q asks first, once a week is under way" {
  var player = four_boats()
  expect player.press(" q").contains("Give up this week?")
  expect player.press("ny").contains("Waiting") and not player.session.has_quit()
  _ = player.press("qy")
  expect player.session.has_quit()
}

test "q asks on any night, and gives the week's number" {
  var player = Player.new(App.new(42))
  screen = player.press(empty_day.repeat(each(1..7)) + "q")
  expect screen.contains("week 42 always has") and not player.session.has_quit()
}

test "q asks first in a small terminal too, and the question outlasts it" {
  var player = Player.new(App.new(11))
  harbor = player.press("4 ")
  expect names(player.app.game.raft(:pierhead).boats) == "Dunlin"

  player.session.resize((40, 10))
  notice = player.press("")
  expect player.press("q").contains("Give up this week?") and not player.session.has_quit()
  expect player.press(each("n", "\x1b", "\r")) == notice

  _ = player.press("q")
  player.session.resize((80, 24))
  expect player.press("").contains("Give up this week? It isn't saved, but week 11")
  expect player.press("n") == harbor and not player.session.has_quit()
}

test "q asks, and y answers, even where no words fit" {
  var player = Player.new(App.new(11))
  _ = player.press("4 ")
  player.session.resize(each((1, 1), (0, 0)))
  _ = player.press("q")
  expect not player.session.has_quit()
  _ = player.press("ny")
  expect not player.session.has_quit()
  _ = player.press("qy")
  expect player.session.has_quit()
}

test "q quits at once at any size, if no boat has been dealt with" {
  var player = Player.new(App.new(11))
  player.session.resize(each((1, 1), (40, 10), (80, 24)))
  _ = player.press("q")
  expect player.session.has_quit()
}

table Window | size: (Int, Int) | is_small: Bool {
  usual      | (80, 24)         | false
  large      | (120, 40)        | false
  narrow     | (79, 24)         | true
  short      | (80, 23)         | true
  little     | (40, 10)         | true
  speck      | (1, 1)           | true
}

table Stroke | keys: Str {
  quit       | "q"
  yes        | "y"
  no         | "n"
  escape     | "\x1b"
  enter      | "\r"
  space      | " "
  send_away  | "x"
  logbook    | "l"
  help       | "?"
}

type Days = Int where 0 <= it <= 7

test "at any size, q asks before it ends a week that's under way" (
  days_played: Days,
  steps: List<(Window, Stroke)>,
) {
  var player = Player.new(App.new(11)), is_asking = false
  _ = player.press(empty_day.repeat(days_played))
  for (window, stroke) in steps.first_items(40) {
    before = copy player.app.game
    is_under_way = before.phase is not :over and (before.night > 0 or before.queue.size < 5)
    player.session.resize(window.size)
    screen = player.press(stroke.keys)

    should_quit = if is_asking { stroke is :yes } else { stroke is :quit and not is_under_way }
    expect player.session.has_quit() == should_quit
    if should_quit { return }

    // Nothing moves behind the question or the notice, however long they're up.
    player.session.advance(1s)
    _ = player.press("")
    is_asking = if is_asking { stroke is not :no | :escape | :enter } else { stroke is :quit }
    if is_asking or window.is_small { expect player.app.game == before }
    if window is not :speck { expect screen.contains("Give up this week?") == is_asking }
  }
}
