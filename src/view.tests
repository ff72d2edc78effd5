// What every screen has: the line of keys, and what happens at any size of terminal.
import ./keyboard { Player, four_boats, playing }
import ./reading { keys_on }
import ./samples { boat }

test "the evening's line of keys has them all" {
  expect keys_on(four_boats().press(""))
    == " ↑↓ boat  ←→ raft  i in  o out  Space tie up  x send away  l log  ? help  q quit"
}

test "a larger terminal has the same screen in its middle" {
  var player = four_boats()
  usual = player.press(" ").lines().map(line => "{line}")
  player.session.resize((100, 30))
  expect player.press("").lines()[3..27].map(line => "{line.trim_prefix(" ".repeat(10))}") == usual
}

test "a terminal that's too small says so, and takes no moves" {
  var player = four_boats()
  player.session.resize(each((79, 24), (80, 23)))
  expect player.press(" ").contains("80 by 24") and player.app.game.queue.size == 4
}

test "a terminal that's too small pauses the night, even while q asks" {
  var player = playing([boat("Wren")])
  _ = player.press(" ")
  player.session.resize((79, 24))
  _ = player.press(each("", "q"))
  for _ in 0..50 {
    _ = player.press("")
    player.session.advance(100ms)
  }

  expect player.app.game.phase is :night and player.app.game.log.is_empty()
  _ = player.press("qy")
  expect player.session.has_quit()
}

test "no keys break the game, on a screen of any size" (
  seed: u8,
  choices: List<u8>,
  size: (u8, u8),
) {
  var player = Player.new(App.new(seed))
  _ = player.press("")
  for choice in choices.first_items(100) {
    events = player.session.active_events()
    player.session.send_event(events[choice % events.size])
    player.session.advance(100ms)
    expect player.press("").contains("Goodwill")
  }

  player.session.resize((Int(size.0), Int(size.1)))
  _ = player.press("")
}
