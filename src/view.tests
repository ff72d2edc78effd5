import ./keyboard { Player, down, four_boats, left, playing, right, up }
import ./reading { caption_row_on, caption_runs_on, keys_on, squeezed }
import ./samples { boat, names }

test "a waiting boat's size, draft, bedtime, hours and fee are shown" {
  var player = playing([boat("Petrel", :ketch, 18, :old_salts, last_night: 1, earliest: 5)])
  expect player.press("")
    .contains("► Petrel       12t ketch       1.8m   old salts  10pm     Wed 5-7am    $40 ×2")
}

test "the arrows and digits choose a boat and a raft, and wrap around" {
  var player = four_boats()
  _ = player.press("{up}{left} {down}{right}{right} 2 ")
  expect names(player.app.game.raft(:pierhead).boats) == "C"
  expect names(player.app.game.raft(:chandlery).boats) == "B A"
}

test "Space ties the boat up, as the line of keys says, and Enter does nothing" {
  var player = Player.new(App.new(53))
  screen = player.press("")
  expect keys_on(screen).contains("Space tie up") and not screen.contains("Enter")
  expect player.press("\r") == screen and player.app == App.new(53)

  _ = player.press(" ")
  expect names(player.app.game.raft(:slipway).boats) == "Yonder"
}

test "x sends the selected boat away" {
  var player = four_boats()
  _ = player.press("{down}x")
  expect names(player.app.game.queue) == "A C D"
}

test "the selection goes back to the first boat, so it's never past the last" {
  var player = playing(["A", "B", "C"].map(name => boat(name)))
  expect player.press("{up}{each("x", " ")}").contains("► A")
}

test "the evening's line of keys has them all" {
  expect keys_on(four_boats().press(""))
    == " ↑↓ boat  ←→ raft  i in  o out  Space tie up  x send away  l log  ? help  q quit"
}

test "a berth's cost is explained" {
  var player = playing([boat("Wren", earliest: 5), boat("Caper", crew: :band)])
  screen = player.press(" ")
  expect screen.contains("▲ costs 6-8 ▲") and screen.contains("Thanks at stake: Wren, Caper.")
  expect screen.contains("Caper's crew crosses at 12am and wakes Wren (costs 3).")
  expect screen.contains("Wren leaves Tue 5-7am and wakes Caper (costs 1-3).")
}

test "a berth that might cost goodwill isn't called quiet" {
  var player = playing([boat("Wren", earliest: 7), boat("Caper")])
  screen = player.press(" ")
  expect screen.contains("▲ costs 0-2 ▲")
  expect screen.contains("Wren leaves Tue 7-9am and may wake Caper (costs 0-1).")
}

test "a boat that adds no trouble doesn't make a noisy raft sound peaceful" {
  var player = playing([boat("Wren"), boat("Bedlam", crew: :revelers), boat("Eider")])
  advice = player.press("  ")
  expect advice.contains("Eider wouldn't wake anyone who's here now, or be woken by them.")
  expect player.press("  ").contains("Wren: \"Bedlam crossed our deck at 1am")
  expect advice.contains("▲ all quiet ▲") and not advice.contains("Nobody would lose any sleep")
}

test "each raft has its own verdict, whichever is selected" {
  var player = playing([
    boat("Eider", :dayboat, crew: :band),
    boat("Wren"),
    boat("Mabel", crew: :revelers),
    boat("Caper", draft: 15, crew: :students),
  ])

  expect caption_row_on(player.press("2 3 4 1"))
    == "  ▲ too shallow ▲       costs 2, $10          costs 3            all quiet"
  expect caption_row_on(player.press("3"))
    == "    too shallow         costs 2, $10        ▲ costs 3 ▲          all quiet"
}

test "a verdict is green if it's quiet, yellow if it may cost and red if it's refused" {
  var player = playing([boat("Wren", earliest: 7), boat("Caper", draft: 15)])
  verdicts = caption_runs_on(player.look("2 1")).filter(run => not run.text.is_blank())
  expect verdicts.map(run => "{run.style.color}: {squeezed(run.text)}")
    == ["red: ▲ too shallow ▲", "yellow: costs 0-2", "green: all quiet all quiet"]
}

test "a boat that no raft can take is offered the way out" {
  var player = playing(["A", "B", "C", "D", "E", "F"].map(name => boat(name, draft: 30)))
  screen = player.press("4     ")
  expect screen.contains("More than 5 boats in a raft would block the fairway.")
  expect screen.contains("No raft can take F tonight. Press x to send the boat on.")
}

test "a larger terminal has the same screen in its middle" {
  var player = four_boats()
  usual = player.press(" ").lines().map(line => "{line}")
  player.session.resize((100, 30))
  expect player.press("").lines()[3..27].map(line => "{line.trim_prefix(" ".repeat(10))}") == usual
}

test "a terminal that's too small says so, and takes no moves" {
  var player = four_boats()
  player.session.resize(each((79, 24), (80, 23)))
  expect player.press(" ").contains("80 by 24") and player.app.game.queue.size == 4
}

test "a terminal that's too small pauses the night, even while q asks" {
  var player = playing([boat("Wren")])
  _ = player.press(" ")
  player.session.resize((79, 24))
  _ = player.press(each("", "q"))
  for _ in 0..50 {
    _ = player.press("")
    player.session.advance(100ms)
  }

  expect player.app.game.phase is :night and player.app.game.log.is_empty()
  _ = player.press("qy")
  expect player.session.has_quit()
}

test "no keys break the game, on a screen of any size" (
  seed: u8,
  choices: List<u8>,
  size: (u8, u8),
) {
  var player = Player.new(App.new(seed))
  _ = player.press("")
  for choice in choices.first_items(100) {
    events = player.session.active_events()
    player.session.send_event(events[choice % events.size])
    player.session.advance(100ms)
    expect player.press("").contains("Goodwill")
  }

  player.session.resize((Int(size.0), Int(size.1)))
  _ = player.press("")
}
