// The picture of the harbor, at rest and in motion.
import ./keyboard { playing }
import ./reading { decks_at, picture_on }
import ./samples { boat }

test "the picture has each raft from the dock outward, and an outline of the waiting boat" {
  var player = playing([
    boat("Mabel", :barge, 14, :old_salts, last_night: 1, earliest: 5),
    boat("Wren", earliest: 6),
    boat("Sea Biscuit", :schooner, 30, :revelers, last_night: 2, earliest: 8),
    boat("Doris", :dayboat, crew: :students),
    boat("Caper", crew: :band, earliest: 4),
  ])

  expect picture_on(player.press("  4 3 4"))[..5] == [
    " 1 Slipway 1.4m      2 Chandlery 2.0m    3 Fuel dock 2.5m    4 Pierhead 3.2m",
    "  Mabel        20t◣               ~       Doris       2t◣     Sea Biscuit   30t◣",
    "  ☾10pm Wed 5-7   ◤         ~             ☾11pm Tue 9-11◤     ☾1am  Thu 8-10   ◤",
    "  Wren         5t◣          ~                          ~    ┌ Caper        5t╮",
    "  ☾9pm  Tue 6-8  ◤                ~       ~                 └ ☾12am Tue 4-6  ╯",
  ]
}

// The start of each boat's upper row at the slipway, this far into the night's nth event.
fn slipway_during(boats: [Boat], events: Size, beat: Size) -> List<Text> {
  var player = playing(boats)
  _ = player.press(" ".repeat(boats.size))
  for _ in 0..events { player.app.game.advance() }
  player.app.beat = beat
  decks_at(player.press(""), :slipway)[..boats.size].map(deck => {
    var start = ""
    for char in deck.char_list().first_items(10) { start.push_char(char) }
    "{start.trim_end()}"
  })
}

test "a crew is shown waking only once the walker has reached its deck" {
  boats = [boat("A"), boat("B"), boat("C", crew: :band)]
  expect slipway_during(boats, 2, 0) == ["  A", "  B", "  C"]
  expect slipway_during(boats, 2, 1) == ["!:A", "  B", "  C"]
  expect slipway_during(boats, 2, 3) == ["!:A", "!:B", " ☻C"]
}

test "the boat that slides out is the one that's leaving" {
  boats = [boat("A"), boat("B", earliest: 5), boat("C")]
  expect slipway_during(boats, 3, 3) == ["  A", "        B", "! C"]
}
