// Which place a waiting boat is offered, how i and o move her, and what a raft that refuses her
// does.
import ./app { App }
import ./keyboard { Player, at_the_pierhead, down, keys_in, left, playing, right, up }
import ./reading { advice_on, caption_at, check_morning, check_offer, place_of }
import ./samples { boat, names }

test "a berth that's refused says why, and Space does nothing there" {
  var player = playing([boat("Wren"), boat("Mabel", :barge, 15)])
  expect player.press("2 1 ").contains("Mabel draws 1.5m, and there's only 1.4m here.")
  expect names(player.app.game.queue) == "Mabel"
}

test "a raft that's both full and too shallow says that it's too shallow" {
  var player = Player.new(App.new(90))
  _ = player.play(["3_____"])
  screen = player.press(keys_in("__"))
  expect player.app.game.raft(:fuel_dock).boats.size == 5
  expect caption_at(screen, :fuel_dock) == "▲ too shallow ▲"
  expect advice_on(screen) == ["Mabel draws 3.0m, and there's only 2.5m here."]

  next = player.press(down)
  expect next.contains("► Juniper") and caption_at(next, :fuel_dock) == "▲ full ▲"
}

test "i does nothing in a raft that refuses her" {
  var player = playing([boat("Wren"), boat("Caper", draft: 15)])
  _ = player.press(" ")
  before = copy player.app
  _ = player.press("i")
  expect player.app == before
}

test "a heavier boat is offered a place inside, and Space slips her in there" {
  var player = playing([boat("Wren"), boat("Mabel", :barge), boat("Eider")])
  screen = player.press(" ")
  expect place_of(screen, "┌ Mabel") == 0 and place_of(screen, "Wren") == 1
  _ = player.press(" ")
  expect names(player.app.game.raft(:slipway).boats) == "Mabel Wren"
}

test "between a heavier boat and a lighter one, she has just one place" {
  var player = at_the_pierhead(121)
  screen = player.press("  ")
  check_offer(screen, "Elbow Room, [Tern Again], Juniper", "costs 1-6, $10")
  expect advice_on(screen).last() == "Thanks at stake: Tern Again."
  expect player.press("i") == screen and player.press("o") == screen
}

// Two sloops are tied up at the Slipway, and this many more are waiting.
fn facing_equals(waiting: Size) -> Player {
  var player = playing(["A", "B", "C", "D"][..2 + waiting].map(name => boat(name)))
  _ = player.press("  ")
  player
}

test "i and o move her among the boats of her own weight, and no farther" {
  (keys, order) =
    each(("o", "A B C"), ("i", "A C B"), ("iii", "C A B"), ("iiio", "A C B"), ("iooi", "A C B"))
  var player = facing_equals(1)
  _ = player.press("{keys} ")
  expect names(player.app.game.raft(:slipway).boats) == order
}

test "the offer starts afresh for another boat or raft" {
  var player = facing_equals(2)
  keys = each(down, up, down + up, left + right, "21", "x")
  expect place_of(player.press("ii{keys}"), "┌") == 2
  expect place_of(player.press("ii"), "┌") == 0
}

test "the offer starts afresh once she's tied up" {
  var player = facing_equals(2)
  expect place_of(player.press("ii "), "┌ D") == 3
}

test "the offer is kept through a page, a resize, or a key that selects the same boat and raft" {
  var player = facing_equals(1)
  screen = player.press("i")
  expect player.press(each("lol", "?o?", "qon", "1", down, up)) == screen

  player.session.resize((40, 10))
  _ = player.press("o")
  player.session.resize((80, 24))
  expect player.press("") == screen
}

test "she can buy a quiet night by slipping inside a boat of her own weight" {
  var player = at_the_pierhead(53)
  outside = player.press(" ")
  check_offer(outside, "Yonder, [Calypso]", "costs 4")
  inside = player.press("i")
  check_offer(inside, "[Calypso], Yonder", "all quiet, $10")
  expect player.press("i") == inside and player.press("ll") == inside
  expect player.press("34") == outside

  _ = player.press("i ")
  check_morning(player.sleep(), "Tuesday", 50, 31)
}

test "the quote and the price follow i and o" {
  var player = at_the_pierhead(11)
  between = player.press("  {up}")
  check_offer(between, "Dunlin, [Bonito], Calypso", "costs 2-4, $10")
  expect player.press("o") == between
  check_offer(player.press("i"), "[Bonito], Dunlin, Calypso", "all quiet, $20")
  expect player.press("o") == between
}
