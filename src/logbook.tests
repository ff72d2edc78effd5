import ./arrivals { Seed, schedule }
import ./samples

fn texts(event: Event) -> List<Text> {
  lines(Entry { night: 0, berth: :slipway, event, gives_thanks: false }).map(each => each.text)
}

test "a complaint names the crossing that caused it" {
  boats = [samples.boat("Wren"), samples.boat("Caper", crew: :band)]
  expect texts(Event.new(:crossing, boats, 1)) == [
    " 12am Caper's crew comes home over 1 deck.",
    "   -3 Wren: \"Caper crossed our deck at 12am, with a tuba!\"",
  ]
}

test "a complaint names the departure that caused it" {
  boats = [samples.boat("Mabel", :barge, earliest: 4, delay: 2), samples.boat("Wren")]
  expect texts(Event.new(:departure, boats, 0))
    == ["  6am Mabel leaves without a wave.", "   -2 Wren: \"Mabel left at 6am, diesel thumping!\""]
}

test "each crew that a crossing woke signs its own complaint, for its own hours" {
  boats = [
    samples.boat("Wren"),
    samples.boat("Bedlam", crew: :revelers),
    samples.boat("Doris", crew: :old_salts),
    samples.boat("Caper", crew: :students),
    samples.boat("Eider"),
  ]

  expect texts(Event.new(:crossing, boats, 3)) == [
    " 11pm Caper's crew comes home over 3 decks.",
    "   -2 Wren: \"Caper crossed our deck at 11pm, shushing loudly!\"",
    "   -1 Doris: \"Caper crossed our deck at 11pm, shushing loudly!\"",
  ]
}

test "each crew that a departure woke signs its own complaint" {
  boats = [
    samples.boat("Mabel", :barge),
    samples.boat("Petrel", :ketch, earliest: 4, delay: 1),
    samples.boat("Wren"),
    samples.boat("Eider", :dayboat),
  ]

  expect texts(Event.new(:departure, boats, 1)) == [
    "  5am Petrel leaves without a wave.",
    "   -3 Wren: \"Petrel left at 5am, winches shrieking!\"",
    "   -3 Eider: \"Petrel left at 5am, winches shrieking!\"",
  ]
}

fn leaving(boats: [Boat], gives_thanks: Bool) -> Entry {
  Entry { night: 0, berth: :slipway, event: Event.new(:departure, boats, 0), gives_thanks }
}

test "a boat that gives thanks can still be complained of" {
  entry = leaving([samples.boat("Eider", earliest: 7), samples.boat("Wren")], true)
  expect lines(entry).map(each => each.text) == [
    "  7am Eider leaves well rested, with thanks. +1",
    "   -1 Wren: \"Eider left at 7am, halyards clanging!\"",
  ]
}

test "the tally counts complaints, the hours that they cost, and thanks" {
  boats = ["A", "B", "C", "D"].map(name => samples.boat(name, earliest: 5))
  expect tally([]) == "Not one complaint."
  expect tally([leaving(boats[..2], false)]) == "1 complaint (-3)."
  expect tally([leaving(boats, true), leaving(boats[1..], false), leaving(boats[3..], true)])
    == "5 complaints (-15), and thanks from 2 crews (+2)."
}

test "every line fits the screen, beside a scrollbar" (seed: Seed) {
  for evening in schedule(seed) {
    for place in 0..evening.size {
      for event in [Event.new(:crossing, evening, place), Event.new(:departure, evening, place)] {
        expect texts(event).all(text => text.char_count() < 80)
      }
    }
  }
}
