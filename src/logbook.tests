import ./arrivals { Seed, schedule }
import ./samples

fn texts(event: Event) -> List<Text> {
  lines(Entry { night: 0, berth: :slipway, event, gives_thanks: false }).map(each => each.text)
}

test "a complaint names the crossing that caused it" {
  boats = [samples.boat("Wren"), samples.boat("Caper", crew: :band)]
  expect texts(Event.new(:crossing, boats, 1)) == [
    " 12am Caper's crew comes home over 1 deck.",
    "   -3 Wren: \"Caper crossed our deck at 12am, with a tuba!\"",
  ]
}

test "a complaint names the departure that caused it" {
  boats = [samples.boat("Mabel", :barge, earliest: 4, delay: 2), samples.boat("Wren")]
  expect texts(Event.new(:departure, boats, 0))
    == ["  6am Mabel leaves without a wave.", "   -2 Wren: \"Mabel left at 6am, diesel thumping!\""]
}

test "every line fits the screen, beside a scrollbar" (seed: Seed) {
  for evening in schedule(seed) {
    for place in 0..evening.size {
      for event in [Event.new(:crossing, evening, place), Event.new(:departure, evening, place)] {
        expect texts(event).all(text => text.char_count() < 80)
      }
    }
  }
}
