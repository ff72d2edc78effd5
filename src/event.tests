import ./samples { boat }

// Who complained, and of how many hours.
fn complaints(event: Event) -> Text {
  event.complaints.map(each => "{event.boats[each.place].name}{each.hours_lost}").join(" ")
}

test "a crossing wakes the crews between it and the dock that are already in bed" {
  boats = [
    boat("A", crew: :family),
    boat("B", crew: :revelers),
    boat("C", crew: :students),
    boat("D", crew: :band),
    boat("E", crew: :family),
  ]

  event = Event.new(:crossing, boats, 3)
  expect complaints(event) == "A3 C1"
  expect event.mover().name == "D" and event.hour() == 0 and event.cost() == 4
  expect event.woke(boats[0]) and not event.woke(boats[1])
}

test "crews with one bedtime don't wake each other" {
  boats = [boat("A", crew: :family), boat("B", crew: :anglers)]
  expect complaints(Event.new(:crossing, boats, 1)) == ""
}

test "an early departure wakes everyone farther out, and nobody farther in" {
  boats = [boat("A"), boat("B", earliest: 4, delay: 1), boat("C"), boat("D", crew: :revelers)]
  event = Event.new(:departure, boats, 1)
  expect complaints(event) == "C3 D3" and event.hour() == 5
}

test "7am is early, and 8am isn't" {
  expect complaints(Event.new(:departure, [boat("A", earliest: 7), boat("B")], 0)) == "B1"
  expect complaints(Event.new(:departure, [boat("A", earliest: 7, delay: 1), boat("B")], 0)) == ""
}

test "a boat that lies alone wakes nobody" {
  event = Event.new(each(Action.all), [boat("A", crew: :revelers, earliest: 4)], 0)
  expect event.complaints.is_empty()
}
