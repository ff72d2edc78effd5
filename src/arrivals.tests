import ./samples

fn all_boats(seed: Seed) -> List<Boat> { schedule(seed).flat_map(evening => evening) }

test "a week's number decides its visitors" {
  expect schedule(7) == schedule(7)
  expect schedule(7) != schedule(8)
}

test "a hundred numbers deal a hundred different weeks" {
  weeks = List.filled_by(100, seed => all_boats(seed).map(boat => boat.name))
  expect Set.of(weeks).size == 100
}

// Players pass a week's number on to their friends, so a change to the deal has to be meant.
test "week 11 always has the same boats" {
  boats = all_boats(11)
  expect boats[0]
    == samples.boat("Dunlin", :racer, 21, :students, last_night: 0, earliest: 7, delay: 0)
  expect boats[30]
    == samples.boat("Pelican", :sloop, 16, :revelers, last_night: 4, earliest: 7, delay: 1)
  expect boats[60]
    == samples.boat("Last Call", :catamaran, 12, :family, last_night: 6, earliest: 9, delay: 1)
}

test "no two boats in a week have the same name" (seed: Seed) {
  boats = all_boats(seed)
  expect boats.size == 61 and Set.of(boats.map(boat => boat.name)).size == 61
}

test "a boat stays for one to three nights" (seed: Seed) {
  for night, evening in schedule(seed) {
    expect evening.all(boat => night <= boat.last_night <= night + 2)
  }
}

test "anglers and heavy boats mean to leave early" (seed: Seed) {
  for boat in all_boats(seed) {
    if boat.crew is :anglers or boat.kind.tons >= 12 { expect boat.earliest < 8 }
  }
}

test "every kind, crew, window and delay turns up" {
  boats = [1, 2, 3].flat_map(seed => all_boats(seed))
  expect Set.of(boats.map(boat => boat.kind)) == Set.of(Kind.all)
  expect Set.of(boats.map(boat => boat.crew)) == Set.of(Crew.all)
  expect Set.of(boats.map(boat => boat.earliest)).size == 6
  expect Set.of(boats.map(boat => boat.delay)).size == 3
}
