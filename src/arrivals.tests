fn all_boats(seed: Seed) -> List<Boat> { schedule(seed).flat_map(evening => evening) }

test "a week's number decides its visitors" {
  expect schedule(7) == schedule(7)
  expect schedule(7) != schedule(8)
}

test "no two boats in a week have the same name" (seed: Seed) {
  boats = all_boats(seed)
  expect boats.size == 61 and Set.of(boats.map(boat => boat.name)).size == 61
}

test "a boat stays for one to three nights" (seed: Seed) {
  for night, evening in schedule(seed) {
    expect evening.all(boat => night <= boat.last_night <= night + 2)
  }
}

test "every kind, crew, window and delay turns up" {
  boats = [1, 2, 3].flat_map(seed => all_boats(seed))
  expect Set.of(boats.map(boat => boat.kind)) == Set.of(Kind.all)
  expect Set.of(boats.map(boat => boat.crew)) == Set.of(Crew.all)
  expect Set.of(boats.map(boat => boat.earliest)).size == 6
  expect Set.of(boats.map(boat => boat.delay)).size == 3
}
