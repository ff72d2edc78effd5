import ./arrivals { Seed, schedule }
import ./samples { boat, names, tie_outside, week_of }

test "three boats wait at a time, and they can be taken in any order" {
  var game = week_of(["A", "B", "C", "D", "E"].map(name => boat(name)))
  expect names(game.waiting()) == "A B C"
  tie_outside(edit game, 2, :slipway)
  tie_outside(edit game, 0, :slipway)
  expect names(game.raft(:slipway).boats) == "C A" and names(game.waiting()) == "B D E"
}

test "a boat that's refused goes on waiting" {
  var game = week_of([boat("A", draft: 15)])
  expect tie_outside(edit game, 0, :slipway) fails :too_shallow
  expect names(game.waiting()) == "A" and game.phase is :evening
}

test "night falls after the last boat, and those that are tied up pay" {
  var game = week_of([boat("A", kind: :schooner), boat("B", kind: :barge), boat("C")])
  tie_outside(edit game, 0, :pierhead)
  game.send_away(0)
  expect game.phase is :evening and game.fees == 0
  tie_outside(edit game, 0, :slipway)
  expect game.phase is :night and game.fees == 70 + 20 and game.sent_away == 1
}

test "every visitor would fit somewhere in an empty harbor, but for the tide" (seed: Seed) {
  for evening in schedule(seed) {
    expect evening.all(visitor => visitor.draft <= Berth.pierhead.usual_depth)
  }
}

// Ties the boats in this order at the pierhead.
fn rafted(boats: [Boat]) -> Game {
  var game = week_of(boats)
  for _ in boats { tie_outside(edit game, 0, :pierhead) }
  game
}

fn story(game: Game) -> Text {
  lines = game.log.map(entry => {
    "{entry.event.hour()} {entry.event.action.name} {entry.event.mover().name} {entry.goodwill()}"
  })

  lines.join(", ")
}

test "crews come home in order of bedtime, and then boats leave in order of time" {
  var game = rafted([
    boat("A", crew: :old_salts, earliest: 4, delay: 2),
    boat("B", crew: :band, last_night: 1),
    boat("C", crew: :students, earliest: 9),
  ])

  game.finish_night()
  expect story(game) == "-1 crossing C -1, 0 crossing B -2, 6 departure A -4, 9 departure C 0"
  expect game.goodwill() == starting_goodwill - 7 and names(game.raft(:pierhead).boats) == "B"
}

test "boats that leave in the same hour don't wake each other, and both give thanks" {
  var game = rafted([boat("A", earliest: 5), boat("B", earliest: 4, delay: 1)])
  game.finish_night()
  expect story(game) == "-3 crossing B 0, 5 departure B 1, 5 departure A 1"
}

test "a boat pays for each night, and remembers a bad one when it leaves" {
  var game = rafted([boat("A", last_night: 1), boat("B", crew: :old_salts)])
  game.finish_night()
  game.leave_morning()
  game.send_away(0)
  game.finish_night()
  expect story(game) == "-2 crossing B -1, 9 departure B 1, 9 departure A 0"
  expect game.fees == 3 * 20
}

test "the week ends after Sunday night" {
  var game = week_of([boat("A")])
  for night in 0..7 {
    expect game.phase is :evening and game.night == night
    tie_outside(edit game, 0, :slipway)
    game.finish_night()
    game.leave_morning()
  }

  expect game.phase is :over and game.goodwill() == starting_goodwill + 7
}

test "the week ends on the first morning with no goodwill" {
  // The crossings cost 4 * 4, and the departures 4 * 4 and 3 * 1.
  var game = rafted([
    boat("A", earliest: 4),
    boat("B", crew: :revelers, earliest: 7),
    boat("C", crew: :revelers),
    boat("D", crew: :revelers),
    boat("E", crew: :revelers),
  ])

  game.finish_night()
  expect game.goodwill() == starting_goodwill - 35 and game.phase is :morning
  game.leave_morning()
  expect game.phase is :over and game.night == 0
}
