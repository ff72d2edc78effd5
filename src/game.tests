import ./arrivals { Seed, schedule }
import ./samples { boat, names, week_of }

test "three boats wait at a time, and they can be taken in any order" {
  var game = week_of(["A", "B", "C", "D", "E"].map(name => boat(name)))
  expect names(game.waiting()) == "A B C"
  game.tie_up(2, :slipway)
  game.tie_up(0, :slipway)
  expect names(game.raft(:slipway).boats) == "C A" and names(game.waiting()) == "B D E"
}

test "a boat that's refused goes on waiting" {
  var game = week_of([boat("A", draft: 15)])
  expect game.tie_up(0, :slipway) fails :too_shallow
  expect names(game.waiting()) == "A" and game.phase is :evening
}

test "night falls after the last boat, and those that are tied up pay" {
  var game = week_of([boat("A", kind: :schooner), boat("B", kind: :barge), boat("C")])
  game.tie_up(0, :pierhead)
  game.send_away(0)
  expect game.phase is :evening and game.fees == 0
  game.tie_up(0, :slipway)
  expect game.phase is :night and game.fees == 70 + 20 and game.sent_away == 1
}

test "every visitor would fit somewhere in an empty harbor" (seed: Seed) {
  for evening in schedule(seed) {
    expect evening.all(visitor => visitor.draft <= Berth.pierhead.depth)
  }
}
