import random
import ./arrivals { Seed, schedule }
import ./game { Game }
import ./players { make_move, random_move }
import ./samples { boat }

test "a late crew costs something on each night that both boats stay" {
  inner = boat("A", crew: :old_salts, last_night: 3)
  expect cost_range([inner], boat("B", crew: :band, last_night: 2), 1) == (4, 4)
}

test "an early riser inside costs more or less, by when it really goes" {
  expect cost_range([boat("A", earliest: 5)], boat("B"), 0) == (1, 3)
  expect cost_range([boat("A", earliest: 5)], boat("B", earliest: 4), 0) == (0, 3)
}

test "it's free to lie alone, or outside a boat that stays longer" {
  expect cost_range([], boat("B", crew: :revelers), 0) == (0, 0)
  expect cost_range([boat("A", last_night: 1, earliest: 4)], boat("B"), 0) == (0, 0)
}

// All the sleep that was lost between this boat and those inside it.
fn real_cost(game: Game, name: Str) -> Int {
  game.log.sum(entry => entry.event.complaints.sum(complaint => {
    outer = entry.event.boats[max(entry.event.place, complaint.place)]
    if outer.name == name { complaint.hours_lost } else { 0 }
  }))
}

test "a berth costs what the forecast said" (seed: Seed, player: u8) {
  var game = Game.new(schedule(seed)), rng = random.new(player)
  var forecasts = List<(Boat, (Int, Int))>()
  while game.phase is not :over {
    while game.phase is :evening {
      move = random_move(game, edit rng)
      if move is some(made) {
        newcomer = game.waiting()[made.choice]
        forecasts.push((newcomer, cost_range(game.raft(made.berth).boats, newcomer, game.night)))
      }

      make_move(edit game, move)
    }

    game.finish_night()
    game.leave_morning()
  }

  for (visitor, (least, most)) in forecasts {
    cost = real_cost(game, visitor.name)
    expect cost <= most

    // A week that's cut short leaves some boats with their stay unfinished.
    if visitor.last_night <= game.night { expect cost >= least }
  }
}
