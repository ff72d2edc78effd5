import random
import ./arrivals { Seed, schedule }
import ./game { Game }
import ./players { make_move, random_move, sleep_range }
import ./samples { Visit, boat, boats_of, tie_outside, week_of }

test "a late crew costs something on each night that both boats stay" {
  inner = boat("A", crew: :old_salts, last_night: 3)
  expect sleep_range([inner], boat("B", crew: :band, last_night: 2), 1, 1) == (4, 4)
}

test "an early riser inside costs more or less, by when it really goes" {
  expect sleep_range([boat("A", earliest: 5)], boat("B"), 1, 0) == (1, 3)
  expect sleep_range([boat("A", earliest: 5)], boat("B", earliest: 4), 1, 0) == (0, 3)
}

test "it's free to lie alone, or outside a boat that stays longer" {
  expect sleep_range([], boat("B", crew: :revelers), 0, 0) == (0, 0)
  expect sleep_range([boat("A", last_night: 1, earliest: 4)], boat("B"), 1, 0) == (0, 0)
}

test "the costs of a long raft add up" {
  raft = [
    boat("A", earliest: 4),
    boat("B", crew: :old_salts, last_night: 1, earliest: 7),
    boat("C", crew: :revelers, last_night: 2, earliest: 4),
    boat("D", crew: :students, earliest: 6),
  ]

  // The crossings cost 3 + 2 * 2 + 0 + 1, and the departures 2-4, 0-1, 0 and 0-2.
  expect sleep_range(raft, boat("E", crew: :band, last_night: 1), 4, 0) == (10, 15)
}

// All the sleep that was lost between this boat and those that were there before it.
fn real_cost(game: Game, name: Str, others: [Boat]) -> Int {
  game.log.sum(entry => entry.event.complaints.sum(complaint => {
    pair = [entry.event.mover().name, entry.event.boats[complaint.place].name]
    if pair.has(name) and others.any(other => pair.has(other.name)) {
      complaint.hours_lost
    } else {
      0
    }
  }))
}

test "a berth costs the sleep that the forecast said" (seed: Seed, player: u8) {
  var game = Game.new(schedule(seed)), rng = random.new(player)
  var forecasts = List<(Boat, List<Boat>, (Int, Int))>()
  while game.phase is not :over {
    while game.phase is :evening {
      move = random_move(game, edit rng)
      if move is some(made) {
        (newcomer, others) = (game.waiting()[made.choice], game.raft(made.berth).boats)
        forecasts.push((newcomer, others, sleep_range(others, newcomer, made.place, game.night)))
      }

      make_move(edit game, move)
    }

    game.finish_night()
    game.leave_morning()
  }

  for (visitor, others, (least, most)) in forecasts {
    cost = real_cost(game, visitor.name, others)
    expect cost <= most

    // A week that's cut short leaves some boats with their stay unfinished.
    if visitor.last_night <= game.night { expect cost >= least }
  }
}

// Plays out the stay of the outermost boat. Returns none if the player is dismissed before it ends.
fn played_cost(raft: [Boat], newcomer: Boat) -> Int? {
  var game = week_of(raft + [newcomer])
  while game.phase is :evening { tie_outside(edit game, 0, :pierhead) }
  game.finish_night()
  while game.night < newcomer.last_night {
    game.leave_morning()
    if game.phase is :over { return none }
    game.send_away(0)
    game.finish_night()
  }

  real_cost(game, newcomer.name, raft)
}

test "the range is just what can happen, over every hour that the boats could leave" (
  visits: [Visit; 5],
) {
  size = each(0..5)
  given = boats_of(visits[..=size])

  var costs = List<Int>()
  for delays in 0..3.pow(size + 1) {
    real = List.filled_by(size + 1, at => Boat { ..given[at], delay: delays / 3.pow(at) % 3 })
    costs.push(played_cost(real[..size], real[size]) else return)
  }

  (least, most) = sleep_range(given[..size], given[size], size, 0)
  expect costs.min() == least and costs.max() == most
}
