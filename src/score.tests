// The game's balance: carelessness loses, and taking a risk for a fee beats taking none.
import random
import ./arrivals { schedule }
import ./players { Move, allowed_moves, make_move, sleep_range }

type Temperament = careless | timid | shrewd

// Twice the sleep that the move is likely to cost.
fn risk(game: Game, move: Move) -> Int {
  (least, most) =
    sleep_range(game.raft(move.berth).boats, game.waiting()[move.choice], move.place, game.night)
  least + most
}

fn pay(game: Game, move: Move) -> Int {
  boat = game.waiting()[move.choice]
  boat.kind.fee * (boat.last_night - game.night + 1)
}

// A light boat spoils a raft for heavy ones, and a shallow one wastes deep water.
fn waste(game: Game, move: Move) -> Int {
  (raft, boat) = (game.raft(move.berth), game.waiting()[move.choice])
  step_down = (raft.boats.last()?.kind.tons else 30) - boat.kind.tons
  step_down - boat.kind.tons / 2 + (raft.depth - boat.draft) / 2
}

fn choose(game: Game, temperament: Temperament, slips_in: Bool, edit rng: random.Rng) -> Move? {
  moves =
    allowed_moves(game).filter(move => slips_in or move.place == game.raft(move.berth).boats.size)
  acceptable = match temperament {
    :careless => return rng.choice(moves)
    :timid => moves.filter(move => risk(game, move) == 0)
    :shrewd => moves.filter(move => 10 * risk(game, move) <= pay(game, move))
  }

  acceptable.min_by(move => 5 * risk(game, move) + waste(game, move))
}

fn twenty_weeks(temperament: Temperament, slips_in: Bool = false) -> List<Game> {
  List.filled_by(20, seed => {
    var game = Game.new(schedule(seed)), rng = random.new(seed)
    while game.phase is not :over {
      while game.phase is :evening {
        make_move(edit game, choose(game, temperament, slips_in, edit rng))
      }

      game.finish_night()
      game.leave_morning()
    }

    game
  })
}

test "a careless player is nearly always dismissed" {
  expect twenty_weeks(:careless, each(false, true)).count(game => game.goodwill() <= 0) >= 17
}

test "a player who takes no risk never gets a complaint, and a shrewd one scores more" {
  (timid, shrewd) = (twenty_weeks(:timid), twenty_weeks(:shrewd))
  expect timid.all(game => game.log.all(entry => entry.event.complaints.is_empty()))
  expect shrewd.all(game => game.goodwill() > 0)
  expect shrewd.sum(game => points(game)) > timid.sum(game => points(game)) + 20 * 200
}

// With no tide these come to 35,530 and 40,950, which slipping in has to beat as well.
test "weeks in which I tie only to the outside keep their scores" {
  (temperament, total) = each((Temperament.timid, 35_290), (Temperament.shrewd, 40_485))
  expect twenty_weeks(temperament).sum(game => points(game)) == total
}

test "slipping boats in pays, and still gets a player who takes no risk no complaint" {
  (timid, shrewd) = (twenty_weeks(:timid, slips_in: true), twenty_weeks(:shrewd, slips_in: true))
  expect timid.all(game => game.log.all(entry => entry.event.complaints.is_empty()))
  expect timid.sum(game => points(game)) > 35_530 + 20 * 100
  expect shrewd.sum(game => points(game)) > 40_950 + 20 * 200
}

test "each rank starts at just its own score" {
  (score, below, title) = each(
    (1400, "Deckhand", "Dockhand"),
    (2000, "Dockhand", "Berthing Master"),
    (2500, "Berthing Master", "Harbormaster"),
    (2800, "Harbormaster", "Harbor Legend"),
  )

  expect rank(score - 1, 1)?.title == below and rank(score, 1)?.title == title
  expect next_rank(score - 1)?.title == title
}
