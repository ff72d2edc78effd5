// The game's balance: carelessness loses, and taking a risk for a fee beats taking none.
import random
import ./arrivals { schedule }
import ./game { Game }
import ./players { Move, allowed_moves, make_move, sleep_range }
import ./score { points }

type Temperament = careless | timid | shrewd

// Twice the sleep that the move is likely to cost.
fn risk(game: Game, move: Move) -> Int {
  (least, most) =
    sleep_range(game.raft(move.berth).boats, game.waiting()[move.choice], move.place, game.night)
  least + most
}

fn pay(game: Game, move: Move) -> Int {
  boat = game.waiting()[move.choice]
  boat.kind.fee * (boat.last_night - game.night + 1)
}

// A light boat spoils a raft for heavy ones, and a shallow one wastes deep water.
fn waste(game: Game, move: Move) -> Int {
  (raft, boat) = (game.raft(move.berth), game.waiting()[move.choice])
  step_down = (raft.boats.last()?.kind.tons else 30) - boat.kind.tons
  step_down - boat.kind.tons / 2 + (raft.usual_depth - boat.draft) / 2
}

fn choose(game: Game, temperament: Temperament, slips_in: Bool, edit rng: random.Rng) -> Move? {
  moves =
    allowed_moves(game).filter(move => slips_in or move.place == game.raft(move.berth).boats.size)
  acceptable = match temperament {
    :careless => return rng.choice(moves)
    :timid => moves.filter(move => risk(game, move) == 0)
    :shrewd => moves.filter(move => 10 * risk(game, move) <= pay(game, move))
  }

  acceptable.min_by(move => 5 * risk(game, move) + waste(game, move))
}

fn twenty_weeks(temperament: Temperament, slips_in: Bool = false) -> List<Game> {
  List.filled_by(20, seed => {
    var game = Game.new(schedule(seed)), rng = random.new(seed)
    while game.phase is not :over {
      while game.phase is :evening {
        make_move(edit game, choose(game, temperament, slips_in, edit rng))
      }

      game.finish_night()
      game.leave_morning()
    }

    game
  })
}

fn total_score(games: [Game]) -> Int { games.sum(game => points(game)) }

test "a careless player is nearly always dismissed" {
  expect twenty_weeks(:careless, each(false, true)).count(game => game.goodwill() <= 0) >= 17
}

test "a player who takes no risk never gets a complaint, and a shrewd one scores more" {
  (timid, shrewd) = (twenty_weeks(:timid), twenty_weeks(:shrewd))
  expect timid.all(game => game.log.all(entry => entry.event.complaints.is_empty()))
  expect shrewd.all(game => game.goodwill() > 0)
  expect total_score(shrewd) > total_score(timid) + 20 * 200
}

test "weeks in which I tie only to the outside keep their scores" {
  (temperament, total) = each((Temperament.timid, 35_290), (Temperament.shrewd, 40_485))
  expect total_score(twenty_weeks(temperament)) == total
}

// Slipping in costs discounts and takes thought, so it has to show in the verdict. This is half of
// the way from Berthing Master to Harbormaster.
const half_a_rank = 250

test "slipping boats in pays, and still gets a player who takes no risk no complaint" {
  temperament = each(Temperament.timid, Temperament.shrewd)
  (outside, slipping) = (twenty_weeks(temperament), twenty_weeks(temperament, slips_in: true))
  expect total_score(slipping) > total_score(outside) + 20 * half_a_rank
  if temperament is :timid {
    expect slipping.all(game => game.log.all(entry => entry.event.complaints.is_empty()))
  }
}
