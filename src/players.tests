// Players for the tests that go through whole weeks.
import random { Rng }
import ./boat { Boat, Night }
import ./forecast { clash }
import ./game { Berth, Game }

pub data Move { choice: Size, berth: Berth }

pub fn allowed_moves(game: Game) -> List<Move> {
  var moves = List<Move>()
  for choice, boat in game.waiting() {
    for berth in Berth.all {
      if game.raft(berth).refusal(boat) is none { moves.push(Move { choice, berth }) }
    }
  }

  moves
}

// Returns none to send the first boat away. It does so often enough that many weeks are finished.
pub fn random_move(game: Game, edit rng: Rng) -> Move? {
  if rng.chance(0.25) { none } else { rng.choice(allowed_moves(game)) }
}

pub fn make_move(edit game: Game, move: Move?) {
  Move { choice, berth } = move else return game.send_away(0)
  game.tie_up(choice, berth) catch e { panic("an allowed move was refused: {e}") }
}

// The least and the most sleep that a berth can cost, adding up the advice's figures.
pub fn sleep_range(raft: [Boat], newcomer: Boat, tonight: Night) -> (Int, Int) {
  clashes = raft.map(inner => clash(inner, newcomer, tonight))
  (clashes.sum(each => each.least()), clashes.sum(each => each.most()))
}
