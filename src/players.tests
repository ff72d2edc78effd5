// Players for the tests that go through whole weeks.
import random { Rng }
import ./boat { Boat, Night }
import ./forecast { clash }
import ./game { Berth, Game }

pub data Move { choice: Size, berth: Berth, place: Size }

pub fn allowed_moves(game: Game) -> List<Move> {
  var moves = List<Move>()
  for choice, boat in game.waiting() {
    for berth in Berth.all {
      raft = game.raft(berth)
      if raft.refusal(boat) is not none { continue }
      moves.push(Move { choice, berth, place: raft.places_for(boat).outermost })
    }
  }

  moves
}

// Returns none to send the first boat away. It does so often enough that many weeks are finished.
pub fn random_move(game: Game, edit rng: Rng) -> Move? {
  if rng.chance(0.25) { none } else { rng.choice(allowed_moves(game)) }
}

pub fn make_move(edit game: Game, move: Move?) {
  Move { choice, berth, place } = move else return game.send_away(0)
  game.tie_up(choice, berth, place) catch e { panic("an allowed move was refused: {e}") }
}

// The least and the most sleep that a berth can cost, adding up the advice's figures.
pub fn sleep_range(raft: [Boat], newcomer: Boat, place: Size, tonight: Night) -> (Int, Int) {
  clashes = raft[..place].map(inner => clash(inner, newcomer, tonight))
    + raft[place..].map(outer => clash(newcomer, outer, tonight))
  (clashes.sum(each => each.least()), clashes.sum(each => each.most()))
}
