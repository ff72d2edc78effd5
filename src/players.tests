// Players for the tests that go through whole weeks.
import random { Rng }
import ./boat { Boat, Night }
import ./clash { clash }
import ./game { Berth, Game }

pub data Move { choice: Size, berth: Berth, place: Size }

pub fn allowed_moves(game: Game) -> List<Move> {
  var moves = List<Move>()
  for choice, boat in game.waiting() {
    for berth in Berth.all {
      raft = game.raft(berth)
      if raft.refusal(boat, game.night) is not none { continue }
      places = raft.places_for(boat)
      for place in reverse places.innermost..=places.outermost {
        moves.push(Move { choice, berth, place })
      }
    }
  }

  moves
}

// Returns none to send the first boat away. It does so more often as the goodwill runs low, so that
// many weeks are finished.
pub fn random_move(game: Game, edit rng: Rng) -> Move? {
  wariness = if game.goodwill() > 20 { 0.25 } else { 0.7 }
  if rng.chance(wariness) { none } else { rng.choice(allowed_moves(game)) }
}

// The keys that select a move's raft and place, once its boat is selected.
pub fn keys_for(game: Game, move: Move) -> Text {
  outermost = game.raft(move.berth).places_for(game.waiting()[move.choice]).outermost
  "{Int(move.berth) + 1}{"i".repeat(outermost - move.place)}"
}

pub fn make_move(edit game: Game, move: Move?) {
  Move { choice, berth, place } = move else return game.send_away(0)
  game.tie_up(choice, berth, place) catch e { panic("an allowed move was refused: {e}") }
}

// The least and the most sleep that a berth can cost, adding up the advice's figures.
pub fn sleep_range(raft: [Boat], newcomer: Boat, place: Size, tonight: Night) -> (Int, Int) {
  clashes = raft[..place].map(inner => clash(inner, newcomer, tonight))
    + raft[place..].map(outer => clash(newcomer, outer, tonight))
  (clashes.sum(each => each.least()), clashes.sum(each => each.most()))
}
