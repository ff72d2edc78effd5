// How a finished week is judged.
import ./ceiling { best_score }
import ./game { Game }

pub const points_per_goodwill = 5

// In balance.tests, a simple player who takes no risk averages 2,071 a week, and one who weighs it
// 2,477. If they never slip a boat in, they average 1,765 and 2,024.
pub table Rank | least: Int | title: Str        | remark: Str {
  deckhand     | 0          | "Deckhand"        | "A restful week, above all for the cash box."
  dockhand     | 1400       | "Dockhand"        | "The committee has seen worse Augusts."
  berth_master | 2000       | "Berthing Master" | "Most of them say that they'll be back."
  master       | 2500       | "Harbormaster"    | "You get a mug with your name on it."
  legend       | 2800       | "Harbor Legend"   | "Somebody is naming a dinghy after you."
}

pub fn points(game: Game) -> Int {
  claim result <= best_score(game)

  game.fees + points_per_goodwill * game.goodwill()
}

// Returns none if the goodwill ran out, whatever the fees were.
pub fn rank(points: Int, goodwill: Int) -> Rank? {
  if goodwill <= 0 { none } else { Rank.all.last_where(rank => rank.least <= points) }
}

pub fn next_rank(points: Int) -> Rank? {
  // It's the lowest rank whose score is above these points, if any is.
  claim if result is some(next) { next.least > points }
  claim every rank: Rank {
    if rank.least > points { result is some(next) and next.least <= rank.least }
  }

  Rank.all.first_where(rank => rank.least > points)
}

// The rank to aim for next, unless the week can't give it.
pub fn goal(points: Int, ceiling: Int) -> Rank? {
  claim if result is some(next) { points < next.least <= ceiling }
  claim every rank: Rank {
    if points < rank.least <= ceiling { result is some(next) and next.least <= rank.least }
  }

  next = try next_rank(points)
  if next.least <= ceiling { next } else { none }
}

expect rank(2499, 1) == :berth_master and rank(2500, 1) == :master and rank(9000, 0) is none
expect next_rank(2500) == :legend and next_rank(2800) is none
expect goal(2500, 2800) == :legend and goal(2500, 2799) is none
