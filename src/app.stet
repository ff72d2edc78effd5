// A game, and where the player's attention is.
import ./arrivals { Seed, schedule }
import ./game { Berth, Game }

pub data App {
  seed: Seed,
  game: Game,
  // Which of the waiting boats is selected, and which berth.
  choice: Size = 0,
  berth: Berth = :slipway,
}

// It's short enough to pass on to a friend.
pub fn random_seed() -> Seed { Random.below(100_000) }

pub fn App.new(seed: Seed) -> App { App { seed, game: Game.new(schedule(seed)) } }

pub fn App.move_choice(edit self, step: Int) {
  @choice = (@choice + step).floor_mod(@game.waiting().size)
}

pub fn App.move_berth(edit self, step: Int) {
  @berth = Berth.all[(Int(@berth) + step).floor_mod(Berth.all.size)]
}

pub fn App.tie_up(edit self) {
  // The screen already says why a berth is refused.
  @game.tie_up(@choice, @berth) catch _ { return }
  @choice = 0
}

pub fn App.send_away(edit self) {
  @game.send_away(@choice)
  @choice = 0
}
