// The hour when a boat will really leave mustn't show until it goes, not even in a color or an
// order.
import random
import ./app { App }
import ./arrivals { Schedule, Seed, schedule }
import ./boat { Night }
import ./game { Game }
import ./keyboard { Player, down, playing }
import ./players { keys_for, random_move }
import ./samples

test "the screen doesn't give away when a boat will really leave" {
  screens = [0, 1, 2].map(delay => {
    var player = playing(["A", "B"].map(name => samples.boat(name, earliest: 5, delay: delay)))
    player.press(" ")
  })

  expect screens[0] == screens[1] and screens[1] == screens[2]
}

// The same week, but with new hours for the boats that are still there on this night.
fn with_other_hours(take evenings: Schedule, night: Night, edit rng: random.Rng) -> Schedule {
  for edit evening in evenings {
    for edit boat in evening {
      if boat.last_night >= night { boat.delay = rng.between(0, 2) }
    }
  }

  evenings
}

fn press_on_both(edit one: Player, edit other: Player, keys: Str) {
  expect one.look(keys).runs() == other.look(keys).runs()
}

test "two weeks look the same until a boat leaves whose hour differs" (
  seed: Seed,
  player_seed: u8,
  night: Night,
) {
  var rng = random.new(player_seed), one = Player.new(App.new(seed))
  var other =
    Player.new(App { seed, game: Game.new(with_other_hours(schedule(seed), night, edit rng)) })
  while one.app.game.phase is not :over {
    while one.app.game.phase is :evening {
      move = random_move(one.app.game, edit rng)
      press_on_both(edit one, edit other, down.repeat(move?.choice else 0) + "{rng.between(1, 4)}")
      if move is some(made) {
        press_on_both(edit one, edit other, keys_for(one.app.game, made))
      }

      press_on_both(edit one, edit other, if move is none { "x" } else { " " })
    }

    if one.app.game.night == night { break }
    press_on_both(edit one, edit other, " ")
    press_on_both(edit one, edit other, "\r")
  }

  // On that night they stay the same while the crews come home.
  while one.app.game.phase is :night {
    one.app.game.advance()
    other.app.game.advance()
    if one.app.playing()?.event.action != :crossing { break }
    press_on_both(edit one, edit other, "")
    press_on_both(edit one, edit other, "l")
    press_on_both(edit one, edit other, "l")
  }
}
