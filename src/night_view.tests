// The night's clock and keys. A night has to come out the same however much of it is watched.
import random
import ./arrivals { Seed }
import ./game { Game }
import ./keyboard { Player, playing }
import ./players { make_move, random_move }
import ./reading { place_of }
import ./samples { boat }

test "the night plays by itself, and the raft closes up after an inner boat has gone" {
  var player = playing([boat("Mabel", earliest: 5), boat("Caper", crew: :band, last_night: 1)])
  expect player.press("  ").contains("Monday night")
  expect player.wait_for("!:Mabel").contains("Caper crossed our deck at 12am")
  expect place_of(player.wait_for("Mabel left at 5am"), "! Caper") == 1

  morning = player.wait_for("Tuesday morning")
  expect place_of(morning, "Caper") == 0 and morning.contains("2 complaints (-6).")
  expect player.press("\r").contains("Tuesday evening")
}

test "Space skips to the morning, and neither it nor Enter can skip the report" {
  var player = playing([boat("Wren")])
  expect player.press(" \r\r   ").contains("Not one complaint, and thanks from 1 crew (+1).")
}

// Plays beats until the log has this many entries, or the night ends. None may go by unseen.
fn watch(edit app: App, entries: Size) {
  for _ in 0..2000 {
    seen = app.game.log.size
    if seen == entries or app.game.phase is not :night { return }
    app.next_beat()
    expect app.game.log.size <= seen + 1
  }

  panic("the night stood still")
}

fn skipped(take game: Game) -> Game {
  game.finish_night()
  game
}

test "a night is the same whether it's watched, skipped, or skipped partway" (
  seed: Seed,
  player_seed: u8,
) {
  var app = App.new(seed), rng = random.new(player_seed)
  while app.game.phase is not :over {
    while app.game.phase is :evening {
      move = random_move(app.game, edit rng)
      make_move(edit app.game, move)
    }

    morning = skipped(app.game)
    var player = Player.new(app)
    watch(edit player.app, rng.between(app.game.log.size, morning.log.size))
    _ = player.press(" ")
    expect player.app.game == morning

    watch(edit app, morning.log.size + 1)
    expect app.game == morning
    app.game.leave_morning()
  }
}

test "every night of the week plays by itself" {
  var player = playing([boat("Wren")])
  for night in 0..7 {
    _ = player.press(" ")
    for _ in 0..20 {
      player.session.advance(beat_time)
      _ = player.press("")
    }

    expect player.app.game.phase is :morning and player.app.game.log.size == night + 1
    _ = player.press("\r")
  }
}
