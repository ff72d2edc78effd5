// Saturday's low tide in real weeks, played by key at 80 by 24.
import ./app { App }
import ./arrivals { Seed }
import ./boat { Night }
import ./keyboard { Player }

const saturday = 5

const usual_signs = " 1 Slipway 1.4m      2 Chandlery 2.0m    3 Fuel dock 2.5m    4 Pierhead 3.2m"
const low_signs = " 1 Slipway 1.1m      2 Chandlery 1.7m    3 Fuel dock 2.2m    4 Pierhead 2.9m"

// Sends the rest of the evening's boats away, and returns the morning's screen.
fn Player.sleep(edit self) -> Text { @press("x".repeat(@app.game.queue.size) + " ") }

// Every boat has been sent away until this evening.
fn on_evening(week: Seed, night: Night) -> Player {
  var player = Player.new(App.new(week))
  for _ in 0..night {
    _ = player.sleep()
    _ = player.press("\r")
  }

  player
}

fn check_tide(screen: Str, is_low: Bool) {
  expect screen.lines()[1] == if is_low { low_signs } else { usual_signs }
}

test "the water is low from Saturday evening through Sunday morning, and at no other time" {
  night = each(0..7)
  var player = on_evening(3, night)
  check_tide(player.press(""), night == saturday)
  check_tide(player.press("x".repeat(player.app.game.queue.size)), night == saturday)
  check_tide(player.press(" "), night == saturday)
}
