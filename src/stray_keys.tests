// A key that's pressed once too often, or by mistake, mustn't spoil the week.
import extra/tui { Event }
import ./app { App, Page }
import ./arrivals { Seed }
import ./game { Berth }
import ./keyboard { Player }

test "a second Enter on the morning's report or the logbook deals with no boat" {
  var player = Player.new(App.new(53))

  // Tuesday's first boat only fits the Pierhead, so try with that left selected too.
  report = player.press(" {each("1", "4")}xxxx ")
  expect report.contains("Tuesday morning") and player.press(" ") == report

  var tuesday = copy player.app.game
  tuesday.leave_morning()
  expect player.press("\r\r").contains("Tuesday evening") and player.app.game == tuesday
  expect player.press("l\r\r").contains("Waiting") and player.app.game == tuesday
}

fn Player.send(edit self, event: Event) {
  @session.send_event(event)
  _ = @press("")
}

fn is_facing_a_boat(app: App) -> Bool { app.page is none and app.game.phase is :evening }

// Whichever keys lead from the player's screen to an evening's, none may then deal with a boat.
fn check_closing_keys(player: Player) {
  var closing_keys = 0
  for event in player.session.active_events() {
    var trial = copy player
    trial.send(event)
    if not is_facing_a_boat(trial.app) { continue }

    closing_keys += 1
    evening = copy trial.app.game
    for berth in Berth.all {
      trial.app.berth = berth
      trial.send(event)
      expect trial.app.game == evening
    }
  }

  expect closing_keys > 0
}

test "no key that closes a page or a report also places a boat or sends one away" (seed: Seed) {
  var player = Player.new(App.new(seed))
  _ = player.press("x")
  for page in Page.all {
    var reader = copy player
    reader.app.page = page
    _ = reader.press("")
    check_closing_keys(reader)
  }

  // Each morning's report leads to an evening, until Sunday's leads to the final accounts.
  for night in 0..7 {
    _ = player.press("x".repeat(player.app.game.queue.size) + " ")
    if night < 6 { check_closing_keys(player) }
    _ = player.press("\r")
  }

  check_closing_keys(player)
}
