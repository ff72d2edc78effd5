// A key that's pressed once too often, or by mistake, mustn't spoil the week.
import extra/tui { Event }
import ./app { App, Page }
import ./arrivals { Seed }
import ./game { Berth }
import ./keyboard { Player }
import ./samples { names }

test "a second Enter on the morning's report or the logbook deals with no boat" {
  var player = Player.new(App.new(53))

  // Tuesday's first boat only fits the Pierhead, so try with that left selected too.
  report = player.press(" {each("1", "4")}xxxx ")
  expect report.contains("Tuesday morning") and player.press(" ") == report

  var tuesday = copy player.app.game
  tuesday.leave_morning()
  expect player.press("\r\r").contains("Tuesday evening") and player.app.game == tuesday
  expect player.press("l\r\r").contains("Waiting") and player.app.game == tuesday
}

fn Player.send(edit self, event: Event) {
  @session.send_event(event)
  _ = @press("")
}

fn is_facing_a_boat(app: App) -> Bool { app.page is none and app.game.phase is :evening }

// Whichever keys lead from the player's screen to an evening's, none may then deal with a boat.
fn check_closing_keys(player: Player) {
  var closing_keys = 0
  for event in player.session.active_events() {
    var trial = copy player
    trial.send(event)
    if not is_facing_a_boat(trial.app) { continue }

    closing_keys += 1
    evening = copy trial.app.game
    for berth in Berth.all {
      trial.app.berth = berth
      trial.send(event)
      expect trial.app.game == evening
    }
  }

  expect closing_keys > 0
}

test "no key that closes a page or a report also places a boat or sends one away" (seed: Seed) {
  var player = Player.new(App.new(seed))
  _ = player.press("x")
  for page in Page.all {
    var reader = copy player
    reader.app.page = page
    _ = reader.press("")
    check_closing_keys(reader)
  }

  // Each morning's report leads to an evening, until Sunday's leads to the final accounts.
  for night in 0..7 {
    _ = player.press("x".repeat(player.app.game.queue.size) + " ")
    if night < 6 { check_closing_keys(player) }
    _ = player.press("\r")
  }

  check_closing_keys(player)
}

test "q asks first in a small terminal too, and the question outlasts it" {
  var player = Player.new(App.new(11))
  harbor = player.press("4 ")
  expect names(player.app.game.raft(:pierhead).boats) == "Dunlin"

  player.session.resize((40, 10))
  notice = player.press("")
  expect player.press("q").contains("Give up this week?") and not player.session.has_quit()
  expect player.press(each("n", "\x1b", "\r")) == notice

  _ = player.press("q")
  player.session.resize((80, 24))
  expect player.press("").contains("Give up this week? It isn't saved, but week 11")
  expect player.press("n") == harbor and not player.session.has_quit()
}

test "q asks, and y answers, even where no words fit" {
  var player = Player.new(App.new(11))
  _ = player.press("4 ")
  player.session.resize(each((1, 1), (0, 0)))
  _ = player.press("q")
  expect not player.session.has_quit()
  _ = player.press("ny")
  expect not player.session.has_quit()
  _ = player.press("qy")
  expect player.session.has_quit()
}

test "q quits at once at any size, if no boat has been dealt with" {
  var player = Player.new(App.new(11))
  player.session.resize(each((1, 1), (40, 10), (80, 24)))
  _ = player.press("q")
  expect player.session.has_quit()
}
