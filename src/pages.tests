// The logbook's page, and the keys that close a page or a report. One of those that's pressed once
// too often mustn't spoil the week.
import extra/tui { Event }
import ./arrivals { Seed }
import ./game { Berth }
import ./keyboard { Player, down, four_boats, playing, up }
import ./reading { page_on }
import ./samples { boat }

test "the logbook has every night so far, and pauses this one" {
  var player = playing([boat("Wren")])
  expect player.press("l").contains("Nothing has happened yet.")

  screen = player.press("l  \r  \r l")
  rows = ["Wren leaves", "Tuesday night"].map(
    text => page_on(screen).find_where(row => row.contains(text))
  )
  expect rows == [1, 2]
  for _ in 0..20 {
    player.session.advance(1s)
    expect player.press("") == screen
  }
}

test "the arrows reach the start of a long log and its end, in the morning and in the logbook" {
  revelers = ["B", "C", "D", "E"].map(name => boat(name, crew: :revelers, earliest: 5))
  others = [boat("F"), boat("G", crew: :band), boat("H", crew: :revelers)]
  var player = playing([boat("A", earliest: 4)] + revelers + others)
  (first, last) = ("G's crew comes home", "F leaves")
  _ = player.press("     2    " + each("", "l"))

  top = player.press(up.repeat(30))
  expect top.contains(first) and not top.contains(last)
  bottom = player.press(down.repeat(30))
  expect bottom.contains(last) and not bottom.contains(first)
}

test "Esc and Enter close any page, Space doesn't, and none of them makes a move" {
  var player = four_boats()
  harbor = player.press(" ")
  page = player.press(each("?", "l", "q"))
  expect page != harbor and player.press(" ") == page
  expect player.press(each("\x1b", "\r")) == harbor and not player.session.has_quit()
}

test "a second Enter on the morning's report or the logbook deals with no boat" {
  var player = Player.new(App.new(53))

  // Tuesday's first boat only fits the Pierhead, so try with that left selected too.
  report = player.press(" {each("1", "4")}xxxx ")
  expect report.contains("Tuesday morning") and player.press(" ") == report

  var tuesday = copy player.app.game
  tuesday.leave_morning()
  expect player.press("\r\r").contains("Tuesday evening") and player.app.game == tuesday
  expect player.press("l\r\r").contains("Waiting") and player.app.game == tuesday
}

fn Player.send(edit self, event: Event) {
  @session.send_event(event)
  _ = @press("")
}

fn is_facing_a_boat(app: App) -> Bool { app.page is none and app.game.phase is :evening }

// Whichever keys lead from the player's screen to an evening's, none may then deal with a boat.
fn check_closing_keys(player: Player) {
  var closing_keys = 0
  for event in player.session.active_events() {
    var trial = copy player
    trial.send(event)
    if not is_facing_a_boat(trial.app) { continue }

    closing_keys += 1
    evening = copy trial.app.game
    for berth in Berth.all {
      trial.app.berth = berth
      trial.send(event)
      expect trial.app.game == evening
    }
  }

  expect closing_keys > 0
}

test "no key that closes a page or a report also places a boat or sends one away" (seed: Seed) {
  var player = Player.new(App.new(seed))
  _ = player.press("x")
  for page in Page.all {
    var reader = copy player
    reader.app.page = page
    _ = reader.press("")
    check_closing_keys(reader)
  }

  // Each morning's report leads to an evening, until Sunday's leads to the final accounts.
  for night in 0..7 {
    _ = player.sleep()
    if night < 6 { check_closing_keys(player) }
    _ = player.press("\r")
  }

  check_closing_keys(player)
}
