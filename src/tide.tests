// Saturday's low tide in real weeks, played by key at 80 by 24.
import ./keyboard { Player, on_evening, playing }
import ./reading { advice_on, captions_on, check_accounts, check_morning, heading_on, signs_on }
import ./samples

const thursday = 3
const friday = 4
const saturday = 5
const sunday = 6

const usual_signs = " 1 Slipway 1.4m      2 Chandlery 2.0m    3 Fuel dock 2.5m    4 Pierhead 3.2m"
const low_signs = " 1 Slipway 1.1m      2 Chandlery 1.7m    3 Fuel dock 2.2m    4 Pierhead 2.9m"

fn check_tide(screen: Str, is_low: Bool) {
  expect signs_on(screen) == if is_low { low_signs } else { usual_signs }
  expect heading_on(screen).contains("low tide") == is_low
}

test "the water is low from Saturday evening through Sunday morning, and at no other time" {
  night = each(0..7)
  var player = on_evening(3, night)
  check_tide(player.press(""), night == saturday)
  check_tide(player.press("x".repeat(player.app.game.queue.size)), night == saturday)
  check_tide(player.press(" "), night == saturday)
}

// Sends boats away until this one is the first that's waiting, and returns that screen.
fn Player.call(edit self, name: Str) -> Text {
  ahead = @app.game.queue.find_where(boat => boat.name == name) else panic("{name} isn't coming")
  @press("x".repeat(ahead))
}

// The selected raft shows no outline, and no key ties her there.
fn Player.check_refused(edit self) {
  (screen, before) = (@press(""), copy @app)
  expect screen.contains("▲ too shallow ▲") and not screen.contains("┌")
  for keys in [" ", "i", " ", "o", " "] { expect @press(keys) == screen and @app == before }
}

test "on Saturday, a raft refuses a boat that draws more than its lower depth" {
  var player = on_evening(3, saturday)
  expect captions_on(player.call("Doris"))
    == ["too shallow", "too shallow", "all quiet", "all quiet"]
  expect advice_on(player.press("2"))
    == ["Doris draws 1.8m, and there's only 1.7m here at tonight's low tide."]
  player.check_refused()
  expect captions_on(player.call("Pickle"))
    == ["too shallow", "all quiet", "all quiet", "all quiet"]
}

test "a boat that comes earlier is refused where Saturday's tide would leave her aground" {
  (week, night, name, draft) =
    each((60, thursday, "Sea Biscuit", "1.9m"), (3, friday, "Albatross", "2.0m"))
  var player = on_evening(week, night)
  screen = player.call(name)
  check_tide(screen, false)
  expect captions_on(screen) == ["too shallow", "too shallow", "all quiet", "all quiet"]
  expect advice_on(screen) == ["{name} draws {draft}, and there's only 1.4m here."]
  expect advice_on(player.press("2"))
    == ["{name} draws {draft}, and there'll be only 1.7m here at Saturday's low tide."]
  player.check_refused()
}

test "a boat that no raft could keep afloat through Saturday is offered the way out" {
  var player = playing([samples.boat("Mabel", :schooner, 30, last_night: 6)])
  expect advice_on(player.press("4")) == [
    "Mabel draws 3.0m, and there'll be only 2.9m here at Saturday's low tide.",
    "No raft can take Mabel tonight. Press x to send the boat on.",
  ]
}

// Ties this boat up at the raft with this number, where it has to have this caption.
fn Player.tie(edit self, name: Str, raft: Int, caption: Str = "all quiet") {
  _ = @call(name)
  screen = @press("{raft}")
  expect screen.contains("▲ {caption} ▲") and screen.contains("┌ {name}")
  _ = @press(" ")
}

test "a boat may draw exactly the lower depth, and the tide doesn't wake her" {
  var player = on_evening(21, saturday)
  player.tie("Bluebell", 1)
  morning = player.sleep()
  check_morning(morning, "Sunday", 30, 31)
  check_tide(morning, true)
  check_tide(player.press("\r"), false)
}

test "at low tide the deepest boats fit nowhere" {
  var player = on_evening(21, saturday)
  screen = player.call("Mabel")
  expect captions_on(screen) == ["too shallow", "too shallow", "too shallow", "too shallow"]
  expect advice_on(screen).last() == "No raft can take Mabel tonight. Press x to send the boat on."
  player.tie("Doris", 4)
  check_accounts(player.finish_week(), 140, 31, 295)
}

test "the lower depth holds at every place in a raft" {
  var player = on_evening(11, saturday)
  player.tie("Skylark", 3)
  expect player.press("").contains("► Fulmar")
  player.check_refused()
  player.tie("Driftwood", 3, "all quiet, $10")
  expect samples.names(player.app.game.raft(:fuel_dock).boats) == "Driftwood Skylark"
  check_morning(player.sleep(), "Sunday", 45, 31)
  check_accounts(player.finish_week(), 85, 32, 245)
}

test "a boat that leaves on Saturday morning has the usual depth" {
  var player = on_evening(34, friday)
  player.tie("Eider", 3)
  morning = player.sleep()
  check_morning(morning, "Saturday", 35, 31)
  check_tide(morning, false)
  check_tide(player.press("\r"), true)
}

test "Sunday's arrivals have the usual depths" {
  var player = on_evening(23, sunday)
  player.tie("Overdraft", 4)
  player.tie("Whimbrel", 2)
  check_accounts(player.finish_week(), 105, 32, 265)
}
