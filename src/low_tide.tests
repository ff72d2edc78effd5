// Saturday's low tide in real weeks, played by key at 80 by 24.
import ./app { App }
import ./arrivals { Seed, schedule }
import ./boat { Crew, Night }
import ./game { Game }
import ./keyboard { Player, playing }
import ./samples

const thursday = 3
const friday = 4
const saturday = 5

const usual_signs = " 1 Slipway 1.4m      2 Chandlery 2.0m    3 Fuel dock 2.5m    4 Pierhead 3.2m"
const low_signs = " 1 Slipway 1.1m      2 Chandlery 1.7m    3 Fuel dock 2.2m    4 Pierhead 2.9m"

// Sends the rest of the evening's boats away, and returns the morning's screen.
fn Player.sleep(edit self) -> Text { @press("x".repeat(@app.game.queue.size) + " ") }

// Every boat has been sent away until this evening.
fn on_evening(week: Seed, night: Night) -> Player {
  var player = Player.new(App.new(week))
  for _ in 0..night {
    _ = player.sleep()
    _ = player.press("\r")
  }

  player
}

fn check_tide(screen: Str, is_low: Bool) {
  expect screen.lines()[1] == if is_low { low_signs } else { usual_signs }
  expect screen.lines()[0].contains("low tide") == is_low
}

test "the water is low from Saturday evening through Sunday morning, and at no other time" {
  night = each(0..7)
  var player = on_evening(3, night)
  check_tide(player.press(""), night == saturday)
  check_tide(player.press("x".repeat(player.app.game.queue.size)), night == saturday)
  check_tide(player.press(" "), night == saturday)
}

// The words under each raft, without the marks around the selected one.
fn verdicts(screen: Str) -> List<Text> {
  screen.lines()[12].char_list().chunks(20).map(cell => {
    "{cell.map(char => "{char}").join("").replace("▲", "").trim()}"
  })
}

fn advice_on(screen: Str) -> List<Text> {
  screen.lines()[18..23].map(line => "{line.trim()}").filter(line => not line.is_empty())
}

// Sends boats away until this one is the first that's waiting, and returns that screen.
fn Player.call(edit self, name: Str) -> Text {
  ahead = @app.game.queue.find_where(boat => boat.name == name) else panic("{name} isn't coming")
  @press("x".repeat(ahead))
}

// The selected raft shows no outline, and no key ties her there.
fn Player.check_refused(edit self) {
  (screen, before) = (@press(""), copy @app)
  expect screen.contains("▲ too shallow ▲") and not screen.contains("┌")
  for keys in [" ", "i", " ", "o", " "] { expect @press(keys) == screen and @app == before }
}

test "on Saturday, a raft refuses a boat that draws more than its lower depth" {
  var player = on_evening(3, saturday)
  expect verdicts(player.call("Doris")) == ["too shallow", "too shallow", "all quiet", "all quiet"]
  expect advice_on(player.press("2"))
    == ["Doris draws 1.8m, and there's only 1.7m here at tonight's low tide."]
  player.check_refused()
  expect verdicts(player.call("Pickle")) == ["too shallow", "all quiet", "all quiet", "all quiet"]
}

test "a boat that comes earlier is refused where Saturday's tide would leave her aground" {
  (week, night, name, draft) =
    each((60, thursday, "Sea Biscuit", "1.9m"), (3, friday, "Albatross", "2.0m"))
  var player = on_evening(week, night)
  screen = player.call(name)
  check_tide(screen, false)
  expect verdicts(screen) == ["too shallow", "too shallow", "all quiet", "all quiet"]
  expect advice_on(screen) == ["{name} draws {draft}, and there's only 1.4m here."]
  expect advice_on(player.press("2"))
    == ["{name} draws {draft}, and there'll be only 1.7m here at Saturday's low tide."]
  player.check_refused()
}

test "a boat that no raft could keep afloat through Saturday is offered the way out" {
  var player = playing([samples.boat("Mabel", :schooner, 30, last_night: 6)])
  expect advice_on(player.press("4")) == [
    "Mabel draws 3.0m, and there'll be only 2.9m here at Saturday's low tide.",
    "No raft can take Mabel tonight. Press x to send the boat on.",
  ]
}

test "the heading has room for the tide beside the longest fees and goodwill" {
  // Twenty schooners come on Saturday, and each raft loses 24 hours to crossings and 30 to
  // departures.
  var evenings = schedule(1)
  evenings[saturday] = List.filled_by(20, at => {
    crew: Crew = if at % 5 < 2 { :family } else { :revelers }
    samples.boat("Boat{at}", :schooner, 10, crew, saturday, earliest: 4 + at % 5)
  })

  var player = Player.new(App { seed: 1, game: Game.new(evenings) })
  expect player.press("{"x".repeat(13)} \r".repeat(saturday)).lines()[0]
    == " Saturday evening low tide  night 6 of 7  Fees $0     Goodwill  30 ██████░░░░░░"
  expect player.press("1     2     3     4      ").lines()[0]
    == " Sunday morning   low tide  night 6 of 7  Fees $1,400 Goodwill -186 ░░░░░░░░░░░░"

  accounts = player.press("\r")
  expect accounts.contains("You're dismissed.") and not accounts.contains("low tide")
}
