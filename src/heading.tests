import ./app { App }
import ./arrivals { schedule }
import ./boat as boats { Crew }
import ./keyboard { Player, empty_day, keys_in, playing }
import ./reading { heading_on, heading_runs_on, squeezed }
import ./samples { boat, week_41570 }

test "the heading has the day, the fees and the goodwill" {
  var player = playing([
    boat("Mabel", :barge, earliest: 4),
    boat("Wren"),
    boat("Caper", crew: :band),
    boat("Eider"),
  ])
  expect heading_on(player.press(""))
    == " Monday evening       night 1 of 7    Fees $0        Goodwill  30 ██████░░░░░░"
  expect heading_on(player.press("   x "))
    == " Tuesday morning      night 1 of 7    Fees $85       Goodwill  16 ████░░░░░░░░"
}

test "the meter is red at 10 goodwill, and green at 11" {
  (week, goodwill, meter) = each((16, 10, "red: ██"), (24, 11, "green: ███"))
  var player = Player.new(App.new(week))
  morning = player.look(keys_in("4_____") + " ")
  heading = squeezed(heading_on(morning.text()))
  expect heading.starts_with("Tuesday morning") and heading.contains("Goodwill {goodwill} ")

  filled = heading_runs_on(morning).filter(run => run.text.contains("█"))
  expect filled.map(run => "{run.style.color}: {run.text}") == ["{meter}"]
}

fn check_tide_heading(screen: Str, time: Str, fees: Str, meter: Str) {
  parts =
    heading_on(screen).split_text("  ").map(part => "{part.trim()}").filter(part => part != "")
  expect parts == ["{time}", "low tide", "night 6/7", "Fees {fees}", "Goodwill", "{meter}"]
}

test "Saturday's headings keep their parts apart in week 41570" {
  var player = Player.new(App.new(41_570))
  evenings = week_41570.lines()
  check_tide_heading(player.play(evenings[..5]), "Saturday evening", "$1,285", "56 ████████████")
  check_tide_heading(
    player.press(keys_in(evenings[5])),
    "Saturday night",
    "$1,565",
    "56 ████████████",
  )
  check_tide_heading(player.press(" "), "Sunday morning", "$1,565", "61 ████████████")
}

test "the heading has room for the tide beside the longest fees and goodwill" {
  saturday = 5

  // Twenty schooners come on Saturday, and each raft loses 24 hours to crossings and 30 to
  // departures.
  var evenings = schedule(1)
  evenings[saturday] = List.filled_by(20, at => {
    crew: Crew = if at % 5 < 2 { :family } else { :revelers }
    boat("Boat{at}", :schooner, 10, crew, saturday, earliest: 4 + at % 5)
  })

  var player = Player.new(App { seed: 1, game: Game.new(evenings) })
  expect heading_on(player.press(empty_day.repeat(saturday)))
    == " Saturday evening  low tide  night 6/7  Fees $0      Goodwill  30 ██████░░░░░░"
  expect heading_on(player.press("1     2     3     4      "))
    == " Sunday morning    low tide  night 6/7  Fees $1,400  Goodwill -186 ░░░░░░░░░░░░"

  accounts = player.press("\r")
  expect accounts.contains("You're dismissed.") and not accounts.contains("low tide")
}
