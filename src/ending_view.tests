// The final accounts, and the keys that start another week.
import ./arrivals { schedule }
import ./boat as boats { Crew }
import ./keyboard { Player, empty_day, keys_in, playing }
import ./reading {
  accounts_on, check_accounts, check_morning, heading_on, night_log_on, squeezed, tally_on,
}
import ./samples { boat, week_41570 }

test "a finished week is scored, and r deals it again" {
  var player = playing([boat("Wren")])
  screen = player.press("  \r".repeat(7))
  expect screen.contains("names you Deckhand") and screen.contains("thanks from 7 crews")
  expect accounts_on(screen).has("Score 295")

  _ = player.press("r")
  expect player.app.game == App.new(1).game
}

test "the committee gives the rank that the score earned, and names the next" {
  // Four nights of five schooners pay $1,400, and their crews' thanks make 35 goodwill. The two
  // that are sent away would have paid for the next rank.
  schooners = ["A", "B", "C", "D", "E", "F", "G"].map(name => boat(name, :schooner, last_night: 3))
  var player = playing(schooners)
  screen = player.press("4     xx \r" + "x \r".repeat(6))
  expect screen.contains("The committee names you Dockhand.")
  expect screen.contains("A score of 2,000 makes a Berthing Master.")
  expect not screen.contains("still talking")
}

test "a player who runs out of goodwill is dismissed" {
  revelers = ["B", "C", "D", "E"].map(name => boat(name, crew: :revelers))
  var player = playing([boat("A", earliest: 4)] + revelers)
  screen = player.press("      \r")
  expect screen.contains("You're dismissed.") and screen.contains("A's departure at 4am on Tuesday")
  expect player.press("n").contains("Monday evening")
}

test "a morning with exactly no goodwill is a dismissal" {
  var player = Player.new(App.new(211))
  morning = player.press(keys_in("4_____") + " ")
  check_morning(morning, "Tuesday", 135, 0)
  expect tally_on(morning) == " 12 complaints (-30)."

  accounts = player.press("\r")
  expect accounts_on(accounts)[0] == "You're dismissed."
  check_accounts(accounts, 135, 0, 135)
}

test "goodwill may dip below zero in the night, since it's judged only in the morning" {
  var player = Player.new(App.new(212))
  _ = player.play(["4_____", "___xxxx"])
  dusk = squeezed(heading_on(player.press(keys_in("____xxxx"))))
  expect dusk.starts_with("Wednesday night") and dusk.contains("Goodwill 9 ")

  lowest = player.wait_for("Goodwill  -1")
  expect night_log_on(lowest).count(row => row.starts_with("  1am") and row.contains("comes home"))
    == 2

  morning = player.press(" ")
  check_morning(morning, "Thursday", 440, 1)
  for name in ["Idler", "Last Call"] {
    expect morning.contains("{name} leaves well rested, with thanks.")
  }

  evening = heading_on(player.press("\r"))
  expect evening.starts_with(" Thursday evening") and evening.contains("Fees $440 ")
}

test "a dismissal counts goodwill below zero, and says nothing of a goal or the ceiling" {
  var player = Player.new(App.new(41_570))
  accounts = player.play(["4_____", "__xxxxx"])
  expect accounts_on(accounts)[0] == "You're dismissed."
  check_accounts(accounts, 210, -15, 135)
  expect not accounts.contains("A score of") and not accounts.contains("can't score over")
}

test "a Harbor Legend has no goal left" {
  var player = Player.new(App.new(14))
  accounts = accounts_on(player.play([
    "vv1_ vv2_ 2_ v3_ 1_",
    "vv1_ v2_ vv3_ vv1_ vv2_ 4_ 4_",
    "v3_ 1_ v4_ 2_ v1_ vv4_ 2_ x",
    "vv1_ 1_ v3_ v3_ v1i_ v1i_ 2_ x x",
    "2_ v4_ v4_ v3_ v4_ vv4_ vv2_ vv2_ vv1_ 4i_ 3i_",
    "2_ v2_ 4_ vv2_ vv4_ x vv1_ x x vv1i_ x x x",
    "v3_ vv1_ 3_ 4_ vv4i_ vv4i_ x x",
  ]))

  expect accounts[..5] == [
    "The committee names you Harbor Legend.",
    "Somebody is naming a dinghy after you.",
    "Fees 2,665",
    "Goodwill, 49 × 5 245",
    "Score 2,910",
  ]

  expect accounts.has("$150 went in discounts.")
}

test "a week that can't make a Harbormaster says so, and doesn't set that goal" {
  var player = Player.new(App.new(41_570))
  expect accounts_on(player.play(week_41570.lines())) == [
    "The committee names you Berthing Master.",
    "Most of them say that they'll be back.",
    "This week can't score over 2,430, so it makes no Harbormaster.",
    "Fees 1,875",
    "Goodwill, 62 × 5 310",
    "Score 2,185",
    "11 complaints (-15), and thanks from 47 crews (+47).",
    "You sent 4 boats away.",
    "$80 went in discounts.",
    "They're still talking about Plan B's departure at 5am on Saturday.",
  ]
}

test "a goal that's within the ceiling stays, and a rank that just equals it isn't ruled out" {
  (week, ruled_out) = each(
    (331, "This week can't score over 2,660, so it makes no Harbor Legend."),
    (1291, "This week can't score over 2,795, so it makes no Harbor Legend."),
    (267, ""),
    (11, ""),
  )

  var player = Player.new(App.new(week))
  expected: List<Text> = [
    "The committee names you Deckhand.",
    "A restful week, above all for the cash box.",
    "A score of 1,400 makes a Dockhand.",
    ruled_out,
    "Fees 0",
    "Goodwill, 30 × 5 150",
    "Score 150",
    "Not one complaint.",
    "You sent 61 boats away.",
  ]

  expect accounts_on(player.press(empty_day.repeat(7)))
    == expected.filter(line => not line.is_empty())
}

test "the worst crossing is remembered by its own day, before midnight or after" {
  (crew, when) = each((Crew.students, "11pm on Monday"), (Crew.band, "12am on Tuesday"))
  var player = playing([boat("Wren"), boat("Doris", crew: :old_salts), boat("Caper", crew: crew)])
  screen = player.press("    \r" + "x \r".repeat(6))
  expect screen.contains("They're still talking about Caper's crossing at {when}.")
}

test "a crossing later in the week is remembered by that day" {
  var evenings = schedule(1)
  evenings[2] = [boat("Wren", last_night: 2), boat("Caper", crew: :students, last_night: 2)]
  var player = Player.new(App { seed: 1, game: Game.new(evenings) })
  screen = player.press(empty_day.repeat(2) + "   \r" + empty_day.repeat(4))
  expect screen.contains("Caper's crossing at 11pm on Wednesday.")
}

test "r deals the same week again, and n draws another" {
  (key, week) = each(("r", 42), ("n", 907))
  var player = Player.new(App.new(42))
  expect player.press(empty_day.repeat(7)).contains("Week 42")

  if key == "n" { Random.below.answer_next(907) }
  _ = player.press(key)
  expect player.app == App.new(week)
}

test "the logbook opens over the accounts, and a replay starts without the help" {
  var player = Player.new(App.new(331))
  accounts = player.finish_week()
  expect player.press("l").contains("Nothing has happened yet.")
  expect player.press("\r") == accounts

  replay = player.press("r")
  expect heading_on(replay).starts_with(" Monday evening") and replay.contains("Waiting")
  expect not replay.contains("The marina is full")
}
