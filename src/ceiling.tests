// Real weeks that can't give every rank, played by key at 80 by 24.
import ./app { App }
import ./keyboard { Player, down, empty_day, keys_in }
import ./reading { accounts_on, heading_on }

// An evening to a line.
const week_41570 = """
  2_ vv3_ vv2_ v3_ 2_
  vv1_ 2_ v2_ vv2_ v4_ v4_ 1_
  3_ vv2_ v1_ v1_ v1_ v3_ x x
  3_ 4_ vv2_ 2_ 2_ v3_ v4_ v4_ 3ii_
  2_ 3_ v3_ v3_ vv3_ v3_ vv4_ 1i_ 1i_ 4_ x
  v3_ v1_ 2_ vv4_ 2_ v4_ vv4_ vv3_ vv1i_ vv4_ vv3i_ v1i_ x
  v2_ vv1_ v1i_ v4_ 4_ vv2_ v4i_ 3_
  """

test "a week that can't make a Harbormaster says so, and doesn't set that goal" {
  var player = Player.new(App.new(41_570))
  for evening in week_41570.lines() { _ = player.press(keys_in(evening) + " \r") }
  expect accounts_on(player.press("")) == [
    "The committee names you Berthing Master.",
    "Most of them say that they'll be back.",
    "This week can't score over 2,430, so it makes no Harbormaster.",
    "Fees 1,875",
    "Goodwill, 62 × 5 310",
    "Score 2,185",
    "11 complaints (-15), and thanks from 47 crews (+47).",
    "You sent 4 boats away.",
    "$80 went in discounts.",
    "They're still talking about Plan B's departure at 5am on Saturday.",
  ]
}

test "a goal that's within the ceiling stays, and a rank that just equals it isn't ruled out" {
  (week, ruled_out) = each(
    (331, "This week can't score over 2,660, so it makes no Harbor Legend."),
    (1291, "This week can't score over 2,795, so it makes no Harbor Legend."),
    (267, ""),
    (11, ""),
  )

  var player = Player.new(App.new(week))
  expected: List<Text> = [
    "The committee names you Deckhand.",
    "A restful week, above all for the cash box.",
    "A score of 1,400 makes a Dockhand.",
    ruled_out,
    "Fees 0",
    "Goodwill, 30 × 5 150",
    "Score 150",
    "Not one complaint.",
    "You sent 61 boats away.",
  ]

  expect accounts_on(player.press(empty_day.repeat(7)))
    == expected.filter(line => not line.is_empty())
}

fn check_tide_heading(screen: Str, time: Str, fees: Str, meter: Str) {
  parts =
    heading_on(screen).split_text("  ").map(part => "{part.trim()}").filter(part => part != "")
  expect parts == ["{time}", "low tide", "night 6/7", "Fees {fees}", "Goodwill", "{meter}"]
}

test "Saturday's headings keep their parts apart in week 41570" {
  var player = Player.new(App.new(41_570))
  evenings = week_41570.lines().map(evening => keys_in(evening))
  for keys in evenings[..5] { _ = player.press(keys + " \r") }
  check_tide_heading(player.press(""), "Saturday evening", "$1,285", "56 ████████████")
  check_tide_heading(player.press(evenings[5]), "Saturday night", "$1,565", "56 ████████████")
  check_tide_heading(player.press(" "), "Sunday morning", "$1,565", "61 ████████████")
}
