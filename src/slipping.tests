// Boats slipped into the Pierhead's raft in real weeks, played by key at 80 by 24.
import ./app { App }
import ./arrivals { Seed, schedule }
import ./game { Game }
import ./keyboard { Player, at_the_pierhead, up }
import ./reading {
  advice_on, caption_row_on, check_accounts, check_morning, morning_log_on, names_at, tally_on,
}
import ./samples { names }

fn check_offer(screen: Str, boats: Str, caption: Str) {
  expect names_at(screen, :pierhead) == boats and screen.contains("▲ {caption} ▲")
}

test "a heavy boat goes against the dock, and the one outside her gets $10 off" {
  var player = at_the_pierhead(28)
  screen = player.press(" ")
  check_offer(screen, "[Lapwing], Doris", "costs 7-9, $10")
  expect caption_row_on(screen).trim().starts_with("too shallow")
  expect advice_on(screen) == [
    "Doris's crew crosses at 12am and wakes Lapwing (costs 3).",
    "Lapwing leaves Tue 4-6am and wakes Doris (costs 2-4).",
    "Thanks at stake: Lapwing, Doris.",
  ]

  _ = player.press(" ")
  morning = player.sleep()
  check_morning(morning, "Tuesday", 50, 24)
  expect morning_log_on(morning)[0]
    == " dusk Doris gets $10 off, for being shifted to let Lapwing in."
  expect tally_on(morning) == " 2 complaints (-6)."
}

test "between a heavier boat and a lighter one, she has just one place" {
  var player = at_the_pierhead(121)
  screen = player.press("  ")
  check_offer(screen, "Elbow Room, [Tern Again], Juniper", "costs 1-6, $10")
  expect advice_on(screen).last() == "Thanks at stake: Tern Again."
  expect player.press("i") == screen and player.press("o") == screen
}

// Tern Again's cost in week 121, if she and Elbow Room leave at these hours.
fn played_cost(elbow_room: Int, tern_again: Int) -> Int {
  var evenings = schedule(121)
  evenings[0][0].delay = elbow_room - evenings[0][0].earliest
  evenings[0][2].delay = tern_again - evenings[0][2].earliest
  goodwills = ["3", "4"].map(raft => {
    var player = Player.new(App { seed: 121, game: Game.new(evenings) })
    _ = player.press("4  {raft} ")
    _ = player.finish_week()
    player.app.game.goodwill()
  })

  goodwills[0] - goodwills[1]
}

test "her cheapest hour may be neither her first nor her last" {
  expect played_cost(7, 7) == 1 and played_cost(7, 6) > 1 and played_cost(7, 8) > 1
}

test "she can buy a quiet night by slipping inside a boat of her own weight" {
  var player = at_the_pierhead(53)
  outside = player.press(" ")
  check_offer(outside, "Yonder, [Calypso]", "costs 4")
  inside = player.press("i")
  check_offer(inside, "[Calypso], Yonder", "all quiet, $10")
  expect player.press("i") == inside and player.press("ll") == inside
  expect player.press("34") == outside

  _ = player.press("i ")
  check_morning(player.sleep(), "Tuesday", 50, 31)
}

test "the quote and the price follow i and o" {
  var player = at_the_pierhead(11)
  between = player.press("  {up}")
  check_offer(between, "Dunlin, [Bonito], Calypso", "costs 2-4, $10")
  expect player.press("o") == between
  check_offer(player.press("i"), "[Bonito], Dunlin, Calypso", "all quiet, $20")
  expect player.press("o") == between
}

test "a boat gets one discount a night, and another if she's shifted on a later one" {
  var player = at_the_pierhead(70)
  check_offer(player.press(" "), "[Vesper], Harriet", "costs 3-5, $10")
  check_offer(player.press(" "), "Vesper, [Merganser], Harriet", "costs 2-8")
  _ = player.press(" ")
  check_morning(player.sleep(), "Tuesday", 90, 27)
  expect player.press(up.repeat(9)).lines().filter(line => line.contains("$10 off"))
    == [" dusk Harriet gets $10 off, for being shifted to let Vesper in."]

  tuesday = player.press("\r")
  expect names_at(tuesday, :pierhead).ends_with("[Saffron], Harriet")
    and tuesday.contains("▲ costs 2, $10 ▲")
  _ = player.press(" ")
  check_morning(player.sleep(), "Wednesday", 145, 26)

  accounts = player.finish_week()
  check_accounts(accounts, 190, 26, 320)
  expect accounts.contains("$20 went in discounts.")
}

test "all of the advice shows with four boats outside her" {
  var player = at_the_pierhead(52)
  screen = player.press("    ")
  check_offer(screen, "[Walrus], Kittiwake, Juniper, Bedlam, Zephyr", "costs 7-17, $40")
  expect advice_on(screen) == [
    "Kittiwake's crossing wakes Walrus (1), who may wake them leaving (0-2).",
    "Juniper's crossing wakes Walrus (2), who may wake them leaving (0-2).",
    "Bedlam's crossing wakes Walrus (1), who may wake them leaving (0-2).",
    "Zephyr's crossing wakes Walrus (2), who may wake them leaving (0-2).",
    "Thanks at stake: Walrus, Juniper, Zephyr.",
  ]

  check_morning(player.press("  "), "Tuesday", 115, 17)
  expect names(player.app.game.raft(:pierhead).boats) == "Kittiwake Juniper Bedlam"
}

test "tying to the outside costs no dollars, and the accounts say nothing of discounts" {
  var player = at_the_pierhead(6)
  check_offer(player.press("  "), "Quahog, Walrus, [Tern Again]", "costs 8")
  _ = player.press(" xx \r")
  check_morning(player.sleep(), "Wednesday", 160, 25)

  accounts = player.finish_week()
  expect accounts.contains("Score") and not accounts.contains("discount")
}
