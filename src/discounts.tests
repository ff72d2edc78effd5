// The $10 that comes off a night's fee for a boat that was shifted.
import random
import ./app { App }
import ./arrivals { Seed }
import ./game { Discount, starting_goodwill }
import ./keyboard { Player, at_the_pierhead, down, playing, up }
import ./players { keys_for, random_move }
import ./reading {
  advice_on, caption_row_on, check_accounts, check_morning, check_offer, morning_log_on, names_at,
  page_on, tally_on,
}
import ./samples { boat, week_of }

test "a shifted boat gets $10 off at nightfall, once a night, and is no less rested" {
  var game = week_of([boat("A", last_night: 1), boat("B"), boat("C")], [boat("D", last_night: 1)])
  game.tie_up(0, :slipway, 0)
  expect game.price(:slipway, 1) == 0 and game.price(:slipway, 0) == 10
  game.tie_up(0, :slipway, 0)
  expect game.price(:slipway, 1) == 0 and game.price(:slipway, 0) == 10 and game.fees == 0
  game.tie_up(0, :slipway, 1)
  expect game.fees == 3 * 20 - 10
  expect game.discounts_given(0) == [Discount { shifted: "A", arrival: "B" }]

  game.finish_night()
  game.leave_morning()
  game.tie_up(0, :slipway, 0)
  game.finish_night()
  expect game.fees == 5 * 20 - 2 * 10 and game.goodwill() == starting_goodwill + 4
}

test "a boat that's refused brings nobody a discount" {
  var game = week_of([boat("A"), boat("B", draft: 15)])
  game.tie_up(0, :slipway, 0)
  expect game.tie_up(0, :slipway, 0) fails :too_shallow
  game.send_away(0)
  expect game.fees == 20
}

test "a discount is in the logbook from nightfall, and not before" {
  var player = playing([boat("Wren"), boat("Mabel", :barge), boat("Eider")])
  expect player.press("  l").contains("Nothing has happened yet.")
  expect page_on(player.press("lxl"))[..2]
    == [" Monday night", " dusk Wren gets $10 off, for being shifted to let Mabel in."]
}

test "a heavy boat goes against the dock, and the one outside her gets $10 off" {
  var player = at_the_pierhead(28)
  screen = player.press(" ")
  check_offer(screen, "[Lapwing], Doris", "costs 7-9, $10")
  expect caption_row_on(screen).trim().starts_with("too shallow")
  expect advice_on(screen) == [
    "Doris's crew crosses at 12am and wakes Lapwing (costs 3).",
    "Lapwing leaves Tue 4-6am and wakes Doris (costs 2-4).",
    "Thanks at stake: Lapwing, Doris.",
  ]

  _ = player.press(" ")
  morning = player.sleep()
  check_morning(morning, "Tuesday", 50, 24)
  expect morning_log_on(morning)[0]
    == " dusk Doris gets $10 off, for being shifted to let Lapwing in."
  expect tally_on(morning) == " 2 complaints (-6)."
}

test "a boat gets one discount a night, and another if she's shifted on a later one" {
  var player = at_the_pierhead(70)
  check_offer(player.press(" "), "[Vesper], Harriet", "costs 3-5, $10")
  check_offer(player.press(" "), "Vesper, [Merganser], Harriet", "costs 2-8")
  _ = player.press(" ")
  check_morning(player.sleep(), "Tuesday", 90, 27)
  expect player.press(up.repeat(9)).lines().filter(line => line.contains("$10 off"))
    == [" dusk Harriet gets $10 off, for being shifted to let Vesper in."]

  tuesday = player.press("\r")
  expect names_at(tuesday, :pierhead).ends_with("[Saffron], Harriet")
    and tuesday.contains("▲ costs 2, $10 ▲")
  _ = player.press(" ")
  check_morning(player.sleep(), "Wednesday", 145, 26)

  accounts = player.finish_week()
  check_accounts(accounts, 190, 26, 320)
  expect accounts.contains("$20 went in discounts.")
}

test "tying to the outside costs no dollars, and the accounts say nothing of discounts" {
  var player = at_the_pierhead(6)
  check_offer(player.press("  "), "Quahog, Walrus, [Tern Again]", "costs 8")
  _ = player.press(" xx \r")
  check_morning(player.sleep(), "Wednesday", 160, 25)

  accounts = player.finish_week()
  expect accounts.contains("Score") and not accounts.contains("discount")
}

// The dollars under the selected raft.
fn price_on(screen: Str) -> Int {
  dollars = screen.split_text("▲").list()[1].cut('$').1 else return 0
  dollars.trim().to_int() else panic("no number")
}

test "a night's discounts are the dollars that I was shown" (seed: Seed, player_seed: u8) {
  var player = Player.new(App.new(seed)), rng = random.new(player_seed)
  while player.app.game.phase is not :over {
    var shown = 0
    fees_before = player.app.game.fees
    while player.app.game.phase is :evening {
      move = random_move(player.app.game, edit rng) else {
        _ = player.press("x")
        continue
      }

      shown += price_on(player.press(down.repeat(move.choice) + keys_for(player.app.game, move)))
      _ = player.press(" ")
    }

    tied_up = player.app.game.rafts.flat_map(raft => raft.boats)
    expect player.app.game.fees == fees_before + tied_up.sum(each => each.kind.fee) - shown
    expect shown <= 10 * tied_up.size
    _ = player.press(" \r")
  }
}
