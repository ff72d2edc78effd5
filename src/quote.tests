import random
import ./app { App }
import ./arrivals { Seed, schedule }
import ./boat as boats { Boat }
import ./game { Game }
import ./keyboard { Player, down }
import ./players { keys_for, random_move }
import ./reading { advice_on }
import ./samples { Visit, boat, tie_outside, week_of }

test "a quote counts the crews outside her, who cross her deck and may be woken as she leaves" {
  lineup = [boat("A", earliest: 4), boat("B", crew: :band)]
  expect quote(lineup, 0, 0, []) == Quote { least: 7, most: 9, risks_thanks: [true, true] }
  expect quote(lineup, 0, 0, ["B"]) == Quote { least: 6, most: 8, risks_thanks: [true, false] }
}

test "between two boats, her cheapest hour may be in the middle of her window" {
  // If A goes at 7, she costs 2 by leaving at 6, 1 at 7, and 2 at 8, when she keeps back her
  // thanks.
  lineup = [boat("A", earliest: 5), boat("B", earliest: 6), boat("C")]
  expect quote(lineup, 1, 0, []) == Quote { least: 1, most: 6, risks_thanks: [false, true, false] }
}

// The rest hold the quote on the screen up to the goodwill that the berth then costs in real play.
// None of them calls the forecast.

type Inside = Size where it <= 4

// The longest names that a week can have, so that the advice is as wide as it gets.
const long_names = ["Clementine", "Elbow Room", "Marguerite", "Sea Biscuit", "Tern Again"]

// Ties the boats up at the Pierhead, the first few on Monday and the rest on Tuesday, and stops
// with the last one still waiting. Returns none if the player is dismissed before that.
fn facing_the_last(visitors: [Boat], on_monday: Size) -> Game? {
  var game = week_of(visitors[..on_monday] + [boat("Mon")], visitors[on_monday..])
  for _ in 0..on_monday { tie_outside(edit game, 0, :pierhead) }
  game.send_away(0)
  game.finish_night()
  game.leave_morning()
  if game.phase is :over { return none }

  while game.queue.size > 1 { tie_outside(edit game, 0, :pierhead) }
  game
}

// Plays on until the harbor is empty. Returns none if the player is dismissed before that.
fn with_no_more_boats(take game: Game) -> Game? {
  loop {
    while game.phase is :evening { game.send_away(0) }
    game.finish_night()
    if game.rafts.all(raft => raft.boats.is_empty()) { return game }
    game.leave_morning()
    if game.phase is :over { return none }
  }
}

fn gave_thanks(game: Game, name: Str) -> Bool {
  game.log.any(entry => entry.gives_thanks and entry.event.mover().name == name)
}

// The goodwill that's lost by tying the waiting boat this far inside the Pierhead's raft and not at
// the empty Slipway, and the crews whose thanks are lost.
fn played_cost(game: Game, steps_in: Size) -> (Int, List<Str>)? {
  var rafted = copy game, alone = copy game
  rafted.tie_up(0, :pierhead, game.raft(:pierhead).boats.size - steps_in) catch e {
    panic("the Pierhead refused: {e}")
  }

  tie_outside(edit alone, 0, :slipway) catch e { panic("the Slipway refused: {e}") }
  (here, apart) = (try with_no_more_boats(rafted), try with_no_more_boats(alone))
  (
    apart.goodwill() - here.goodwill(),
    long_names.filter(name => gave_thanks(apart, name) and not gave_thanks(here, name)),
  )
}

test "a quote is the least and the most that the berth can cost, and names the thanks at stake" (
  visits: [Visit; 5],
  early_arrivals: Inside,
) {
  inside = each(0..5)
  presses = each(0..=inside)
  on_monday = min(early_arrivals, inside)
  given = List.filled_by(inside + 1, at => {
    visits[at].boat(long_names[at], arrives: if at < on_monday { 0 } else { 1 })
  })

  // Try every hour that's still to come. A boat that left on Tuesday morning keeps its own.
  var costs = List<Int>(), at_stake = Set<Text>()
  staying = List.filled_by(given.size, at => at).filter(at => given[at].last_night > 0)
  steps_in = min(presses, staying.size - 1)
  for delays in 0..3.pow(staying.size) {
    var real = copy given
    for digit, at in staying { real[at].delay = delays / 3.pow(digit) % 3 }

    (cost, lost_thanks) =
      played_cost(facing_the_last(real, on_monday) else return, steps_in) else return
    costs.push(cost)
    for name in lost_thanks { at_stake.add(name) }
  }

  (least, most) = (costs.min() else panic("none played"), costs.max() else panic("none played"))
  range = if least < most { "{least}-{most}" } else { "{most}" }
  game = facing_the_last(given, on_monday) else panic("these hours were played above")
  var player = Player.new(App { seed: 1, game })
  screen = player.press("4" + "i".repeat(presses))
  price = if steps_in > 0 { ", ${10 * steps_in}" } else { "" }
  expect screen.contains(
    if most == 0 { "▲ all quiet{price} ▲" } else { "▲ costs {range}{price} ▲" }
  )

  about_thanks = screen.lines().filter(line => line.lower_ascii().contains("thanks")).join(" ")
  for name in long_names { expect about_thanks.contains(name) == at_stake.has(name) }
  expect not screen.contains("…")
}

// The least and the most that the selected raft's caption says it will cost.
fn quote_on(screen: Str) -> (Int, Int) {
  caption = screen.split_text("▲").list()[1].cut(',').0.trim()
  if caption == "all quiet" { return (0, 0) }

  (least, most) = caption.trim_prefix("costs ").cut('-')
  (least.to_int() else panic("no number"), (most else least).to_int() else panic("no number"))
}

test "a berth costs what the forecast said, at any point in a week" (seed: Seed, player_seed: u8) {
  var player = Player.new(App.new(seed)), rng = random.new(player_seed)
  while player.app.game.phase is not :over {
    while player.app.game.phase is :evening {
      move = random_move(player.app.game, edit rng) else {
        _ = player.press("x")
        continue
      }

      (least, most) =
        quote_on(player.press(down.repeat(move.choice) + keys_for(player.app.game, move)))
      var without = copy player.app.game
      without.send_away(move.choice)
      _ = player.press(" ")

      // There may be no empty raft. In one, the boat would have added just its own thanks.
      here = with_no_more_boats(player.app.game) else continue
      away = with_no_more_boats(without) else continue
      expect least <= away.goodwill() + 1 - here.goodwill() <= most
    }

    _ = player.press(" \r")
  }
}

test "the quote counts the thanks that woken crews keep back" {
  var player = Player.new(App.new(6))
  expect player.press("4").contains("▲ all quiet ▲") and player.press(" ").contains("▲ all quiet ▲")
  screen = player.press(" ")

  (berth, goodwill) = each(("4", 25), ("3", 33))
  _ = player.press("{berth} xx \r")
  morning = player.sleep()
  expect morning.contains("Wednesday morning") and player.app.game.goodwill() == goodwill
  expect screen.contains("▲ costs 8 ▲")
  expect advice_on(screen).last() == "Thanks at stake: Quahog, Walrus."
}

// Expects this caption at the Pierhead and this advice, after these keys in this week.
fn check_quote(week: Seed, keys: Str, caption: Str, lines: [Text]) {
  var player = Player.new(App.new(week))
  screen = player.press("4{keys}")
  expect screen.contains("▲ {caption} ▲") and advice_on(screen) == lines
}

test "the newcomer's own thanks count too" {
  check_quote(11, " ", "costs 0-2", [
    "Dunlin leaves Tue 7-9am and may wake Calypso (costs 0-1).",
    "Thanks at stake: Calypso.",
  ])
}

test "a crew that another boat wakes anyway has no thanks to lose" {
  check_quote(199, " ", "costs 4", [
    "Daydream's crew crosses at 12am and wakes Fulmar (costs 3).",
    "Thanks at stake: Fulmar.",
  ])
  check_quote(199, "  ", "costs 4", [
    "Harriet's crew crosses at 1am and wakes Fulmar (costs 2).",
    "Harriet's crew crosses at 1am and wakes Daydream (costs 1).",
    "Thanks at stake: Daydream.",
  ])
}

test "the sleep and the thanks are counted at the same hours" {
  check_quote(129, "  ", "costs 4-8", [
    "Puffin leaves Wed 5-7am and may wake Marguerite (costs 0-3).",
    "Marguerite's crew crosses at 11pm and wakes Gladys (costs 4).",
    "Thanks at stake: Gladys, Marguerite.",
  ])
}

test "a crew that was woken on an earlier night has no thanks to lose" {
  to_tuesday = "  xxx \r"
  check_quote(3, to_tuesday, "costs 8-10", [
    "Grebe's crew crosses at 1am and wakes Overdraft (costs 6).",
    "Overdraft leaves Thu 5-7am and wakes Grebe (costs 1-3).",
    "Thanks at stake: Grebe.",
  ])
  check_quote(3, to_tuesday + down, "costs 1", [
    "Daydream's crew crosses at 11pm and wakes Overdraft (costs 1).",
  ])
  check_quote(3, to_tuesday + down + down, "all quiet", [
    "Nimbus wouldn't wake anyone who's here now, or be woken by them.",
  ])
}

// Tern Again's cost in week 121, if she and Elbow Room leave at these hours.
fn cost_in_week_121(elbow_room: Int, tern_again: Int) -> Int {
  var evenings = schedule(121)
  evenings[0][0].delay = elbow_room - evenings[0][0].earliest
  evenings[0][2].delay = tern_again - evenings[0][2].earliest
  goodwills = ["3", "4"].map(raft => {
    var player = Player.new(App { seed: 121, game: Game.new(evenings) })
    _ = player.press("4  {raft} ")
    _ = player.finish_week()
    player.app.game.goodwill()
  })

  goodwills[0] - goodwills[1]
}

test "her cheapest hour may be neither her first nor her last" {
  expect cost_in_week_121(7, 7) == 1 and cost_in_week_121(7, 6) > 1 and cost_in_week_121(7, 8) > 1
}
