// Holds the quote on the screen up to the goodwill that the berth then costs in real play. Nothing
// here calls the forecast.
import random
import ./app { App }
import ./arrivals { Seed }
import ./boat as boats { Boat }
import ./game { Game }
import ./keyboard { Player, down }
import ./players { keys_for, random_move }
import ./samples { Visit, boat, tie_outside, week_of }

type Inside = Size where it <= 4

// The longest names that a week can have, so that the advice is as wide as it gets.
const long_names = ["Clementine", "Elbow Room", "Marguerite", "Sea Biscuit", "Tern Again"]

// Ties the boats up at the Pierhead, the first few on Monday and the rest on Tuesday, and stops
// with the last one still waiting. Returns none if the player is dismissed before that.
fn facing_the_last(raft: [Boat], on_monday: Size) -> Game? {
  var game = week_of(raft[..on_monday] + [boat("Mon")], raft[on_monday..])
  for _ in 0..on_monday { tie_outside(edit game, 0, :pierhead) }
  game.send_away(0)
  game.finish_night()
  game.leave_morning()
  if game.phase is :over { return none }

  while game.queue.size > 1 { tie_outside(edit game, 0, :pierhead) }
  game
}

// Plays on until the harbor is empty. Returns none if the player is dismissed before that.
fn with_no_more_boats(take game: Game) -> Game? {
  loop {
    while game.phase is :evening { game.send_away(0) }
    game.finish_night()
    if game.rafts.all(raft => raft.boats.is_empty()) { return game }
    game.leave_morning()
    if game.phase is :over { return none }
  }
}

fn gave_thanks(game: Game, name: Str) -> Bool {
  game.log.any(entry => entry.gives_thanks and entry.event.mover().name == name)
}

// The goodwill that's lost by tying the waiting boat this far inside the Pierhead's raft and not at
// the empty Slipway, and the crews whose thanks are lost.
fn played_cost(game: Game, steps_in: Size) -> (Int, List<Str>)? {
  var rafted = copy game, alone = copy game
  rafted.tie_up(0, :pierhead, game.raft(:pierhead).boats.size - steps_in) catch e {
    panic("the Pierhead refused: {e}")
  }

  tie_outside(edit alone, 0, :slipway) catch e { panic("the Slipway refused: {e}") }
  (here, apart) = (try with_no_more_boats(rafted), try with_no_more_boats(alone))
  (
    apart.goodwill() - here.goodwill(),
    long_names.filter(name => gave_thanks(apart, name) and not gave_thanks(here, name)),
  )
}

test "a quote is the least and the most that the berth can cost, and names the thanks at stake" (
  visits: [Visit; 5],
  early_arrivals: Inside,
) {
  inside = each(0..5)
  presses = each(0..=inside)
  on_monday = min(early_arrivals, inside)
  given = List.filled_by(inside + 1, at => {
    visits[at].boat(long_names[at], arrives: if at < on_monday { 0 } else { 1 })
  })

  // Try every hour that's still to come. A boat that left on Tuesday morning keeps its own.
  var costs = List<Int>(), at_stake = Set<Text>()
  staying = List.filled_by(given.size, at => at).filter(at => given[at].last_night > 0)
  steps_in = min(presses, staying.size - 1)
  for delays in 0..3.pow(staying.size) {
    var real = copy given
    for digit, at in staying { real[at].delay = delays / 3.pow(digit) % 3 }

    (cost, lost_thanks) =
      played_cost(facing_the_last(real, on_monday) else return, steps_in) else return
    costs.push(cost)
    for name in lost_thanks { at_stake.add(name) }
  }

  (least, most) = (costs.min() else panic("none played"), costs.max() else panic("none played"))
  range = if least < most { "{least}-{most}" } else { "{most}" }
  game = facing_the_last(given, on_monday) else panic("these hours were played above")
  var player = Player.new(App { seed: 1, game })
  screen = player.press("4" + "i".repeat(presses))
  price = if steps_in > 0 { ", ${10 * steps_in}" } else { "" }
  expect screen.contains(
    if most == 0 { "▲ all quiet{price} ▲" } else { "▲ costs {range}{price} ▲" }
  )

  about_thanks = screen.lines().filter(line => line.lower_ascii().contains("thanks")).join(" ")
  for name in long_names { expect about_thanks.contains(name) == at_stake.has(name) }
  expect not screen.contains("…")
}

// The least and the most that the selected raft's verdict says it will cost.
fn quote_on(screen: Str) -> (Int, Int) {
  verdict = screen.split_text("▲").list()[1].cut(',').0.trim()
  if verdict == "all quiet" { return (0, 0) }

  (least, most) = verdict.trim_prefix("costs ").cut('-')
  (least.to_int() else panic("no number"), (most else least).to_int() else panic("no number"))
}

test "a berth costs what the forecast said, at any point in a week" (seed: Seed, player_seed: u8) {
  var player = Player.new(App.new(seed)), rng = random.new(player_seed)
  while player.app.game.phase is not :over {
    while player.app.game.phase is :evening {
      move = random_move(player.app.game, edit rng) else {
        _ = player.press("x")
        continue
      }

      (least, most) =
        quote_on(player.press(down.repeat(move.choice) + keys_for(player.app.game, move)))
      var without = copy player.app.game
      without.send_away(move.choice)
      _ = player.press(" ")

      // There may be no empty raft. In one, the boat would have added just its own thanks.
      here = with_no_more_boats(player.app.game) else continue
      away = with_no_more_boats(without) else continue
      expect least <= away.goodwill() + 1 - here.goodwill() <= most
    }

    _ = player.press(" \r")
  }
}
