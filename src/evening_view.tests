// Holds the advice about a berth up to what then happens there.
import ./arrivals { Seed }
import ./keyboard { Player, down, playing }
import ./reading { advice_on, caption_row_on, keys_on }
import ./samples { Visit, boats_of }

// The sleep that one boat cost another's crew.
fn lost_to(game: Game, waker: Str, sleeper: Str) -> Int {
  game.log.sum(entry => entry.event.complaints.sum(complaint => {
    is_theirs =
      entry.event.mover().name == waker and entry.event.boats[complaint.place].name == sleeper
    if is_theirs { complaint.hours_lost } else { 0 }
  }))
}

// The least and the most sleep that the advice says one boat will cost another's crew. The first
// boat in a line wakes the second, and if there's a second figure, it's for the other way around.
fn advised(lines: [Text], waker: Str, sleeper: Str) -> (Int, Int) {
  for line in lines {
    if not line.contains(waker) or not line.contains(sleeper) { continue }

    figure = line.split('(').get(if line.starts_with(waker) { 1 } else { 2 }) else continue
    (low, high) = figure.cut(')').0.trim_prefix("costs ").cut('-')
    return (
      low.to_int() else panic("{line} has no number"),
      (high else low).to_int() else panic("{line} has no number"),
    )
  }

  (0, 0)
}

// The line about thanks is held up to real play in quotes.tests.
test "every line of advice about sleep comes true" (visits: [Visit; 5]) {
  size = each(0..5)
  steps_in = each(0..=size)
  raft = boats_of(visits[..=size])

  var player = playing(raft)
  screen = player.press(" ".repeat(size) + "i".repeat(steps_in))
  lines = advice_on(screen).filter(line => not line.starts_with("Thanks at stake: "))
  expect not lines.is_empty()

  // Play both nights, unless the first one ends the week.
  _ = player.press("  \rx ")
  newcomer = raft[size].name
  for other in raft[..size] {
    for (waker, sleeper) in [(newcomer, other.name), (other.name, newcomer)] {
      (least, most) = advised(lines, waker, sleeper)
      lost = lost_to(player.app.game, waker, sleeper)
      expect lost <= most
      if player.app.game.phase is not :over { expect lost >= least }
    }
  }
}

test "the quote counts the thanks that woken crews keep back" {
  var player = Player.new(App.new(6))
  expect player.press("4").contains("▲ all quiet ▲") and player.press(" ").contains("▲ all quiet ▲")
  screen = player.press(" ")

  (berth, goodwill) = each(("4", 25), ("3", 33))
  _ = player.press("{berth} xx \r")
  morning = player.sleep()
  expect morning.contains("Wednesday morning") and player.app.game.goodwill() == goodwill
  expect screen.contains("▲ costs 8 ▲")
  expect advice_on(screen).last() == "Thanks at stake: Quahog, Walrus."
}

// Expects this verdict at the Pierhead and this advice, after these keys in this week.
fn check_quote(week: Seed, keys: Str, quote: Str, lines: [Text]) {
  var player = Player.new(App.new(week))
  screen = player.press("4{keys}")
  expect screen.contains("▲ {quote} ▲") and advice_on(screen) == lines
}

test "the newcomer's own thanks count too" {
  check_quote(11, " ", "costs 0-2", [
    "Dunlin leaves Tue 7-9am and may wake Calypso (costs 0-1).",
    "Thanks at stake: Calypso.",
  ])
}

test "a crew that another boat wakes anyway has no thanks to lose" {
  check_quote(199, " ", "costs 4", [
    "Daydream's crew crosses at 12am and wakes Fulmar (costs 3).",
    "Thanks at stake: Fulmar.",
  ])
  check_quote(199, "  ", "costs 4", [
    "Harriet's crew crosses at 1am and wakes Fulmar (costs 2).",
    "Harriet's crew crosses at 1am and wakes Daydream (costs 1).",
    "Thanks at stake: Daydream.",
  ])
}

test "the sleep and the thanks are counted at the same hours" {
  check_quote(129, "  ", "costs 4-8", [
    "Puffin leaves Wed 5-7am and may wake Marguerite (costs 0-3).",
    "Marguerite's crew crosses at 11pm and wakes Gladys (costs 4).",
    "Thanks at stake: Gladys, Marguerite.",
  ])
}

test "a crew that was woken on an earlier night has no thanks to lose" {
  to_tuesday = "  xxx \r"
  check_quote(3, to_tuesday, "costs 8-10", [
    "Grebe's crew crosses at 1am and wakes Overdraft (costs 6).",
    "Overdraft leaves Thu 5-7am and wakes Grebe (costs 1-3).",
    "Thanks at stake: Grebe.",
  ])
  check_quote(3, to_tuesday + down, "costs 1", [
    "Daydream's crew crosses at 11pm and wakes Overdraft (costs 1).",
  ])
  check_quote(3, to_tuesday + down + down, "all quiet", [
    "Nimbus wouldn't wake anyone who's here now, or be woken by them.",
  ])
}

test "all of the advice shows, with four boats inside and the longest names" {
  inside = ["Clementine", "Elbow Room", "Marguerite", "Sea Biscuit"]
  var player = playing(
    inside.map(name => samples.boat(name, last_night: 2, earliest: 4))
      + [samples.boat("Tern Again", crew: :revelers, last_night: 2, earliest: 4)]
      + ["A", "B", "C"].map(name => samples.boat(name))
  )

  screen = player.press("    ")
  expect screen.contains("and 1 more on the way in") and keys_on(screen).contains("q quit")
  expect advice_on(screen)
    == inside.map(
      name => "Tern Again's crossing wakes {name} (12), who may wake them leaving (0-4)."
    ) + ["Thanks at stake: Clementine, Elbow Room, Marguerite, Sea Biscuit, Tern Again."]
}

test "the dearest berth's quote and price show in full, with four boats outside" {
  outside = ["Clementine", "Elbow Room", "Marguerite", "Sea Biscuit"]
  var player = playing(
    outside.map(name => samples.boat(name, crew: :revelers, last_night: 2))
      + [samples.boat("Tern Again", :barge, last_night: 2, earliest: 4)]
  )

  screen = player.press("    ")
  expect caption_row_on(screen).starts_with("▲ costs 61-69, $40 ▲")
  expect advice_on(screen)
    == outside.map(name => "{name}'s crossing wakes Tern Again (12), who wakes them leaving (2-4).")
      + ["Thanks at stake: Tern Again, Clementine, Elbow Room, Marguerite, Sea Biscuit."]
}
