// The lines that explain the selected raft's caption, held up to what then happens there.
import ./game { Game }
import ./keyboard { at_the_pierhead, playing }
import ./reading { advice_on, caption_row_on, check_morning, check_offer, keys_on }
import ./samples { Visit, boat, boats_of, names }

test "a berth's cost is explained" {
  var player = playing([boat("Wren", earliest: 5), boat("Caper", crew: :band)])
  screen = player.press(" ")
  expect screen.contains("▲ costs 6-8 ▲") and screen.contains("Thanks at stake: Wren, Caper.")
  expect screen.contains("Caper's crew crosses at 12am and wakes Wren (costs 3).")
  expect screen.contains("Wren leaves Tue 5-7am and wakes Caper (costs 1-3).")
}

test "a berth that might cost goodwill isn't called quiet" {
  var player = playing([boat("Wren", earliest: 7), boat("Caper")])
  screen = player.press(" ")
  expect screen.contains("▲ costs 0-2 ▲")
  expect screen.contains("Wren leaves Tue 7-9am and may wake Caper (costs 0-1).")
}

test "a boat that adds no trouble doesn't make a noisy raft sound peaceful" {
  var player = playing([boat("Wren"), boat("Bedlam", crew: :revelers), boat("Eider")])
  advice = player.press("  ")
  expect advice.contains("Eider wouldn't wake anyone who's here now, or be woken by them.")
  expect player.press("  ").contains("Wren: \"Bedlam crossed our deck at 1am")
  expect advice.contains("▲ all quiet ▲") and not advice.contains("Nobody would lose any sleep")
}

test "a boat that no raft can take is offered the way out" {
  var player = playing(["A", "B", "C", "D", "E", "F"].map(name => boat(name, draft: 30)))
  screen = player.press("4     ")
  expect screen.contains("More than 5 boats in a raft would block the fairway.")
  expect screen.contains("No raft can take F tonight. Press x to send the boat on.")
}

// The sleep that one boat cost another's crew.
fn lost_to(game: Game, waker: Str, sleeper: Str) -> Int {
  game.log.sum(entry => entry.event.complaints.sum(complaint => {
    is_theirs =
      entry.event.mover().name == waker and entry.event.boats[complaint.place].name == sleeper
    if is_theirs { complaint.hours_lost } else { 0 }
  }))
}

// The least and the most sleep that the advice says one boat will cost another's crew. The first
// boat in a line wakes the second, and if there's a second figure, it's for the other way around.
fn advised(lines: [Text], waker: Str, sleeper: Str) -> (Int, Int) {
  for line in lines {
    if not line.contains(waker) or not line.contains(sleeper) { continue }

    figure = line.split('(').get(if line.starts_with(waker) { 1 } else { 2 }) else continue
    (low, high) = figure.cut(')').0.trim_prefix("costs ").cut('-')
    return (
      low.to_int() else panic("{line} has no number"),
      (high else low).to_int() else panic("{line} has no number"),
    )
  }

  (0, 0)
}

// The line about thanks is held up to real play in quote.tests.
test "every line of advice about sleep comes true" (visits: [Visit; 5]) {
  size = each(0..5)
  steps_in = each(0..=size)
  visitors = boats_of(visits[..=size])

  var player = playing(visitors)
  screen = player.press(" ".repeat(size) + "i".repeat(steps_in))
  lines = advice_on(screen).filter(line => not line.starts_with("Thanks at stake: "))
  expect not lines.is_empty()

  // Play both nights, unless the first one ends the week.
  _ = player.press("  \rx ")
  newcomer = visitors[size].name
  for other in visitors[..size] {
    for (waker, sleeper) in [(newcomer, other.name), (other.name, newcomer)] {
      (least, most) = advised(lines, waker, sleeper)
      lost = lost_to(player.app.game, waker, sleeper)
      expect lost <= most
      if player.app.game.phase is not :over { expect lost >= least }
    }
  }
}

test "all of the advice shows, with four boats inside and the longest names" {
  inside = ["Clementine", "Elbow Room", "Marguerite", "Sea Biscuit"]
  var player = playing(
    inside.map(name => boat(name, last_night: 2, earliest: 4))
      + [boat("Tern Again", crew: :revelers, last_night: 2, earliest: 4)]
      + ["A", "B", "C"].map(name => boat(name))
  )

  screen = player.press("    ")
  expect screen.contains("and 1 more on the way in") and keys_on(screen).contains("q quit")
  expect advice_on(screen)
    == inside.map(
      name => "Tern Again's crossing wakes {name} (12), who may wake them leaving (0-4)."
    ) + ["Thanks at stake: Clementine, Elbow Room, Marguerite, Sea Biscuit, Tern Again."]
}

test "all of the advice shows with four boats outside her" {
  var player = at_the_pierhead(52)
  screen = player.press("    ")
  check_offer(screen, "[Walrus], Kittiwake, Juniper, Bedlam, Zephyr", "costs 7-17, $40")
  expect advice_on(screen) == [
    "Kittiwake's crossing wakes Walrus (1), who may wake them leaving (0-2).",
    "Juniper's crossing wakes Walrus (2), who may wake them leaving (0-2).",
    "Bedlam's crossing wakes Walrus (1), who may wake them leaving (0-2).",
    "Zephyr's crossing wakes Walrus (2), who may wake them leaving (0-2).",
    "Thanks at stake: Walrus, Juniper, Zephyr.",
  ]

  check_morning(player.press("  "), "Tuesday", 115, 17)
  expect names(player.app.game.raft(:pierhead).boats) == "Kittiwake Juniper Bedlam"
}

test "the dearest berth's quote and price show in full, with four boats outside" {
  outside = ["Clementine", "Elbow Room", "Marguerite", "Sea Biscuit"]
  var player = playing(
    outside.map(name => boat(name, crew: :revelers, last_night: 2))
      + [boat("Tern Again", :barge, last_night: 2, earliest: 4)]
  )

  screen = player.press("    ")
  expect caption_row_on(screen).starts_with("▲ costs 61-69, $40 ▲")
  expect advice_on(screen)
    == outside.map(name => "{name}'s crossing wakes Tern Again (12), who wakes them leaving (2-4).")
      + ["Thanks at stake: Tern Again, Clementine, Elbow Room, Marguerite, Sea Biscuit."]
}
