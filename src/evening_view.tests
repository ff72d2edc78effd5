// Holds the advice about a berth up to what then happens there.
import ./arrivals { Seed }
import ./boat as boats { Crew, Delay, Night, WindowStart }
import ./keyboard { Player, down, playing }
import ./samples

type FirstNights = Night where it <= 1
data Visit { crew: Crew, last_night: FirstNights, earliest: WindowStart, delay: Delay }

// The least and the most that a line of advice says will be lost. That's nothing if it has no cost.
fn quoted(line: Str) -> (Int, Int) {
  var least = 0, most = 0
  for part in line.split_text("(costs ").list()[1..] {
    (low, high) = part.cut(')').0.cut('-')
    least += low.to_int() else panic("{line} has no number")
    most += (high else low).to_int() else panic("{line} has no number")
  }

  (least, most)
}

// The sleep that was lost by one crew because of another, where both are among these boats.
fn lost_among(game: Game, one: [Text], other: [Text]) -> Int {
  game.log.sum(entry => entry.event.complaints.sum(complaint => {
    (mover, guest) = (entry.event.mover().name, entry.event.boats[complaint.place].name)
    is_theirs = (one.has(mover) and other.has(guest)) or (one.has(guest) and other.has(mover))
    if is_theirs { complaint.hours_lost } else { 0 }
  }))
}

// A line that begins with a boat's name is about that boat and the newcomer, and one that begins
// with the newcomer's is about it and all the rest. Any other line speaks for the whole raft.
fn lost_by(line: Str, game: Game, inside: [Text], newcomer: Text) -> Int {
  subject = "{line.cut(' ').0}"
  if inside.has(subject) { return lost_among(game, [subject], [newcomer]) }
  if subject == newcomer { return lost_among(game, inside, [newcomer]) }
  lost_among(game, inside, inside + [newcomer])
}

fn advice_on(screen: Str) -> List<Text> {
  screen.lines()[18..23].map(line => "{line.trim()}").filter(line => not line.is_empty())
}

// The line about thanks is held up to real play in quotes.tests.
test "every line of advice about sleep comes true" (visits: [Visit; 5]) {
  size = each(0..5)
  raft = List.filled_by(size + 1, at => {
    Visit { crew, last_night, earliest, delay } = visits[at]
    samples.boat("Boat{at}", :sloop, 10, crew, last_night, earliest, delay)
  })

  var player = playing(raft)
  screen = player.press(" ".repeat(size))
  lines = advice_on(screen).filter(line => not line.starts_with("Thanks at stake: "))
  expect not lines.is_empty()

  // Play both nights, unless the first one ends the week.
  _ = player.press("  \rx ")
  names = raft.map(each => each.name)
  for line in lines {
    (least, most) = quoted(line)
    lost = lost_by(line, player.app.game, names[..size], names[size])
    expect lost <= most
    if player.app.game.phase is not :over { expect lost >= least }
  }
}

test "the quote counts the thanks that woken crews keep back" {
  var player = Player.new(App.new(6))
  expect player.press("4").contains("▲ all quiet ▲") and player.press(" ").contains("▲ all quiet ▲")
  screen = player.press(" ")

  (berth, goodwill) = each(("4", 25), ("3", 33))
  morning = player.press("{berth} xx \r{"x".repeat(7)} ")
  expect morning.contains("Wednesday morning") and player.app.game.goodwill() == goodwill
  expect screen.contains("▲ costs 8 ▲")
  expect advice_on(screen).last() == "Thanks at stake: Quahog, Walrus."
}

// Expects this verdict at the Pierhead and this advice, after these keys in this week.
fn check_quote(week: Seed, keys: Str, quote: Str, lines: [Text]) {
  var player = Player.new(App.new(week))
  screen = player.press("4{keys}")
  expect screen.contains("▲ {quote} ▲") and advice_on(screen) == lines
}

test "the newcomer's own thanks count too" {
  check_quote(11, " ", "costs 0-2", [
    "Dunlin leaves Tue 7-9am (costs 0-1).",
    "Thanks at stake: Calypso.",
  ])
}

test "a crew that another boat wakes anyway has no thanks to lose" {
  check_quote(199, " ", "costs 4", [
    "Fulmar is in bed by 11pm (costs 3).",
    "Thanks at stake: Fulmar.",
  ])
  check_quote(199, "  ", "costs 4", [
    "Fulmar is in bed by 11pm (costs 2).",
    "Daydream is in bed by 12am (costs 1).",
    "Thanks at stake: Daydream.",
  ])
}

test "the sleep and the thanks are counted at the same hours" {
  check_quote(129, "  ", "costs 4-8", [
    "Puffin leaves Wed 5-7am (costs 0-3).",
    "Gladys is in bed by 9pm (costs 4).",
    "Thanks at stake: Gladys, Marguerite.",
  ])
}

test "a crew that was woken on an earlier night has no thanks to lose" {
  to_tuesday = "  xxx \r"
  check_quote(3, to_tuesday, "costs 8-10", [
    "Overdraft is in bed by 10pm (costs 6) and leaves Thu 5-7am (costs 1-3).",
    "Thanks at stake: Grebe.",
  ])
  check_quote(3, to_tuesday + down, "costs 1", ["Overdraft is in bed by 10pm (costs 1)."])
  check_quote(3, to_tuesday + down + down, "all quiet", [
    "Nimbus wouldn't wake anyone who's here now, or be woken by them.",
  ])
}

test "all of the advice shows, with four boats inside and the longest names" {
  inside = ["Clementine", "Elbow Room", "Marguerite", "Sea Biscuit"]
  var player = playing(
    inside.map(name => samples.boat(name, crew: :old_salts, last_night: 2, earliest: 4))
      + [samples.boat("Tern Again", crew: :revelers, last_night: 2)]
      + ["A", "B", "C"].map(name => samples.boat(name))
  )

  screen = player.press("    ")
  expect screen.contains("and 1 more on the way in") and screen.lines()[23].contains("q quit")
  expect advice_on(screen)
    == inside.map(name => "{name} is in bed by 10pm (costs 9) and leaves Thu 4-6am (costs 2-4).")
      + ["Thanks at stake: Clementine, Elbow Room, Marguerite, Sea Biscuit, Tern Again."]
}
