// Holds the advice about a berth up to what then happens there.
import ./boat as boats { Crew, Delay, Night, WindowStart }
import ./keyboard { Player, playing }
import ./samples

type FirstNights = Night where it <= 1
data Visit { crew: Crew, last_night: FirstNights, earliest: WindowStart, delay: Delay }

// The least and the most that a line of advice says will be lost. That's nothing if it has no cost.
fn quoted(line: Str) -> (Int, Int) {
  var least = 0, most = 0
  for part in line.split_text("(costs ").list()[1..] {
    (low, high) = part.cut(')').0.cut('-')
    least += low.to_int() else panic("{line} has no number")
    most += (high else low).to_int() else panic("{line} has no number")
  }

  (least, most)
}

// The sleep that was lost by one crew because of another, where both are among these boats.
fn lost_among(game: Game, one: [Text], other: [Text]) -> Int {
  game.log.sum(entry => entry.event.complaints.sum(complaint => {
    (mover, guest) = (entry.event.mover().name, entry.event.boats[complaint.place].name)
    is_theirs = (one.has(mover) and other.has(guest)) or (one.has(guest) and other.has(mover))
    if is_theirs { complaint.hours_lost } else { 0 }
  }))
}

// A line that begins with a boat's name is about that boat and the newcomer, and one that begins
// with the newcomer's is about it and all the rest. Any other line speaks for the whole raft.
fn lost_by(line: Str, game: Game, inside: [Text], newcomer: Text) -> Int {
  subject = "{line.cut(' ').0}"
  if inside.has(subject) { return lost_among(game, [subject], [newcomer]) }
  if subject == newcomer { return lost_among(game, inside, [newcomer]) }
  lost_among(game, inside, inside + [newcomer])
}

test "every line of advice comes true" (visits: [Visit; 5]) {
  size = each(0..5)
  raft = List.filled_by(size + 1, at => {
    Visit { crew, last_night, earliest, delay } = visits[at]
    samples.boat("Boat{at}", :sloop, 10, crew, last_night, earliest, delay)
  })

  var player = playing(raft)
  screen = player.press(" ".repeat(size))
  lines = screen.lines()[19..23].map(line => "{line.trim()}").filter(line => not line.is_empty())
  expect not lines.is_empty()

  // Play both nights, unless the first one ends the week.
  _ = player.press("  \rx ")
  names = raft.map(each => each.name)
  for line in lines {
    (least, most) = quoted(line)
    lost = lost_by(line, player.app.game, names[..size], names[size])
    expect lost <= most
    if player.app.game.phase is not :over { expect lost >= least }
  }
}

test "the quote counts the thanks that woken crews keep back" {
  var player = Player.new(App.new(6))
  expect player.press("4").contains("▲ all quiet ▲") and player.press(" ").contains("▲ all quiet ▲")
  screen = player.press(" ")

  (berth, goodwill) = each(("4", 25), ("3", 33))
  morning = player.press("{berth} xx \r{"x".repeat(7)} ")
  expect morning.contains("Wednesday morning") and player.app.game.goodwill() == goodwill
  expect screen.contains("▲ costs 8 ▲")
}
