// Boats, rafts and games for the tests.
import ./boat { Boat, Crew, Delay, Depth, Kind, Night, WindowStart }
import ./game { Berth, Game }
import ./raft { Raft }

// By default it fits anywhere and disturbs nobody.
pub fn boat(
  name: Str,
  kind: Kind = :sloop,
  draft: Depth = 10,
  crew: Crew = :family,
  last_night: Night = 0,
  earliest: WindowStart = 9,
  delay: Delay = 0,
) -> Boat {
  Boat { name, kind, draft, crew, last_night, earliest, delay }
}

// What a generated test draws for a boat. All such boats weigh the same and fit anywhere, so they
// may lie in any order.
pub data Visit { crew: Crew, stays_on: Bool, earliest: WindowStart, delay: Delay }

// She stays for the night when she arrives, and for the next one too if she stays on.
pub fn Visit.boat(self, name: Str, arrives: Night = 0) -> Boat {
  last_night = arrives + if @stays_on { 1 } else { 0 }
  boat(name, crew: @crew, last_night: last_night, earliest: @earliest, delay: @delay)
}

// They all arrive on Monday.
pub fn boats_of(visits: [Visit]) -> List<Boat> {
  List.filled_by(visits.size, at => visits[at].boat("Boat{at}"))
}

pub fn raft_of(boats: [Boat]) -> Raft {
  var raft = Raft.new(20)
  for each in boats {
    raft.tie(each, raft.boats.size, 0) catch e { panic("{each.name} was refused: {e}") }
  }

  raft
}

pub fn names(boats: [Boat]) -> Text { boats.map(each => each.name).join(" ") }

// A week in which these boats come on Monday, and one small boat on each evening after that,
// unless Tuesday's are given too.
pub fn week_of(monday: [Boat], tuesday: [Boat] = []) -> Game {
  Game.new([
    copy monday,
    if tuesday.is_empty() { [boat("Tue", kind: :dayboat, last_night: 1)] } else { copy tuesday },
    [boat("Wed", kind: :dayboat, last_night: 2)],
    [boat("Thu", kind: :dayboat, last_night: 3)],
    [boat("Fri", kind: :dayboat, last_night: 4)],
    [boat("Sat", kind: :dayboat, last_night: 5)],
    [boat("Sun", kind: :dayboat, last_night: 6)],
  ])
}

// Ties one of the waiting boats to the outside of a raft.
pub fn tie_outside(edit game: Game, choice: Size, berth: Berth) {
  game.tie_up(choice, berth, game.raft(berth).boats.size)
}
