// Boats, rafts and games for the tests.
import ./boat { Boat, Crew, Delay, Depth, Kind, Night, WindowStart }
import ./game { Berth, Game }
import ./raft { Raft }

// By default it fits anywhere and disturbs nobody.
pub fn boat(
  name: Str,
  kind: Kind = :sloop,
  draft: Depth = 10,
  crew: Crew = :family,
  last_night: Night = 0,
  earliest: WindowStart = 9,
  delay: Delay = 0,
) -> Boat {
  Boat { name, kind, draft, crew, last_night, earliest, delay }
}

pub fn raft_of(boats: [Boat]) -> Raft {
  var raft = Raft.new(20)
  for each in boats {
    raft.tie(each, raft.boats.size, 0) catch e { panic("{each.name} was refused: {e}") }
  }

  raft
}

pub fn names(boats: [Boat]) -> Text { boats.map(each => each.name).join(" ") }

// A week in which these boats come on Monday, and one small boat on each evening after that,
// unless Tuesday's are given too.
pub fn week_of(monday: [Boat], tuesday: [Boat] = []) -> Game {
  Game.new([
    copy monday,
    if tuesday.is_empty() { [boat("Tue", kind: :dayboat, last_night: 1)] } else { copy tuesday },
    [boat("Wed", kind: :dayboat, last_night: 2)],
    [boat("Thu", kind: :dayboat, last_night: 3)],
    [boat("Fri", kind: :dayboat, last_night: 4)],
    [boat("Sat", kind: :dayboat, last_night: 5)],
    [boat("Sun", kind: :dayboat, last_night: 6)],
  ])
}

// Ties one of the waiting boats to the outside of a raft.
pub fn tie_outside(edit game: Game, choice: Size, berth: Berth) {
  game.tie_up(choice, berth, game.raft(berth).boats.size)
}
