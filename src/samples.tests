// Boats, rafts and games for the tests.
import ./boat { Boat, Crew, Delay, Depth, Kind, Night, WindowStart }
import ./game { Berth, Game }
import ./raft { Raft }

// By default it fits anywhere and disturbs nobody.
pub fn boat(
  name: Str,
  kind: Kind = :sloop,
  draft: Depth = 10,
  crew: Crew = :family,
  last_night: Night = 0,
  earliest: WindowStart = 9,
  delay: Delay = 0,
) -> Boat {
  Boat { name, kind, draft, crew, last_night, earliest, delay }
}

// What a generated test draws for a boat. All such boats weigh the same and fit anywhere, so they
// may lie in any order.
pub data Visit { crew: Crew, stays_on: Bool, earliest: WindowStart, delay: Delay }

// She stays for the night when she arrives, and for the next one too if she stays on.
pub fn Visit.boat(self, name: Str, arrives: Night = 0) -> Boat {
  last_night = arrives + if @stays_on { 1 } else { 0 }
  boat(name, crew: @crew, last_night: last_night, earliest: @earliest, delay: @delay)
}

// They all arrive on Monday.
pub fn boats_of(visits: [Visit]) -> List<Boat> {
  List.filled_by(visits.size, at => visits[at].boat("Boat{at}"))
}

pub fn raft_of(boats: [Boat]) -> Raft {
  var raft = Raft.new(20)
  for each in boats {
    raft.tie(each, raft.boats.size, 0) catch e { panic("{each.name} was refused: {e}") }
  }

  raft
}

pub fn names(boats: [Boat]) -> Text { boats.map(each => each.name).join(" ") }

// A week in which these boats come on Monday, and one small boat on each evening after that,
// unless Tuesday's are given too.
pub fn week_of(monday: [Boat], tuesday: [Boat] = []) -> Game {
  Game.new([
    copy monday,
    if tuesday.is_empty() { [boat("Tue", kind: :dayboat, last_night: 1)] } else { copy tuesday },
    [boat("Wed", kind: :dayboat, last_night: 2)],
    [boat("Thu", kind: :dayboat, last_night: 3)],
    [boat("Fri", kind: :dayboat, last_night: 4)],
    [boat("Sat", kind: :dayboat, last_night: 5)],
    [boat("Sun", kind: :dayboat, last_night: 6)],
  ])
}

// Ties one of the waiting boats to the outside of a raft.
pub fn tie_outside(edit game: Game, choice: Size, berth: Berth) {
  game.tie_up(choice, berth, game.raft(berth).boats.size)
}

// The keys for a well-played week that can't make a Harbormaster, an evening to a line.
pub const week_41570 = """
  2_ vv3_ vv2_ v3_ 2_
  vv1_ 2_ v2_ vv2_ v4_ v4_ 1_
  3_ vv2_ v1_ v1_ v1_ v3_ x x
  3_ 4_ vv2_ 2_ 2_ v3_ v4_ v4_ 3ii_
  2_ 3_ v3_ v3_ vv3_ v3_ vv4_ 1i_ 1i_ 4_ x
  v3_ v1_ 2_ vv4_ 2_ v4_ vv4_ vv3_ vv1i_ vv4_ vv3i_ v1i_ x
  v2_ vv1_ v1i_ v4_ 4_ vv2_ v4i_ 3_
  """
