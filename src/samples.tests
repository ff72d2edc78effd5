// Boats and rafts for the tests.
import ./boat { Boat, Crew, Delay, Depth, Kind, Night, WindowStart }
import ./raft { Raft }

// By default it fits anywhere and disturbs nobody.
pub fn boat(
  name: Str,
  kind: Kind = :sloop,
  draft: Depth = 10,
  crew: Crew = :family,
  last_night: Night = 0,
  earliest: WindowStart = 9,
  delay: Delay = 0,
) -> Boat {
  Boat { name, kind, draft, crew, last_night, earliest, delay }
}

pub fn raft_of(boats: [Boat]) -> Raft {
  var raft = Raft.new(20)
  for each in boats {
    raft.tie(each) catch e { panic("{each.name} was refused: {e}") }
  }

  raft
}

pub fn names(boats: [Boat]) -> Text { boats.map(each => each.name).join(" ") }
