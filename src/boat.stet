// The visitors: what a boat is, who is aboard, and when they mean to leave.

// The nights of the holiday week, from Monday. A night runs on into the next morning.
pub type Night = Int where 0 <= it <= final_night
pub const final_night = 6

// Hours after midnight, so that a night's hours are in order: 9pm is -3, and 5am is 5.
pub type Hour = Int where -3 <= it <= 11

// A depth of water or a boat's draft, in tenths of a meter.
pub type Depth = Int where 0 < it < 100

// A crew gives its time of leaving as a window of this many hours.
pub const window_hours = 2
pub type WindowStart = Int where 4 <= it <= 9
pub type Delay = Int where 0 <= it <= window_hours

// The fee is in dollars a night.
pub table Kind | tons: Int | fee: Int {
  dayboat      | 2         | 15
  sloop        | 5         | 20
  catamaran    | 5         | 30
  racer        | 8         | 35
  ketch        | 12        | 40
  barge        | 20        | 45
  schooner     | 30        | 70
}

// A crew spends each evening ashore, and comes back aboard at its bedtime.
pub table Crew | bedtime: Hour {
  family       | -3
  anglers      | -3
  old_salts    | -2
  students     | -1
  band         | 0
  revelers     | 1
}

pub data Boat {
  // No two boats in a week have the same name.
  name: Text,
  kind: Kind,
  draft: Depth,
  crew: Crew,
  // The boat leaves on the morning after this night.
  last_night: Night,
  earliest: WindowStart,
  // How long after `earliest` it really leaves. The player mustn't be shown this.
  delay: Delay,
}

pub fn Boat.latest(self) -> Hour { @earliest + window_hours }

pub fn Boat.leaves_at(self) -> Hour {
  // A boat leaves within the hours that it gave.
  claim @earliest <= result <= @latest()

  @earliest + @delay
}
