// One holiday week in the harbor. This module knows nothing about the screen.
import ./arrivals { Schedule }
import ./boat { Boat, Depth, Night }
import ./raft { Raft, has_room_for }

// The places along the dock where a raft can lie.
pub table Berth | title: Str  | depth: Depth {
  slipway       | "Slipway"   | 14
  chandlery     | "Chandlery" | 20
  fuel_dock     | "Fuel dock" | 25
  pierhead      | "Pierhead"  | 32
}

// The player chooses among this many boats at the head of the queue.
pub const max_waiting = 3

pub type Phase = evening | night

pub type Game {
  schedule: Schedule,
  pub readonly night: Night = 0,
  pub readonly phase: Phase = :evening,
  // One for each Berth, in order.
  pub readonly rafts: [Raft; 4],
  // This evening's boats that haven't been dealt with.
  pub readonly queue: List<Boat>,
  pub readonly fees: Int = 0,
  pub readonly sent_away: Int = 0,
}
  // Each raft keeps to the depth of the berth where it lies.
  claim every berth: Berth { @rafts[Int(berth)].depth == berth.depth }

pub fn Game.new(schedule: Schedule) -> Game {
  rafts = [
    Raft.new(Berth.slipway.depth),
    Raft.new(Berth.chandlery.depth),
    Raft.new(Berth.fuel_dock.depth),
    Raft.new(Berth.pierhead.depth),
  ]

  Game { schedule, rafts, queue: schedule[0] }
}

pub fn Game.raft(self, berth: Berth) -> read Raft { @rafts[Int(berth)] }

pub fn Game.waiting(self) -> [Boat] { @queue.first_items(max_waiting) }

// Ties one of the waiting boats to the outside of a raft, or fails with the raft's refusal.
pub fn Game.tie_up(edit self, choice: Size, berth: Berth) {
  require @phase is :evening, choice < @waiting().size

  claim succeeds == has_room_for((old self).raft(berth), (old @queue)[choice])
  claim if succeeds {
    @raft(berth).boats == (old self).raft(berth).boats + [(old @queue)[choice]]
      and @queue == (old @queue).without(choice)
  }

  claim every other: Berth { other == berth or @raft(other) == (old self).raft(other) }
  claim if fails { self == old self }

  @rafts[Int(berth)].tie(@queue[choice])
  @leave_queue(choice)
}

pub fn Game.send_away(edit self, choice: Size) {
  require @phase is :evening, choice < @waiting().size

  claim @rafts == old @rafts and @queue == (old @queue).without(choice)

  @sent_away += 1
  @leave_queue(choice)
}

fn Game.leave_queue(edit self, choice: Size) {
  @queue.remove(choice)
  if @queue.is_empty() { @begin_night() }
}

fn Game.begin_night(edit self) {
  @phase = :night
  @fees += @rafts.sum(raft => raft.boats.sum(boat => boat.kind.fee))
}
