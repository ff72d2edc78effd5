// The two things that happen in a night, and the complaints that they cause. A complaint is kept
// inside its event, so there can't be one without a cause.
import ./boat { Boat, Hour }

// A departure before this hour is early.
pub const waking_hour = 8

pub type Action = crossing | departure

// From the crew at `place` in the event's raft. It costs one goodwill for each hour.
pub data Complaint { place: Size, hours_lost: Int }

pub type Event {
  pub readonly action: Action,
  // The raft as it lay at the time, from the dock outward.
  pub readonly boats: List<Boat>,
  // Whose crew came home, or which boat left.
  pub readonly place: Size,
  pub readonly complaints: List<Complaint>,
}
  claim @place < @boats.size
  // Only a crew that was woken complains, and for just the sleep that it lost.
  claim every complaint in @complaints {
    complaint.place < @boats.size
      and complaint.hours_lost > 0
      and complaint.hours_lost == sleep_lost(@action, @boats, @place, complaint.place)
  }
  // Every crew that was woken complains.
  claim every other in 0..@boats.size {
    if sleep_lost(@action, @boats, @place, other) > 0 {
      any complaint in @complaints { complaint.place == other }
    }
  }
  // No crew complains twice of one event.
  claim every later in 0..@complaints.size {
    every earlier in 0..later { @complaints[earlier].place < @complaints[later].place }
  }
  // Nobody is blamed for waking themselves, or a crew that they never came near.
  claim every complaint in @complaints {
    if @action is :crossing { complaint.place < @place } else { complaint.place > @place }
  }

spec fn sleep_lost(action: Action, boats: [Boat], mover: Int, other: Int) -> Int {
  match action {
    :crossing if other < mover => max(boats[mover].crew.bedtime - boats[other].crew.bedtime, 0)
    :departure if other > mover => max(8 - (boats[mover].earliest + boats[mover].delay), 0)
    else => 0
  }
}

// The hours of sleep that a crew loses when another walks over its deck on the way to bed.
pub fn lost_to_crossing(sleeper: Boat, walker: Boat) -> Int {
  max(walker.crew.bedtime - sleeper.crew.bedtime, 0)
}

// The hours of sleep that a crew loses when a boat inside it leaves at this hour.
pub fn lost_to_departure(hour: Hour) -> Int { max(waking_hour - hour, 0) }

pub fn Event.new(action: Action, boats: [Boat], place: Size) -> Event {
  require place < boats.size

  claim result.action == action and result.boats == boats and result.place == place

  mover = boats[place]
  var complaints = List<Complaint>()
  for other, sleeper in boats {
    hours_lost = match action {
      :crossing if other < place => lost_to_crossing(sleeper, mover)
      :departure if other > place => lost_to_departure(mover.leaves_at())
      else => 0
    }

    if hours_lost > 0 { complaints.push(Complaint { place: other, hours_lost }) }
  }

  Event { action, boats, place, complaints }
}

// The boat whose crew came home, or that left.
pub fn Event.mover(self) -> read Boat { @boats[@place] }

pub fn Event.hour(self) -> Hour {
  match @action {
    :crossing => @mover().crew.bedtime
    :departure => @mover().leaves_at()
  }
}

pub fn Event.cost(self) -> Int { @complaints.sum(complaint => complaint.hours_lost) }

pub fn Event.woke(self, boat: Boat) -> Bool {
  @complaints.any(complaint => @boats[complaint.place].name == boat.name)
}
