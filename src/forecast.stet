// What it would cost in goodwill to tie a boat to the outside of a raft, going only by what the
// crews have said.
import ./boat { Boat, Hour, Night, window_hours }
import ./event { lost_to_crossing, lost_to_departure }

// The hours of sleep that will really be lost between two boats in one raft, from tonight on. This
// is for claims, so it knows when each will leave, and calls none of the code that it checks.
pub spec fn lost_between(inner: Boat, outer: Boat, tonight: Night) -> Int {
  nights = min(inner.last_night, outer.last_night) - tonight + 1
  crossings = nights * max(outer.crew.bedtime - inner.crew.bedtime, 0)

  hour = inner.earliest + inner.delay
  outer_stays_longer = outer.last_night > inner.last_night
    or (outer.last_night == inner.last_night and outer.earliest + outer.delay > hour)

  if outer_stays_longer and hour < 8 { crossings + 8 - hour } else { crossings }
}

// The same boat, if it leaves at the start of its window, or at the end.
spec fn prompt(boat: Boat) -> Boat { Boat { ..boat, delay: 0 } }
spec fn tardy(boat: Boat) -> Boat { Boat { ..boat, delay: window_hours } }

// The hours of sleep that would be lost between the newcomer and one boat inside it, over their
// whole stay. Closing up keeps the order, so no other boat can change this.
pub data Clash {
  // By the inner crew, as the newcomer's crew comes home.
  crossings: Int,
  // By the newcomer's crew, as the inner boat leaves.
  least_departure: Int,
  most_departure: Int,
}

pub fn Clash.least(self) -> Int { @crossings + @least_departure }
pub fn Clash.most(self) -> Int { @crossings + @most_departure }

pub fn clash(inner: Boat, newcomer: Boat, tonight: Night) -> Clash {
  claim result.least() <= lost_between(inner, newcomer, tonight) <= result.most()
  claim result.least() == lost_between(tardy(inner), prompt(newcomer), tonight)
  claim result.most() == lost_between(prompt(inner), tardy(newcomer), tonight)

  nights_together = min(inner.last_night, newcomer.last_night) - tonight + 1
  Clash {
    crossings: nights_together * lost_to_crossing(inner, newcomer),
    least_departure: departure_cost(inner, inner.latest(), newcomer, newcomer.earliest),
    most_departure: departure_cost(inner, inner.earliest, newcomer, newcomer.latest()),
  }
}

fn departure_cost(inner: Boat, inner_hour: Hour, outer: Boat, outer_hour: Hour) -> Int {
  is_still_there = (outer.last_night, outer_hour) > (inner.last_night, inner_hour)
  if is_still_there { lost_to_departure(inner_hour) } else { 0 }
}

// The least and the most that the berth can cost.
pub fn cost_range(raft: [Boat], newcomer: Boat, tonight: Night) -> (Int, Int) {
  // Whenever the boats really leave, the cost is in the range.
  claim result.0 <= raft.sum(inner => lost_between(inner, newcomer, tonight)) <= result.1

  // Both ends of the range can happen. Neither depends on when a boat will really leave.
  claim result.0 == raft.sum(inner => lost_between(tardy(inner), prompt(newcomer), tonight))
  claim result.1 == raft.sum(inner => lost_between(prompt(inner), tardy(newcomer), tonight))

  clashes = raft.map(inner => clash(inner, newcomer, tonight))
  (clashes.sum(each => each.least()), clashes.sum(each => each.most()))
}

// The forecast gives away nothing about when a boat will really leave.
pub proof fn keeps_the_secret(inner: Boat, newcomer: Boat, tonight: Night) {
  claim clash(inner, newcomer, tonight)
    == clash(Boat { ..inner, delay: 0 }, Boat { ..newcomer, delay: 0 }, tonight)
}
