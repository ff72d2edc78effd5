// What it would cost in goodwill to tie a boat to the outside of a raft, going only by what the
// crews have said.
import ./boat { Boat, Hour, Night }
import ./event { lost_to_crossing, lost_to_departure }

// The hours of sleep that would be lost between the newcomer and one boat inside it, over their
// whole stay. Closing up keeps the order, so no other boat can change this.
pub data Clash {
  // By the inner crew, as the newcomer's crew comes home.
  crossings: Int,
  // By the newcomer's crew, as the inner boat leaves.
  least_departure: Int,
  most_departure: Int,
}

pub fn Clash.least(self) -> Int { @crossings + @least_departure }
pub fn Clash.most(self) -> Int { @crossings + @most_departure }

pub fn clash(inner: Boat, newcomer: Boat, tonight: Night) -> Clash {
  nights_together = min(inner.last_night, newcomer.last_night) - tonight + 1
  Clash {
    crossings: nights_together * lost_to_crossing(inner, newcomer),
    least_departure: departure_cost(inner, inner.latest(), newcomer, newcomer.earliest),
    most_departure: departure_cost(inner, inner.earliest, newcomer, newcomer.latest()),
  }
}

fn departure_cost(inner: Boat, inner_hour: Hour, outer: Boat, outer_hour: Hour) -> Int {
  is_still_there = (outer.last_night, outer_hour) > (inner.last_night, inner_hour)
  if is_still_there { lost_to_departure(inner_hour) } else { 0 }
}

// The least and the most that the berth can cost.
pub fn cost_range(raft: [Boat], newcomer: Boat, tonight: Night) -> (Int, Int) {
  clashes = raft.map(inner => clash(inner, newcomer, tonight))
  (clashes.sum(each => each.least()), clashes.sum(each => each.most()))
}

// The forecast gives away nothing about when a boat will really leave.
pub proof fn keeps_the_secret(inner: Boat, newcomer: Boat, tonight: Night) {
  claim clash(inner, newcomer, tonight)
    == clash(Boat { ..inner, delay: 0 }, Boat { ..newcomer, delay: 0 }, tonight)
}
