// The forecast behind the advice: the sleep that two boats could cost each other, going only by
// what their crews have said. It tells the player who would wake whom. quote.stet has the whole
// cost, and says why that isn't the sum of these.
import ./boat { Boat, Hour, Night }
import ./event { lost_to_crossing, lost_to_departure }
import ./forecast_specs { lost_between, prompt, tardy }

// The hours of sleep that would be lost between two boats, over their whole stay. Closing up and
// slipping in both keep the order, so no other boat can change this.
pub data Clash {
  // By the inner crew, as the outer one comes home.
  crossings: Int,
  // By the outer crew, as the inner boat leaves.
  least_departure: Int,
  most_departure: Int,
}

pub fn Clash.least(self) -> Int { @crossings + @least_departure }
pub fn Clash.most(self) -> Int { @crossings + @most_departure }

pub fn clash(inner: Boat, outer: Boat, tonight: Night) -> Clash {
  claim result.least() <= lost_between(inner, outer, tonight) <= result.most()
  claim result.least() == lost_between(tardy(inner), prompt(outer), tonight)
  claim result.most() == lost_between(prompt(inner), tardy(outer), tonight)

  Clash {
    crossings: crossings_cost(inner, outer, tonight),
    least_departure: departure_cost(inner, inner.latest(), outer, outer.earliest),
    most_departure: departure_cost(inner, inner.earliest, outer, outer.latest()),
  }
}

pub fn crossings_cost(inner: Boat, outer: Boat, tonight: Night) -> Int {
  nights_together = min(inner.last_night, outer.last_night) - tonight + 1
  nights_together * lost_to_crossing(inner, outer)
}

pub fn departure_cost(inner: Boat, inner_hour: Hour, outer: Boat, outer_hour: Hour) -> Int {
  is_still_there = (outer.last_night, outer_hour) > (inner.last_night, inner_hour)
  if is_still_there { lost_to_departure(inner_hour) } else { 0 }
}

// The clashes with the boats inside her add up to the least and the most sleep that those can cost.
pub proof fn sleep_adds_up_inside(inside: [Boat], boat: Boat, tonight: Night) {
  spec least = inside.sum(inner => clash(inner, boat, tonight).least())
  spec most = inside.sum(inner => clash(inner, boat, tonight).most())

  // Whenever the boats really leave, the sleep that's lost is in the range.
  claim least <= inside.sum(inner => lost_between(inner, boat, tonight)) <= most

  // Both ends of the range can happen. Neither depends on when a boat will really leave.
  claim least == inside.sum(inner => lost_between(tardy(inner), prompt(boat), tonight))
  claim most == inside.sum(inner => lost_between(prompt(inner), tardy(boat), tonight))
}

// So do those with the boats outside her, but there it's her leaving early that costs the most.
pub proof fn sleep_adds_up_outside(boat: Boat, outside: [Boat], tonight: Night) {
  spec least = outside.sum(outer => clash(boat, outer, tonight).least())
  spec most = outside.sum(outer => clash(boat, outer, tonight).most())

  claim least <= outside.sum(outer => lost_between(boat, outer, tonight)) <= most
  claim least == outside.sum(outer => lost_between(tardy(boat), prompt(outer), tonight))
  claim most == outside.sum(outer => lost_between(prompt(boat), tardy(outer), tonight))
}

// A clash gives away nothing about when a boat will really leave.
pub proof fn keeps_the_secret(inner: Boat, outer: Boat, tonight: Night) {
  claim clash(inner, outer, tonight)
    == clash(Boat { ..inner, delay: 0 }, Boat { ..outer, delay: 0 }, tonight)
}
