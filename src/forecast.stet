// What it would cost in goodwill to tie a boat to the outside of a raft, going only by what the
// crews have said.
import ./boat { Boat, Hour, Night, window_hours }
import ./event { lost_to_crossing, lost_to_departure }

// The hours of sleep that will really be lost between two boats in one raft, from tonight on. This
// is for claims, so it knows when each will leave, and calls none of the code that it checks.
pub spec fn lost_between(inner: Boat, outer: Boat, tonight: Night) -> Int {
  nights = min(inner.last_night, outer.last_night) - tonight + 1
  crossings = nights * max(outer.crew.bedtime - inner.crew.bedtime, 0)

  hour = inner.earliest + inner.delay
  outer_stays_longer = outer.last_night > inner.last_night
    or (outer.last_night == inner.last_night and outer.earliest + outer.delay > hour)

  if outer_stays_longer and hour < 8 { crossings + 8 - hour } else { crossings }
}

// The same boat, if it leaves at the start of its window, or at the end.
spec fn prompt(boat: Boat) -> Boat { Boat { ..boat, delay: 0 } }
spec fn tardy(boat: Boat) -> Boat { Boat { ..boat, delay: window_hours } }

// The hours of sleep that would be lost between the newcomer and one boat inside it, over their
// whole stay. Closing up keeps the order, so no other boat can change this.
pub data Clash {
  // By the inner crew, as the newcomer's crew comes home.
  crossings: Int,
  // By the newcomer's crew, as the inner boat leaves.
  least_departure: Int,
  most_departure: Int,
}

pub fn Clash.least(self) -> Int { @crossings + @least_departure }
pub fn Clash.most(self) -> Int { @crossings + @most_departure }

pub fn clash(inner: Boat, newcomer: Boat, tonight: Night) -> Clash {
  claim result.least() <= lost_between(inner, newcomer, tonight) <= result.most()
  claim result.least() == lost_between(tardy(inner), prompt(newcomer), tonight)
  claim result.most() == lost_between(prompt(inner), tardy(newcomer), tonight)

  Clash {
    crossings: crossings_cost(inner, newcomer, tonight),
    least_departure: departure_cost(inner, inner.latest(), newcomer, newcomer.earliest),
    most_departure: departure_cost(inner, inner.earliest, newcomer, newcomer.latest()),
  }
}

fn crossings_cost(inner: Boat, outer: Boat, tonight: Night) -> Int {
  nights_together = min(inner.last_night, outer.last_night) - tonight + 1
  nights_together * lost_to_crossing(inner, outer)
}

fn departure_cost(inner: Boat, inner_hour: Hour, outer: Boat, outer_hour: Hour) -> Int {
  is_still_there = (outer.last_night, outer_hour) > (inner.last_night, inner_hour)
  if is_still_there { lost_to_departure(inner_hour) } else { 0 }
}

// Over a whole raft, the clashes add up to the least and the most sleep that the berth can cost.
pub proof fn sleep_adds_up(raft: [Boat], newcomer: Boat, tonight: Night) {
  spec least = raft.sum(inner => clash(inner, newcomer, tonight).least())
  spec most = raft.sum(inner => clash(inner, newcomer, tonight).most())

  // Whenever the boats really leave, the sleep that's lost is in the range.
  claim least <= raft.sum(inner => lost_between(inner, newcomer, tonight)) <= most

  // Both ends of the range can happen. Neither depends on when a boat will really leave.
  claim least == raft.sum(inner => lost_between(tardy(inner), prompt(newcomer), tonight))
  claim most == raft.sum(inner => lost_between(prompt(inner), tardy(newcomer), tonight))
}

// A clash gives away nothing about when a boat will really leave.
pub proof fn keeps_the_secret(inner: Boat, newcomer: Boat, tonight: Night) {
  claim clash(inner, newcomer, tonight)
    == clash(Boat { ..inner, delay: 0 }, Boat { ..newcomer, delay: 0 }, tonight)
}

// True if the crew at `place` will be woken from tonight on, by any other boat in the raft.
spec fn will_be_woken(raft: [Boat], place: Int) -> Bool {
  sleeper = raft.get(place) else return false
  any at, other in raft {
    if at < place {
      other.leaves_at() < 8
        and (other.last_night, other.leaves_at()) < (sleeper.last_night, sleeper.leaves_at())
    } else {
      other.crew.bedtime > sleeper.crew.bedtime
    }
  }
}

// True if the crew at `place` would give thanks were the newcomer alone, and won't if it's tied on.
spec fn loses_thanks(raft: [Boat], newcomer: Boat, woken: [Text], place: Int) -> Bool {
  has_none = raft.get(place) is some(boat) and (woken.has(boat.name) or will_be_woken(raft, place))
  not has_none and will_be_woken(raft + [newcomer], place)
}

// The goodwill that will really be lost by tying the newcomer on, if no more boats come.
pub spec fn goodwill_lost(raft: [Boat], newcomer: Boat, tonight: Night, woken: [Text]) -> Int {
  raft.sum(inner => lost_between(inner, newcomer, tonight))
    + range_list(0, raft.size + 1).count(place => loses_thanks(raft, newcomer, woken, place))
}

// It never costs less for the newcomer to stay later.
proof fn later_costs_no_less(
  raft: [Boat],
  sooner: Boat,
  later: Boat,
  tonight: Night,
  woken: [Text],
) {
  require prompt(sooner) == prompt(later), sooner.delay <= later.delay

  claim every place in 0..raft.size + 1 {
    if loses_thanks(raft, sooner, woken, place) { loses_thanks(raft, later, woken, place) }
  }

  claim goodwill_lost(raft, sooner, tonight, woken) <= goodwill_lost(raft, later, tonight, woken)
}

// True if these are the same boats, apart from when they really leave.
spec fn look_alike(one: [Boat], other: [Boat]) -> Bool {
  one.size == other.size and every at in 0..one.size { prompt(one[at]) == prompt(other[at]) }
}

// The raft as it could turn out, once for each choice of hours that its boats' windows allow.
fn outcomes(raft: [Boat]) -> List<List<Boat>> {
  claim every outcome in result { look_alike(outcome, raft) }
  claim every other: List<Boat> {
    if look_alike(other, raft) { result.has(other) }
  }

  outermost = raft.last() else return [[]]
  insides = outcomes(raft[..raft.size - 1])
  whole = insides.flat_map(inside => {
    List.filled_by(window_hours + 1, delay => inside + [Boat { ..outermost, delay }])
  })

  prove every other: List<Boat> {
    if look_alike(other, raft) { whole.has(other) }
  } by {
    spec inside = other[..other.size - 1]
    spec last = other[other.size - 1]
    prove look_alike(inside, raft[..raft.size - 1])
    prove insides.has(inside)
    prove other == inside + [Boat { ..outermost, delay: last.delay }]
    prove List.filled_by(
      window_hours + 1,
      delay => inside + [Boat { ..outermost, delay }],
    )[last.delay] == other
  }

  whole
}

// The next three functions go by the boats' exact hours, so give them an outcome and not the raft.
fn lost_as_it_leaves(inner: Boat, outer: Boat) -> Int {
  departure_cost(inner, inner.leaves_at(), outer, outer.leaves_at())
}

// The newcomer's own place is the one just past the raft's end.
fn costs_thanks(outcome: [Boat], newcomer: Boat, woken: [Text], place: Size) -> Bool {
  require place <= outcome.size

  claim result == loses_thanks(outcome, newcomer, woken, place)

  if place == outcome.size {
    return outcome.any(inner => lost_as_it_leaves(inner, newcomer) > 0)
  }

  sleeper = outcome[place]
  lost_to_crossing(sleeper, newcomer) > 0
    and not woken.has(sleeper.name)
    and not outcome[..place].any(inner => lost_as_it_leaves(inner, sleeper) > 0)
    and not outcome[place + 1..].any(walker => lost_to_crossing(sleeper, walker) > 0)
}

fn cost(outcome: [Boat], newcomer: Boat, tonight: Night, woken: [Text]) -> Int {
  claim result == goodwill_lost(outcome, newcomer, tonight, woken)

  var total = outcome.sum(inner => {
    crossings_cost(inner, newcomer, tonight) + lost_as_it_leaves(inner, newcomer)
  })

  for place in 0..outcome.size + 1 {
    if costs_thanks(outcome, newcomer, woken, place) { total += 1 }
  }

  total
}

// The goodwill that a berth would cost in sleep and thanks, compared with a raft to itself, if no
// more boats came.
pub data Quote {
  least: Int,
  most: Int,
  // For each boat from the dock outward, and then the newcomer, whether its thanks could be lost.
  risks_thanks: List<Bool>,
}

// `woken` names the boats in the raft whose crews have been woken already.
pub fn quote(raft: [Boat], newcomer: Boat, tonight: Night, woken: [Text]) -> Quote {
  // Whenever the boats really leave, the cost is in the range.
  claim result.least <= goodwill_lost(raft, newcomer, tonight, woken) <= result.most

  // It would be at any other hours, too.
  claim every other: List<Boat> {
    if look_alike(other, raft) {
      result.least <= goodwill_lost(other, prompt(newcomer), tonight, woken)
        and goodwill_lost(other, tardy(newcomer), tonight, woken) <= result.most
    }
  }

  // Both ends of the range can happen.
  claim any other: List<Boat> {
    look_alike(other, raft)
      and goodwill_lost(other, prompt(newcomer), tonight, woken) == result.least
  }

  claim any other: List<Boat> {
    look_alike(other, raft) and goodwill_lost(other, tardy(newcomer), tonight, woken) == result.most
  }

  // Thanks that will be lost are at risk, and so are just those that could be.
  claim result.risks_thanks.size == raft.size + 1
  claim every place, is_at_risk in result.risks_thanks {
    if loses_thanks(raft, newcomer, woken, place) { is_at_risk }
  }

  claim every place, is_at_risk in result.risks_thanks {
    is_at_risk == any other: List<Boat> {
      look_alike(other, raft) and loses_thanks(other, tardy(newcomer), woken, place)
    }
  }

  // It never costs less for the newcomer to stay later. But a boat inside that leaves earlier may
  // wake a crew whose thanks the newcomer would have cost, so all of their hours have to be tried.
  (early, late) = (Boat { ..newcomer, delay: 0 }, Boat { ..newcomer, delay: window_hours })
  possible = outcomes(raft)
  least = possible.map(outcome => cost(outcome, early, tonight, woken)).min()
  most = possible.map(outcome => cost(outcome, late, tonight, woken)).max()

  proof later_costs_no_less(raft, early, newcomer, tonight, woken)
  proof later_costs_no_less(raft, newcomer, late, tonight, woken)
  prove possible.has(raft)
  Quote {
    least: least else panic("every raft has an outcome"),
    most: most else panic("every raft has an outcome"),
    risks_thanks: List.filled_by(raft.size + 1, place => {
      possible.any(outcome => costs_thanks(outcome, late, woken, place))
    }),
  }
}

// A quote gives away nothing about when any boat will really leave.
pub proof fn quote_keeps_the_secret(
  raft: [Boat],
  other: [Boat],
  newcomer: Boat,
  tonight: Night,
  woken: [Text],
) {
  require look_alike(raft, other)

  claim quote(raft, newcomer, tonight, woken) == quote(other, prompt(newcomer), tonight, woken)

  spec one = quote(raft, newcomer, tonight, woken)
  spec two = quote(other, prompt(newcomer), tonight, woken)
  prove one.least == two.least
  prove one.most == two.most
  prove every place in 0..raft.size + 1 { one.risks_thanks[place] == two.risks_thanks[place] }
}
