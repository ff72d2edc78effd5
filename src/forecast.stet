// What it would cost in goodwill to tie a boat at some place in a raft, going only by what the
// crews have said. Here a raft is the boats as they would then lie, and `newcomer` is her place.
import ./boat { Boat, Hour, Night, window_hours }
import ./event { lost_to_crossing, lost_to_departure }

// The hours of sleep that will really be lost between two boats in one raft, from tonight on. This
// is for claims, so it knows when each will leave, and calls none of the code that it checks.
pub spec fn lost_between(inner: Boat, outer: Boat, tonight: Night) -> Int {
  nights = min(inner.last_night, outer.last_night) - tonight + 1
  crossings = nights * max(outer.crew.bedtime - inner.crew.bedtime, 0)

  hour = inner.earliest + inner.delay
  outer_stays_longer = outer.last_night > inner.last_night
    or (outer.last_night == inner.last_night and outer.earliest + outer.delay > hour)

  if outer_stays_longer and hour < 8 { crossings + 8 - hour } else { crossings }
}

// The same boat, if it leaves at the start of its window, or at the end.
spec fn prompt(boat: Boat) -> Boat { Boat { ..boat, delay: 0 } }
spec fn tardy(boat: Boat) -> Boat { Boat { ..boat, delay: window_hours } }

// The hours of sleep that would be lost between two boats, over their whole stay. Closing up and
// slipping in both keep the order, so no other boat can change this.
pub data Clash {
  // By the inner crew, as the outer one comes home.
  crossings: Int,
  // By the outer crew, as the inner boat leaves.
  least_departure: Int,
  most_departure: Int,
}

pub fn Clash.least(self) -> Int { @crossings + @least_departure }
pub fn Clash.most(self) -> Int { @crossings + @most_departure }

pub fn clash(inner: Boat, outer: Boat, tonight: Night) -> Clash {
  claim result.least() <= lost_between(inner, outer, tonight) <= result.most()
  claim result.least() == lost_between(tardy(inner), prompt(outer), tonight)
  claim result.most() == lost_between(prompt(inner), tardy(outer), tonight)

  Clash {
    crossings: crossings_cost(inner, outer, tonight),
    least_departure: departure_cost(inner, inner.latest(), outer, outer.earliest),
    most_departure: departure_cost(inner, inner.earliest, outer, outer.latest()),
  }
}

fn crossings_cost(inner: Boat, outer: Boat, tonight: Night) -> Int {
  nights_together = min(inner.last_night, outer.last_night) - tonight + 1
  nights_together * lost_to_crossing(inner, outer)
}

fn departure_cost(inner: Boat, inner_hour: Hour, outer: Boat, outer_hour: Hour) -> Int {
  is_still_there = (outer.last_night, outer_hour) > (inner.last_night, inner_hour)
  if is_still_there { lost_to_departure(inner_hour) } else { 0 }
}

// The clashes with the boats inside her add up to the least and the most sleep that those can cost.
pub proof fn sleep_adds_up_inside(inside: [Boat], boat: Boat, tonight: Night) {
  spec least = inside.sum(inner => clash(inner, boat, tonight).least())
  spec most = inside.sum(inner => clash(inner, boat, tonight).most())

  // Whenever the boats really leave, the sleep that's lost is in the range.
  claim least <= inside.sum(inner => lost_between(inner, boat, tonight)) <= most

  // Both ends of the range can happen. Neither depends on when a boat will really leave.
  claim least == inside.sum(inner => lost_between(tardy(inner), prompt(boat), tonight))
  claim most == inside.sum(inner => lost_between(prompt(inner), tardy(boat), tonight))
}

// So do those with the boats outside her, but there it's her leaving early that costs the most.
pub proof fn sleep_adds_up_outside(boat: Boat, outside: [Boat], tonight: Night) {
  spec least = outside.sum(outer => clash(boat, outer, tonight).least())
  spec most = outside.sum(outer => clash(boat, outer, tonight).most())

  claim least <= outside.sum(outer => lost_between(boat, outer, tonight)) <= most
  claim least == outside.sum(outer => lost_between(tardy(boat), prompt(outer), tonight))
  claim most == outside.sum(outer => lost_between(prompt(boat), tardy(outer), tonight))
}

// A clash gives away nothing about when a boat will really leave.
pub proof fn keeps_the_secret(inner: Boat, outer: Boat, tonight: Night) {
  claim clash(inner, outer, tonight)
    == clash(Boat { ..inner, delay: 0 }, Boat { ..outer, delay: 0 }, tonight)
}

// True if the boat at `at` will wake the crew at `place`, from tonight on.
spec fn will_wake(raft: [Boat], at: Int, place: Int) -> Bool {
  other = raft.get(at) else return false
  sleeper = raft.get(place) else return false
  if at < place {
    other.leaves_at() < 8
      and (other.last_night, other.leaves_at()) < (sleeper.last_night, sleeper.leaves_at())
  } else {
    other.crew.bedtime > sleeper.crew.bedtime
  }
}

// True if the crew at `place` would give thanks were the newcomer alone, and won't if she's here.
spec fn loses_thanks(raft: [Boat], newcomer: Int, woken: [Text], place: Int) -> Bool {
  sleeper = raft.get(place) else return false
  is_woken_anyway = any at in 0..raft.size { at != newcomer and will_wake(raft, at, place) }
  has_none = place != newcomer and (woken.has(sleeper.name) or is_woken_anyway)
  not has_none and any at in 0..raft.size { will_wake(raft, at, place) }
}

// The goodwill that will really be lost by having the newcomer here, if no more boats come.
spec fn goodwill_lost(raft: [Boat], newcomer: Int, tonight: Night, woken: [Text]) -> Int {
  boat = raft.get(newcomer) else return 0
  raft[..newcomer].sum(inner => lost_between(inner, boat, tonight))
    + raft[newcomer + 1..].sum(outer => lost_between(boat, outer, tonight))
    + range_list(0, raft.size).count(place => loses_thanks(raft, newcomer, woken, place))
}

// True if these are the same boats, apart from when they really leave.
spec fn look_alike(one: [Boat], other: [Boat]) -> Bool {
  one.size == other.size and every at in 0..one.size { prompt(one[at]) == prompt(other[at]) }
}

// The raft as it could turn out, once for each choice of hours that its boats' windows allow.
fn outcomes(raft: [Boat]) -> List<List<Boat>> {
  claim every outcome in result { look_alike(outcome, raft) }
  claim every other: List<Boat> {
    if look_alike(other, raft) { result.has(other) }
  }

  outermost = raft.last() else return [[]]
  insides = outcomes(raft[..raft.size - 1])
  whole = insides.flat_map(inside => {
    List.filled_by(window_hours + 1, delay => inside + [Boat { ..outermost, delay }])
  })

  prove every other: List<Boat> {
    if look_alike(other, raft) { whole.has(other) }
  } by {
    spec inside = other[..other.size - 1]
    spec last = other[other.size - 1]
    prove look_alike(inside, raft[..raft.size - 1])
    prove insides.has(inside)
    prove other == inside + [Boat { ..outermost, delay: last.delay }]
    prove List.filled_by(
      window_hours + 1,
      delay => inside + [Boat { ..outermost, delay }],
    )[last.delay] == other
  }

  whole
}

// The next five functions go by the boats' exact hours, so give them an outcome and not the raft.
fn lost_as_it_leaves(inner: Boat, outer: Boat) -> Int {
  departure_cost(inner, inner.leaves_at(), outer, outer.leaves_at())
}

fn sleep_cost(inner: Boat, outer: Boat, tonight: Night) -> Int {
  crossings_cost(inner, outer, tonight) + lost_as_it_leaves(inner, outer)
}

fn wakes(outcome: [Boat], at: Size, place: Size) -> Bool {
  require at < outcome.size, place < outcome.size

  claim result == will_wake(outcome, at, place)

  if at < place {
    lost_as_it_leaves(outcome[at], outcome[place]) > 0
  } else {
    lost_to_crossing(outcome[place], outcome[at]) > 0
  }
}

fn costs_thanks(outcome: [Boat], newcomer: Size, woken: [Text], place: Size) -> Bool {
  require newcomer < outcome.size, place < outcome.size

  claim result == loses_thanks(outcome, newcomer, woken, place)

  is_hers = place == newcomer
  if not is_hers and (not wakes(outcome, newcomer, place) or woken.has(outcome[place].name)) {
    return false
  }

  // If another boat wakes this crew, that costs her own thanks, but spares her the blame for
  // theirs.
  for at in 0..outcome.size {
    if at != newcomer and wakes(outcome, at, place) { return is_hers }
  }

  not is_hers
}

fn cost(outcome: [Boat], newcomer: Size, tonight: Night, woken: [Text]) -> Int {
  require newcomer < outcome.size

  claim result == goodwill_lost(outcome, newcomer, tonight, woken)

  boat = outcome[newcomer]
  var total = outcome[..newcomer].sum(inner => sleep_cost(inner, boat, tonight))
    + outcome[newcomer + 1..].sum(outer => sleep_cost(boat, outer, tonight))

  for place in 0..outcome.size {
    if costs_thanks(outcome, newcomer, woken, place) { total += 1 }
  }

  total
}

// The goodwill that a berth would cost in sleep and thanks, compared with a raft to itself, if no
// more boats came.
pub data Quote {
  least: Int,
  most: Int,
  // For each boat from the dock outward, the newcomer included, whether its thanks could be lost.
  risks_thanks: List<Bool>,
}

// `woken` names the boats in the raft whose crews have been woken already.
pub fn quote(raft: [Boat], newcomer: Size, tonight: Night, woken: [Text]) -> Quote {
  require newcomer < raft.size

  // Whenever the boats really leave, the cost is in the range.
  claim result.least <= goodwill_lost(raft, newcomer, tonight, woken) <= result.most

  // It would be at any other hours, too.
  claim every other: List<Boat> {
    if look_alike(other, raft) {
      result.least <= goodwill_lost(other, newcomer, tonight, woken) <= result.most
    }
  }

  // Both ends of the range can happen.
  claim any other: List<Boat> {
    look_alike(other, raft) and goodwill_lost(other, newcomer, tonight, woken) == result.least
  }

  claim any other: List<Boat> {
    look_alike(other, raft) and goodwill_lost(other, newcomer, tonight, woken) == result.most
  }

  // Thanks that will be lost are at risk, and so are just those that could be.
  claim result.risks_thanks.size == raft.size
  claim every place, is_at_risk in result.risks_thanks {
    if loses_thanks(raft, newcomer, woken, place) { is_at_risk }
  }

  claim every place, is_at_risk in result.risks_thanks {
    is_at_risk == any other: List<Boat> {
      look_alike(other, raft) and loses_thanks(other, newcomer, woken, place)
    }
  }

  // Every boat's hours have to be tried. By leaving earlier, the newcomer may escape one boat and
  // wake another, and another boat may wake a crew whose thanks she would have cost.
  possible = outcomes(raft)
  costs = possible.map(outcome => cost(outcome, newcomer, tonight, woken))

  prove possible.has(raft)
  Quote {
    least: costs.min() else panic("every raft has an outcome"),
    most: costs.max() else panic("every raft has an outcome"),
    risks_thanks: List.filled_by(raft.size, place => {
      possible.any(outcome => costs_thanks(outcome, newcomer, woken, place))
    }),
  }
}

// If a berth can cost nothing at all, no sleep is lost between the newcomer and any other boat.
pub proof fn free_is_quiet(raft: [Boat], newcomer: Size, tonight: Night, woken: [Text]) {
  require newcomer < raft.size, every boat in raft { boat.last_night >= tonight }

  claim if quote(raft, newcomer, tonight, woken).most == 0 {
    (every inner in raft[..newcomer] { lost_between(inner, raft[newcomer], tonight) == 0 })
      and every outer in raft[newcomer + 1..] { lost_between(raft[newcomer], outer, tonight) == 0 }
  }
}

// A quote gives away nothing about when any boat will really leave.
pub proof fn quote_keeps_the_secret(
  raft: [Boat],
  other: [Boat],
  newcomer: Size,
  tonight: Night,
  woken: [Text],
) {
  require look_alike(raft, other), newcomer < raft.size

  claim quote(raft, newcomer, tonight, woken) == quote(other, newcomer, tonight, woken)

  spec one = quote(raft, newcomer, tonight, woken)
  spec two = quote(other, newcomer, tonight, woken)
  prove every place in 0..raft.size { one.risks_thanks[place] == two.risks_thanks[place] }
}
