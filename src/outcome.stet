// The ways that a lineup could turn out, and what each would cost. A quote is made from these.
import ./boat { Boat, Night, window_hours }
import ./clash { crossings_cost, departure_cost }
import ./event { lost_to_crossing }
import ./forecast_specs { goodwill_lost, look_alike, loses_thanks, will_wake }

// The lineup as it could turn out, once for each choice of hours that its boats' windows allow.
pub fn outcomes(lineup: [Boat]) -> List<List<Boat>> {
  claim every outcome in result { look_alike(outcome, lineup) }
  claim every other: List<Boat> {
    if look_alike(other, lineup) { result.has(other) }
  }

  outermost = lineup.last() else return [[]]
  insides = outcomes(lineup[..lineup.size - 1])
  whole = insides.flat_map(inside => {
    List.filled_by(window_hours + 1, delay => inside + [Boat { ..outermost, delay }])
  })

  prove every other: List<Boat> {
    if look_alike(other, lineup) { whole.has(other) }
  } by {
    spec inside = other[..other.size - 1]
    spec last = other[other.size - 1]
    prove look_alike(inside, lineup[..lineup.size - 1])
    prove insides.has(inside)
    prove other == inside + [Boat { ..outermost, delay: last.delay }]
    prove List.filled_by(
      window_hours + 1,
      delay => inside + [Boat { ..outermost, delay }],
    )[last.delay] == other
  }

  whole
}

// The next five functions go by the boats' exact hours, so give them an outcome and not the lineup.
fn lost_as_it_leaves(inner: Boat, outer: Boat) -> Int {
  departure_cost(inner, inner.leaves_at(), outer, outer.leaves_at())
}

fn sleep_cost(inner: Boat, outer: Boat, tonight: Night) -> Int {
  crossings_cost(inner, outer, tonight) + lost_as_it_leaves(inner, outer)
}

fn wakes(outcome: [Boat], at: Size, place: Size) -> Bool {
  require at < outcome.size, place < outcome.size

  claim result == will_wake(outcome, at, place)

  if at < place {
    lost_as_it_leaves(outcome[at], outcome[place]) > 0
  } else {
    lost_to_crossing(outcome[place], outcome[at]) > 0
  }
}

pub fn costs_thanks(outcome: [Boat], newcomer: Size, woken: [Text], place: Size) -> Bool {
  require newcomer < outcome.size, place < outcome.size

  claim result == loses_thanks(outcome, newcomer, woken, place)

  is_hers = place == newcomer
  if not is_hers and (not wakes(outcome, newcomer, place) or woken.has(outcome[place].name)) {
    return false
  }

  // If another boat wakes this crew, that costs her own thanks, but spares her the blame for
  // theirs.
  for at in 0..outcome.size {
    if at != newcomer and wakes(outcome, at, place) { return is_hers }
  }

  not is_hers
}

pub fn cost(outcome: [Boat], newcomer: Size, tonight: Night, woken: [Text]) -> Int {
  require newcomer < outcome.size

  claim result == goodwill_lost(outcome, newcomer, tonight, woken)

  boat = outcome[newcomer]
  var total = outcome[..newcomer].sum(inner => sleep_cost(inner, boat, tonight))
    + outcome[newcomer + 1..].sum(outer => sleep_cost(boat, outer, tonight))

  for place in 0..outcome.size {
    if costs_thanks(outcome, newcomer, woken, place) { total += 1 }
  }

  total
}
