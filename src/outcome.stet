// The ways that a lineup could turn out, and what each would cost. A quote is made from these.
import ./boat { Boat, Night, window_hours }
import ./clash { crossings_cost, departure_cost }
import ./event { lost_to_crossing }
import ./forecast_specs { goodwill_lost, look_alike, loses_thanks, will_wake }

// A lineup in which each boat leaves at an hour that's been supposed for it. No other module
// of the forecast reads an exact hour, and no other can make an Outcome. So the real hours, which
// are a secret, can't be passed in by mistake.
pub type Outcome { pub readonly boats: List<Boat> }

// One for each choice of hours that the boats' windows allow.
pub fn outcomes(lineup: [Boat]) -> List<Outcome> {
  claim every outcome in result { look_alike(outcome.boats, lineup) }
  claim every other: List<Boat> {
    if look_alike(other, lineup) { result.has(Outcome { boats: other }) }
  }

  outermost = lineup.last() else return [Outcome { boats: [] }]
  insides = outcomes(lineup[..lineup.size - 1])
  whole = insides.flat_map(inside => {
    List.filled_by(window_hours + 1, delay => Outcome {
      boats: inside.boats + [Boat { ..outermost, delay }],
    })
  })

  prove every other: List<Boat> {
    if look_alike(other, lineup) { whole.has(Outcome { boats: other }) }
  } by {
    spec inside = other[..other.size - 1]
    spec last = other[other.size - 1]
    prove look_alike(inside, lineup[..lineup.size - 1])
    prove insides.has(Outcome { boats: inside })
    prove other == inside + [Boat { ..outermost, delay: last.delay }]
    prove List.filled_by(window_hours + 1, delay => Outcome {
      boats: inside + [Boat { ..outermost, delay }],
    })[last.delay] == Outcome { boats: other }
  }

  whole
}

// The goodwill that's lost by having the newcomer here, in sleep and in thanks.
pub fn Outcome.cost(self, newcomer: Size, tonight: Night, woken: [Text]) -> Int {
  require newcomer < @boats.size

  claim result == goodwill_lost(@boats, newcomer, tonight, woken)

  boat = @boats[newcomer]
  var total = @boats[..newcomer].sum(inner => sleep_cost(inner, boat, tonight))
    + @boats[newcomer + 1..].sum(outer => sleep_cost(boat, outer, tonight))

  for place in 0..@boats.size {
    if @costs_thanks(newcomer, woken, place) { total += 1 }
  }

  total
}

// True if the newcomer is why the crew at `place` gives no thanks.
pub fn Outcome.costs_thanks(self, newcomer: Size, woken: [Text], place: Size) -> Bool {
  require newcomer < @boats.size, place < @boats.size

  claim result == loses_thanks(@boats, newcomer, woken, place)

  is_hers = place == newcomer
  if not is_hers and (not @wakes(newcomer, place) or woken.has(@boats[place].name)) { return false }

  // If another boat wakes this crew, that costs her own thanks, but spares her the blame for
  // theirs.
  for at in 0..@boats.size {
    if at != newcomer and @wakes(at, place) { return is_hers }
  }

  not is_hers
}

fn Outcome.wakes(self, at: Size, place: Size) -> Bool {
  require at < @boats.size, place < @boats.size

  claim result == will_wake(@boats, at, place)

  if at < place {
    lost_as_it_leaves(@boats[at], @boats[place]) > 0
  } else {
    lost_to_crossing(@boats[place], @boats[at]) > 0
  }
}

fn sleep_cost(inner: Boat, outer: Boat, tonight: Night) -> Int {
  crossings_cost(inner, outer, tonight) + lost_as_it_leaves(inner, outer)
}

fn lost_as_it_leaves(inner: Boat, outer: Boat) -> Int {
  departure_cost(inner, inner.leaves_at(), outer, outer.leaves_at())
}
