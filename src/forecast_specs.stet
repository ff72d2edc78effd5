// What a berth will really cost, which is what the claims of clash.stet and quote.stet hold them
// to. None of this runs, so it may know when each boat will leave. It calls none of the code that
// it checks, so that one slip can't change both.
import ./boat { Boat, Night, window_hours }

// The hours of sleep that will really be lost between two boats in one raft, from tonight on.
pub spec fn lost_between(inner: Boat, outer: Boat, tonight: Night) -> Int {
  nights = min(inner.last_night, outer.last_night) - tonight + 1
  crossings = nights * max(outer.crew.bedtime - inner.crew.bedtime, 0)

  hour = inner.earliest + inner.delay
  outer_stays_longer = outer.last_night > inner.last_night
    or (outer.last_night == inner.last_night and outer.earliest + outer.delay > hour)

  if outer_stays_longer and hour < 8 { crossings + 8 - hour } else { crossings }
}

// The same boat, if it leaves at the start of its window, or at the end.
pub spec fn prompt(boat: Boat) -> Boat { Boat { ..boat, delay: 0 } }
pub spec fn tardy(boat: Boat) -> Boat { Boat { ..boat, delay: window_hours } }

// True if the boat at `at` will wake the crew at `place`, from tonight on.
pub spec fn will_wake(lineup: [Boat], at: Int, place: Int) -> Bool {
  other = lineup.get(at) else return false
  sleeper = lineup.get(place) else return false
  if at < place {
    other.leaves_at() < 8
      and (other.last_night, other.leaves_at()) < (sleeper.last_night, sleeper.leaves_at())
  } else {
    other.crew.bedtime > sleeper.crew.bedtime
  }
}

// True if the crew at `place` would give thanks were the newcomer alone, and won't if she's here.
pub spec fn loses_thanks(lineup: [Boat], newcomer: Int, woken: [Text], place: Int) -> Bool {
  sleeper = lineup.get(place) else return false
  is_woken_anyway = any at in 0..lineup.size { at != newcomer and will_wake(lineup, at, place) }
  has_none = place != newcomer and (woken.has(sleeper.name) or is_woken_anyway)
  not has_none and any at in 0..lineup.size { will_wake(lineup, at, place) }
}

// The goodwill that will really be lost by having the newcomer here, if no more boats come.
pub spec fn goodwill_lost(lineup: [Boat], newcomer: Int, tonight: Night, woken: [Text]) -> Int {
  boat = lineup.get(newcomer) else return 0
  lineup[..newcomer].sum(inner => lost_between(inner, boat, tonight))
    + lineup[newcomer + 1..].sum(outer => lost_between(boat, outer, tonight))
    + range_list(0, lineup.size).count(place => loses_thanks(lineup, newcomer, woken, place))
}

// True if these are the same boats, apart from when they really leave.
pub spec fn look_alike(one: [Boat], other: [Boat]) -> Bool {
  one.size == other.size and every at in 0..one.size { prompt(one[at]) == prompt(other[at]) }
}
