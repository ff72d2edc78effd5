// A row of boats tied side by side. Only this module can change one, so its claims hold for every
// raft in the game.
import ./boat { Boat, Night }
import ./tide { UsualDepth }

// Any more would block the fairway.
pub const max_boats = 5

// The first boat lies against the dock.
pub type Raft { pub readonly usual_depth: UsualDepth, pub readonly boats: List<Boat> }
  // No boat lies outside a lighter one.
  claim every outer in 0..@boats.size {
    every inner in 0..outer { @boats[outer].kind.tons <= @boats[inner].kind.tons }
  }
  // No boat draws more than the usual depth. Game, which knows the night, answers for the tide.
  claim every boat in @boats { boat.draft <= @usual_depth }
  claim @boats.size <= max_boats

pub type Refusal = too_shallow | full

pub fn Raft.new(usual_depth: UsualDepth) -> Raft { Raft { usual_depth, boats: [] } }

pub spec fn floats_on(night: Night, usual: UsualDepth, boat: Boat) -> Bool {
  opaque

  boat.draft <= tide.depth_on(night, usual)
}

// True if she'd have enough water here tonight, and on each later night of her stay.
pub spec fn stays_afloat(raft: Raft, boat: Boat, tonight: Night) -> Bool {
  floats_on(tonight, raft.usual_depth, boat)
    and every night in tonight..=boat.last_night { floats_on(night, raft.usual_depth, boat) }
}

pub spec fn has_room_for(raft: Raft, boat: Boat, tonight: Night) -> Bool {
  raft.boats.size < max_boats and stays_afloat(raft, boat, tonight)
}

// Says why the boat can't be tied anywhere in this raft, or returns none if it can.
pub fn Raft.refusal(self, boat: Boat, tonight: Night) -> Refusal? {
  claim (result is none) == has_room_for(self, boat, tonight)

  // The reason that's given is true.
  claim if result == :too_shallow { not stays_afloat(self, boat, tonight) }
  claim if result == :full { @boats.size >= max_boats }

  prove floats_on(tide.low_night, @usual_depth, boat) == (boat.draft <= @usual_depth - tide.fall)

  // She can't be moved once she's tied up, so a low tide that's still to come counts too.
  if boat.draft > tide.least_depth(tonight, boat.last_night, @usual_depth) { return :too_shallow }
  if @boats.size == max_boats { return :full }
  none
}

// True if no boat inside her would be lighter, and none outside her heavier.
pub spec fn keeps_weight_order(raft: Raft, boat: Boat, place: Int) -> Bool {
  0 <= place <= raft.boats.size and every at, other in raft.boats {
    if at < place { other.kind.tons >= boat.kind.tons } else { other.kind.tons <= boat.kind.tons }
  }
}

// The first and the last of the places that her weight allows. There's always at least one.
pub data Places { innermost: Size, outermost: Size }

pub fn Raft.places_for(self, boat: Boat) -> Places {
  claim result.innermost <= result.outermost <= @boats.size
  claim every place: Int {
    keeps_weight_order(self, boat, place) == (result.innermost <= place <= result.outermost)
  }

  tons = boat.kind.tons
  Places {
    innermost: @boats.find_where(other => other.kind.tons <= tons) else @boats.size,
    outermost: @boats.find_where(other => other.kind.tons < tons) else @boats.size,
  }
}

pub fn Raft.allows(self, boat: Boat, place: Size) -> Bool {
  claim result == keeps_weight_order(self, boat, place)

  places = @places_for(boat)
  places.innermost <= place <= places.outermost
}

// The boats as they would lie with this one at `place`, and those from there on shifted out.
pub fn Raft.with_boat(self, boat: Boat, place: Size) -> List<Boat> {
  require place <= @boats.size

  claim result == @boats[..place] + [boat] + @boats[place..]

  var boats = copy @boats
  boats.insert(place, boat)
  boats
}

pub fn Raft.tie(edit self, boat: Boat, place: Size, tonight: Night) {
  require @allows(boat, place)

  claim succeeds == has_room_for(old self, boat, tonight)
  claim if succeeds {
    // She's where she was put, and the others keep their order.
    @boats.get(place) == boat and @boats.without(place) == old @boats
  } else {
    @boats == old @boats
  }

  claim @usual_depth == old @usual_depth

  if @refusal(boat, tonight) is some(reason) { fail reason }
  @boats.insert(place, boat)
}

// Lets one boat go. Those outside it close up in the same order.
pub fn Raft.cast_off(edit self, place: Size) {
  require place < @boats.size

  claim @boats == (old @boats)[..place] + (old @boats)[place + 1..]
  claim @usual_depth == old @usual_depth

  @boats.remove(place)
}
