// A week's ceiling, which no play of it scores above, and the terms in which that's proved.
//
// A new game's `best_score` is the ceiling, and Game claims that no move raises it. `score.points`
// claims to be within it.
import ./arrivals { Schedule, is_playable }
import ./boat { Boat, Night }
import ./game { Berth, Entry, Game, starting_goodwill }
import ./raft { floats_on }
import ./score { points_per_goodwill }
import ./tide

// It ignores full rafts, discounts and complaints, so the best play may score less.
pub fn of_week(schedule: Schedule) -> Int {
  proved require is_playable(schedule)

  claim result == most_in_week(schedule)

  var total = points_per_goodwill * starting_goodwill
  for night, boats in schedule {
    invariant total + most_from_evenings(schedule, night) == most_in_week(schedule)

    for boat in boats { total += of_boat(boat, night) }
  }

  total
}

// All her fees and her thanks, unless no raft has the water for her whole stay.
fn of_boat(boat: Boat, arrives: Night) -> Int {
  proved require arrives <= boat.last_night

  claim result == most_from_boat(boat, arrives)

  has_water = Berth.all.any(
    berth => boat.draft <= tide.least_depth(arrives, boat.last_night, berth.usual_depth)
  )
  if has_water {
    boat.kind.fee * (boat.last_night - arrives + 1) + points_per_goodwill
  } else {
    0
  }
}

// The rest is for the claims. It states the rules' numbers for itself, and doesn't take the code's
// constants or `Entry.goodwill`, so that one slip can't change both.
const stated_starting_goodwill = 30
const stated_goodwill_for_thanks = 1
const stated_points_per_goodwill = 5

spec fn points_for(goodwill: Int) -> Int { stated_points_per_goodwill * goodwill }

spec fn goodwill_from(entry: Entry) -> Int {
  (if entry.gives_thanks { stated_goodwill_for_thanks } else { 0 })
    - entry.event.complaints.sum(complaint => complaint.hours_lost)
}

// The score from a boat's thanks, and from her fees for this night and the rest of her stay.
pub spec fn due_from(boat: Boat, night: Int) -> Int {
  boat.kind.fee * (boat.last_night - night + 1) + points_for(stated_goodwill_for_thanks)
}

// The most that a boat which comes on this evening can add to the score.
pub spec fn most_from_boat(boat: Boat, arrives: Night) -> Int {
  has_water = any berth: Berth {
    every night in arrives..=boat.last_night { floats_on(night, berth.usual_depth, boat) }
  }

  if has_water { due_from(boat, arrives) } else { 0 }
}

// The same for all the boats that come on this evening or later.
spec fn most_from_evenings(schedule: Schedule, night: Int) -> Int {
  if not 0 <= night < 7 { return 0 }
  schedule[night].sum(boat => most_from_boat(boat, night)) + most_from_evenings(schedule, night + 1)
}

// The same for the whole week, with the goodwill that it starts with.
pub spec fn most_in_week(schedule: Schedule) -> Int {
  points_for(stated_starting_goodwill) + most_from_evenings(schedule, 0)
}

// The score so far, and the most that can be added by the boats that are tied up, those that are
// waiting, and those that have yet to come.
pub spec fn best_score(game: Game) -> Int {
  unpaid = if game.phase is :evening { game.night } else { game.night + 1 }
  game.fees
    + points_for(stated_starting_goodwill + game.log.sum(entry => goodwill_from(entry)))
    + game.rafts.sum(raft => raft.boats.sum(boat => due_from(boat, unpaid)))
    + game.queue.sum(boat => most_from_boat(boat, game.night))
    + most_from_evenings(game.schedule, game.night + 1)
}

// Nightfall moves a night's fees from what's due into the score.
pub proof fn night_is_paid(boats: [Boat], night: Night) {
  claim boats.sum(boat => due_from(boat, night))
    == boats.sum(boat => boat.kind.fee) + boats.sum(boat => due_from(boat, night + 1))
}
