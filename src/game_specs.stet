// The terms that Game's claims use, in the order of the play. None of this runs. Where it looks
// like a copy of game.stet, that's so that one slip can't change both the code and its check.
part of game

// The evening.

// True if night has fallen just when the last boat was dealt with. Then each boat that's tied up
// has paid once, less tonight's discounts, and each crew with a deck to cross is due home once.
spec fn evening_went_on(before: Game, after: Game) -> Bool {
  after.night == before.night
    and after.log == before.log
    and if after.queue.size > 0 {
      after.fees == before.fees
    } else {
      after.phase is :night
        and after.fees
          == before.fees
            + after.rafts.sum(raft => raft.boats.sum(boat => boat.kind.fee))
            - dollars_off_tonight(after)
        and every berth: Berth {
          every place in 1..after.raft(berth).boats.size {
            after.ashore.count_of(Spot { berth, place }) == 1
          }
        }
    }
}

// The night.

spec fn bedtime_at(rafts: [Raft; 4], spot: Spot) -> Int {
  rafts[Int(spot.berth)].boats.get(spot.place)?.crew.bedtime else 0
}

// The most crossings and departures that the night can still hold, and one for the dawn.
spec fn steps_left(game: Game) -> Int {
  if game.phase is not :night { return 0 }
  1 + game.ashore.size + game.rafts.sum(raft => raft.boats.size)
}

// True if `entry` is what was due next. No boat leaves until every crew is home.
spec fn is_next(entry: Entry, before: Game, after: Game) -> Bool {
  spot = Spot { berth: entry.berth, place: entry.event.place }
  entry.night == before.night and match entry.event.action {
    :crossing => before.ashore == after.ashore + [spot]
    :departure => before.ashore.size == 0 and goes_first(before, spot)
  }
}

// True if the boat at `spot` is due to leave this morning, and no other is due before it.
spec fn goes_first(game: Game, spot: Spot) -> Bool {
  mover = game.raft(spot.berth).boats.get(spot.place) else return false
  mover.last_night == game.night and every berth: Berth {
    every place, boat in game.raft(berth).boats {
      if boat.last_night == game.night {
        (mover.leaves_at(), -spot.place) <= (boat.leaves_at(), -place)
      }
    }
  }
}

// True if `entry` tells of the raft as it lay, and accounts for all that has changed in the harbor.
spec fn accounts_for(entry: Entry, before: Game, after: Game) -> Bool {
  event = entry.event
  event.boats == before.raft(entry.berth).boats and every berth: Berth {
    if berth == entry.berth and event.action is :departure {
      after.raft(berth).boats == event.boats[..event.place] + event.boats[event.place + 1..]
    } else {
      after.raft(berth) == before.raft(berth)
    }
  }
}

// True if the boat of this name has made no complaint in the log.
spec fn slept_well(log: [Entry], name: Str) -> Bool {
  every entry in log {
    every complaint in entry.event.complaints { entry.event.boats[complaint.place].name != name }
  }
}

// The boats in a raft that aren't due to leave this morning.
spec fn staying(game: Game, berth: Berth) -> [Boat] {
  game.raft(berth).boats.filter(boat => boat.last_night != game.night)
}

// The events that the log has, and the most that it can still gain from the boats in the harbor.
spec fn events_in_all(game: Game) -> Int {
  game.log.size + game.ashore.size + game.rafts.sum(raft => raft.boats.size)
}
