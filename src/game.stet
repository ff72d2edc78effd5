// One holiday week in the harbor: its state, and then the play of an evening, a night and a
// morning. This module knows nothing about the screen.
import ./arrivals { Schedule, is_playable }
import ./boat { Boat, Kind, Night, final_night }
import ./ceiling { best_score, most_from_boat, most_in_week, night_is_paid }
import ./event { Action, Event }
import ./raft { Raft, floats_on, has_room_for }
import ./tide { UsualDepth }

part discounts, game_specs

// The places along the dock where a raft can lie.
pub table Berth | title: Str  | usual_depth: UsualDepth {
  slipway       | "Slipway"   | 14
  chandlery     | "Chandlery" | 20
  fuel_dock     | "Fuel dock" | 25
  pierhead      | "Pierhead"  | 32
}

// Every berth has 0.3m less water on Saturday night, and its usual depth on the other six.
claim every berth: Berth {
  every night in 0..7 {
    tide.depth_on(night, berth.usual_depth)
      == if night == 5 { [11, 17, 22, 29][Int(berth)] } else { [14, 20, 25, 32][Int(berth)] }
  }
}

// The player chooses among this many boats at the head of the queue.
pub const max_waiting = 3

pub const starting_goodwill = 30

// It's morning once the night's last boat has left. The week is over after Sunday night, or on the
// first morning with no goodwill.
pub type Phase = evening | night | morning | over

data Spot { berth: Berth, place: Size }

// A line of the logbook. A crew that leaves without ever having been woken gives its thanks.
pub data Entry { night: Night, berth: Berth, event: Event, gives_thanks: Bool }

pub fn Entry.goodwill(self) -> Int {
  (if @gives_thanks { 1 } else { 0 }) - @event.cost()
}

pub type Game {
  pub readonly schedule: Schedule,
  pub readonly night: Night = 0,
  pub readonly phase: Phase = :evening,
  // One for each Berth, in order.
  pub readonly rafts: [Raft; 4],
  // This evening's boats that haven't been dealt with.
  pub readonly queue: List<Boat>,
  // Tonight's crews that have yet to cross a deck, with the next one last.
  ashore: List<Spot> = [],
  pub readonly log: List<Entry> = [],
  // For each night. This evening's don't come off until nightfall.
  discounts: [List<Discount>; 7] = [[], [], [], [], [], [], []],
  // What's left after the discounts.
  pub readonly fees: Int = 0,
  pub readonly sent_away: Int = 0,
}
  // Each raft keeps to the usual depth of the berth where it lies.
  claim every berth: Berth { @rafts[Int(berth)].usual_depth == berth.usual_depth }
  // No boat lies in water too shallow for it, tonight or on any night of its stay.
  claim every berth: Berth {
    every boat in @rafts[Int(berth)].boats {
      boat.draft <= tide.depth_on(@night, berth.usual_depth)
        and every night in @night..=boat.last_night { floats_on(night, berth.usual_depth, boat) }
    }
  }
  claim is_playable(@schedule)
  // There's a boat to place all evening, and none is left waiting when night falls.
  claim (@phase is :evening) == (@queue.size > 0)
  claim every boat in @queue { boat.last_night >= @night }
  // A crew that's ashore has a boat to come back to, and a deck to cross on the way.
  claim @phase is :night or @ashore.size == 0
  claim every spot in @ashore { 0 < spot.place < @rafts[Int(spot.berth)].boats.size }
  // Crews come home in order of bedtime.
  claim every next in 0..@ashore.size {
    every later in 0..next {
      bedtime_at(@rafts, @ashore[next]) <= bedtime_at(@rafts, @ashore[later])
    }
  }
  // No boat outstays its last night, so the harbor is empty after Sunday's.
  claim every berth: Berth {
    every boat in @rafts[Int(berth)].boats {
      if @phase is :morning | :over { boat.last_night > @night } else { boat.last_night >= @night }
    }
  }
  // No boat gets two discounts in a night, and each evening starts with none.
  claim every night in 0..7 { are_for_different_boats(@discounts[night]) }
  claim every night in @night + 1..7 { @discounts[night].size == 0 }
  // The week's visitors never change.
  claim every method { @schedule == old @schedule }
  // No play of a week scores above its ceiling, which is where its best score starts. `record` only
  // does half of a departure, and `advance` answers for the whole.
  claim every method except [record] { best_score(self) <= best_score(old self) }

pub fn Game.new(schedule: Schedule) -> Game {
  proved require is_playable(schedule)

  claim result.schedule == schedule and best_score(result) == most_in_week(schedule)

  rafts = [
    Raft.new(Berth.slipway.usual_depth),
    Raft.new(Berth.chandlery.usual_depth),
    Raft.new(Berth.fuel_dock.usual_depth),
    Raft.new(Berth.pierhead.usual_depth),
  ]

  Game { schedule, rafts, queue: schedule[0] }
}

pub fn Game.raft(self, berth: Berth) -> read Raft { @rafts[Int(berth)] }

pub fn Game.waiting(self) -> [Boat] { @queue.first_items(max_waiting) }

pub fn Game.goodwill(self) -> Int { starting_goodwill + @log.sum(entry => entry.goodwill()) }

// The names of the boats in a raft whose crews have no thanks left to give.
pub fn Game.woken(self, berth: Berth) -> List<Text> {
  claim every boat in @raft(berth).boats { result.has(boat.name) != slept_well(@log, boat.name) }

  @raft(berth).boats.filter(boat => @has_woken(boat)).map(boat => boat.name)
}

fn Game.has_woken(self, boat: Boat) -> Bool { @log.any(entry => entry.event.woke(boat)) }

// The evening, when each boat in the queue is tied up or sent away.

// Ties one of the waiting boats at a place in a raft, or fails with the raft's refusal.
pub fn Game.tie_up(edit self, choice: Size, berth: Berth, place: Size) {
  require @phase is :evening, choice < @waiting().size, @raft(berth).allows(@queue[choice], place)

  claim succeeds == has_room_for((old self).raft(berth), (old @queue)[choice], old @night)
  claim if succeeds {
    boats = (old self).raft(berth).boats
    @raft(berth).boats == boats[..place] + [(old @queue)[choice]] + boats[place..]
      and @queue == (old @queue).without(choice)
      and evening_went_on(old self, self)
  }

  // Tonight's discounts grow by just the price that was shown.
  claim if succeeds {
    dollars_off_tonight(self) == dollars_off_tonight(old self) + (old self).price(berth, place)
      and discounts_went_to(
        (old self).raft(berth).boats[place..],
        (old @queue)[choice],
        old self,
        self,
      )
  }

  claim every other: Berth { other == berth or @raft(other) == (old self).raft(other) }
  claim @sent_away == old @sent_away
  claim if fails { self == old self }

  arrival = @queue[choice]
  discounts =
    @newly_shifted(berth, place).map(shifted => Discount { shifted, arrival: arrival.name })
  @rafts[Int(berth)].tie(arrival, place, @night)
  @discounts[@night].append(discounts)
  @next_boat_or_nightfall(choice)
}

pub fn Game.send_away(edit self, choice: Size) {
  require @phase is :evening, choice < @waiting().size

  claim @rafts == old @rafts and @queue == (old @queue).without(choice)
  claim @sent_away == old @sent_away + 1 and evening_went_on(old self, self)
  claim @discounts == old @discounts

  @sent_away += 1
  @next_boat_or_nightfall(choice)
}

// Takes the boat that was dealt with out of the queue. If she was the last, night falls.
fn Game.next_boat_or_nightfall(edit self, choice: Size) {
  proved require choice < @queue.size

  claim best_score(self) <= best_score(old self) - most_from_boat((old @queue)[choice], old @night)
  claim evening_went_on(old self, self)

  @queue.remove(choice)
  if not @queue.is_empty() { return }

  proof night_is_paid(@rafts[0].boats, @night)
  proof night_is_paid(@rafts[1].boats, @night)
  proof night_is_paid(@rafts[2].boats, @night)
  proof night_is_paid(@rafts[3].boats, @night)
  @phase = :night
  @fees += @fees_tonight()
  @ashore = @crews_to_come_home()
}

// Every boat that's tied up pays, less the evening's discounts.
fn Game.fees_tonight(self) -> Int {
  @rafts.sum(raft => raft.boats.sum(boat => boat.kind.fee))
    - discount_dollars * @discounts[@night].size
}

// The one with the earliest bedtime is last. A crew against the dock has no deck to cross.
fn Game.crews_to_come_home(self) -> List<Spot> {
  crossers = @spots().filter(spot => spot.place > 0)
  crossers.sorted_by(spot => @boat_at(spot).crew.bedtime).reversed()
}

// The night, when the crews come home and then the boats leave.

// Plays the night's next crossing or departure, or ends the night if there are no more.
pub fn Game.advance(edit self) {
  require @phase is :night

  claim never panics
  claim 0 <= steps_left(self) < steps_left(old self)
  claim @phase is :night | :morning and @night == old @night and @fees == old @fees
  claim @discounts == old @discounts
  claim if @phase is :night {
    @log.last() is some(entry)
      and @log == old @log + [entry]
      and accounts_for(entry, old self, self)
      and is_next(entry, old self, self)
      and entry.gives_thanks
        == (entry.event.action is :departure and slept_well(old @log, entry.event.mover().name))
  } else {
    @log == old @log and @rafts == old @rafts and (old @ashore).size == 0
  }

  if @ashore.pop() is some(spot) {
    @record(:crossing, spot)
  } else if @next_to_leave() is some(spot) {
    @record(:departure, spot)
    @rafts[Int(spot.berth)].cast_off(spot.place)
  } else {
    @phase = :morning
  }
}

// Of those that leave in the same hour the outermost goes first, so they don't wake each other.
fn Game.next_to_leave(self) -> Spot? {
  claim if result is some(spot) {
    goes_first(self, spot)
  } else {
    every berth: Berth {
      every boat in @raft(berth).boats { boat.last_night != @night }
    }
  }

  spots = @spots()
  prove every berth: Berth {
    every place in 0..@raft(berth).boats.size { spots.has(Spot { berth, place }) }
  }

  due = spots.filter(spot => @boat_at(spot).last_night == @night)
  due.min_by(spot => (@boat_at(spot).leaves_at(), -spot.place))
}

fn Game.record(edit self, action: Action, spot: Spot) {
  event = Event.new(action, @raft(spot.berth).boats, spot.place)
  gives_thanks = action is :departure and not @has_woken(event.mover())
  @log.push(Entry { night: @night, berth: spot.berth, event, gives_thanks })
}

// Plays the rest of the night at once, for a player who skips it.
pub fn Game.finish_night(edit self) {
  claim never panics
  claim terminates
  claim if old @phase is :night { @phase is :morning } else { self == old self }
  claim @night == old @night and @fees == old @fees and @discounts == old @discounts

  // No complaint is taken back, and the log gains an entry for each crew that was still ashore and
  // each boat that leaves.
  claim @log.starts_with(old @log) and events_in_all(self) == events_in_all(old self)

  // Whoever isn't due to leave is still there in the morning, in the same order.
  claim if old @phase is :night {
    every berth: Berth { @raft(berth).boats == staying(old self, berth) }
  }

  while @phase is :night {
    invariant @night == old @night and @fees == old @fees and @discounts == old @discounts
    invariant @log.starts_with(old @log)
    invariant events_in_all(self) == events_in_all(old self)
    invariant every berth: Berth { staying(self, berth) == staying(old self, berth) }
    decreases steps_left(self)

    @advance()
  }
}

// The morning, when the goodwill is judged.

// Goes on to the next evening, or ends the week.
pub fn Game.leave_morning(edit self) {
  require @phase is :morning

  claim @rafts == old @rafts and @log == old @log and @fees == old @fees
  claim @discounts == old @discounts
  claim if old @night == 6 or (old self).goodwill() <= 0 {
    @phase is :over and @night == old @night
  } else {
    @phase is :evening and @night == old @night + 1 and @queue == (old @schedule)[@night]
  }

  if @night == final_night or @goodwill() <= 0 {
    @phase = :over
    return
  }

  prove every berth: Berth {
    every boat in @raft(berth).boats { floats_on(@night + 1, berth.usual_depth, boat) }
  }

  @night += 1
  @queue = @schedule[@night]
  @phase = :evening
}

// Finding the boats in the harbor.

fn Game.spots(self) -> List<Spot> {
  claim every spot: Spot {
    result.count_of(spot) == if spot.place < @raft(spot.berth).boats.size { 1 } else { 0 }
  }

  var spots = List<Spot>()
  for done, berth in Berth.all {
    invariant every spot: Spot {
      spots.count_of(spot)
        == if Int(spot.berth) < done and spot.place < @raft(spot.berth).boats.size { 1 } else { 0 }
    }

    spec before = spots
    for place in 0..@raft(berth).boats.size {
      invariant every spot: Spot {
        spots.count_of(spot)
          == before.count_of(spot) + if spot.berth == berth and spot.place < place { 1 } else { 0 }
      }

      spots.push(Spot { berth, place })
    }
  }

  spots
}

fn Game.boat_at(self, spot: Spot) -> read Boat { @raft(spot.berth).boats[spot.place] }
