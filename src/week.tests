// Whole weeks, against a model that follows the rules an hour at a time and calls none of the game.
import random
import ./arrivals { Seed, schedule }
import ./boat { Boat }
import ./game { Berth, Game }
import ./players { make_move, random_move }

data Model {
  rafts: [List<Boat>; 4] = [[], [], [], []],
  // The night, the hour, the action, who did it, who was woken and the hours that they lost.
  complaints: List<(Int, Int, Text, Text, Text, Int)> = [],
  thanks: Int = 0,
  fees: Int = 0,
  // Each time a boat was shifted this evening, her name and the arrival's.
  shifts: List<(Text, Text)> = [],
  sent_away: Int = 0,
}

fn Model.tie(edit self, boat: Boat, raft: Int, place: Size) {
  (inside, outside) = (copy @rafts[raft][..place], copy @rafts[raft][place..])
  expect inside.all(other => other.kind.tons >= boat.kind.tons)
  expect outside.all(other => other.kind.tons <= boat.kind.tons)
  @rafts[raft] = inside + [boat] + outside
  for other in outside { @shifts.push((other.name, boat.name)) }
}

fn Model.first_shifts(self) -> List<(Text, Text)> {
  @shifts.filter(shift => @shifts.first_where(other => other.0 == shift.0) == shift)
}

fn Model.play_night(edit self, night: Int) {
  for raft in 0..4 {
    depth = [14, 20, 25, 32][raft] - if night == 5 { 3 } else { 0 }
    for boat in @rafts[raft] {
      expect boat.draft <= depth
      @fees += boat.kind.fee - if @shifts.any(shift => shift.0 == boat.name) { 10 } else { 0 }
    }

    for hour in -3..=11 {
      @come_home(raft, night, hour)
      @set_sail(raft, night, hour)
    }
  }
}

fn Model.come_home(edit self, raft: Int, night: Int, hour: Int) {
  boats = copy @rafts[raft]
  for place, walker in boats {
    if walker.crew.bedtime != hour { continue }
    for deck in boats[..place] {
      asleep_for = hour - deck.crew.bedtime
      if asleep_for > 0 {
        @complaints.push((night, hour, "crossing", walker.name, deck.name, asleep_for))
      }
    }
  }
}

fn Model.set_sail(edit self, raft: Int, night: Int, hour: Int) {
  var gone = List<Boat>(), staying = List<Boat>()
  for boat in @rafts[raft] {
    if boat.last_night == night and boat.earliest + boat.delay == hour {
      gone.push(boat)
      if not @complaints.any(complaint => complaint.4 == boat.name) { @thanks += 1 }
      continue
    }

    staying.push(boat)
    if hour >= 8 { continue }
    for inner in gone {
      @complaints.push((night, hour, "departure", inner.name, boat.name, 8 - hour))
    }
  }

  @rafts[raft] = staying
}

fn complaints_in(game: Game) -> List<(Int, Int, Text, Text, Text, Int)> {
  game.log.flat_map(entry => entry.event.complaints.map(complaint => {
    event = entry.event
    guest = event.boats[complaint.place]
    (
      Int(entry.night),
      Int(event.hour()),
      "{event.action.name}",
      event.mover().name,
      guest.name,
      complaint.hours_lost,
    )
  }))
}

test "a week agrees with the model, and comes to an end" (seed: Seed, player: u8) {
  var game = Game.new(schedule(seed)), model = Model {}, rng = random.new(player)
  for night, arrivals in schedule(seed) {
    var queue = copy arrivals
    model.shifts = []
    while not queue.is_empty() {
      expect game.fees == model.fees and game.discounts_given(night).is_empty()
      move = random_move(game, edit rng)
      boat = queue.remove(move?.choice else 0)
      if move is some(made) {
        model.tie(boat, Int(made.berth), made.place)
      } else {
        model.sent_away += 1
      }

      make_move(edit game, move)
    }

    game.finish_night()
    game.leave_morning()
    model.play_night(night)

    goodwill = 30 + model.thanks - model.complaints.sum(complaint => complaint.5)
    expect complaints_in(game).sorted() == model.complaints.sorted()
    expect Berth.all.all(berth => game.raft(berth).boats == model.rafts[Int(berth)])
    expect game.goodwill() == goodwill and game.fees == model.fees
    expect game.discounts_given(night).map(given => (given.shifted, given.arrival))
      == model.first_shifts()
    expect game.sent_away == model.sent_away
    expect game.log.map(entry => (entry.night, entry.event.hour())).is_sorted()
    expect (game.phase is :over) == (goodwill <= 0 or night == 6)
    if goodwill <= 0 { return }
  }

  expect game.rafts.all(raft => raft.boats.is_empty())
}
