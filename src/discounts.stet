// What it costs in dollars to shift a boat, and the terms that Game's claims about that use. It's a
// part of game.stet, since it reads this evening's discounts, which are private until nightfall.
part of game

// The dollars that come off a night's fee for a boat that was shifted that evening.
pub const discount_dollars = 10

// Even the cheapest boat is never paid to stay.
claim every kind: Kind { kind.fee > discount_dollars }

// The names of a boat that was shifted, and of the first arrival that she made way for that
// evening.
pub data Discount { shifted: Text, arrival: Text }

// The dollars that tying a boat at this place would add to tonight's discounts.
pub fn Game.price(self, berth: Berth, place: Size) -> Int {
  require place <= @raft(berth).boats.size

  discount_dollars * @newly_shifted(berth, place).size
}

// The boats that an arrival at this place would shift, and that have no discount yet tonight.
fn Game.newly_shifted(self, berth: Berth, place: Size) -> List<Text> {
  require place <= @raft(berth).boats.size

  spec shifted = @raft(berth).boats[place..]
  claim every later in 0..result.size {
    every earlier in 0..later { result[earlier] != result[later] }
  }

  claim every boat in shifted { result.has(boat.name) != @has_discount(boat.name) }
  claim every name in result {
    not @has_discount(name) and any boat in shifted { boat.name == name }
  }

  var names = List<Text>()
  for boat in @raft(berth).boats[place..] {
    if not @has_discount(boat.name) { names.push_unique(boat.name) }
  }

  names
}

fn Game.has_discount(self, name: Str) -> Bool {
  @discounts[@night].any(given => given.shifted == name)
}

// The discounts that have come off this night's fees.
pub fn Game.discounts_given(self, night: Night) -> [Discount] {
  if night == @night and @phase is :evening { [] } else { @discounts[night] }
}

// The dollars that have gone in discounts this week.
pub fn Game.dollars_off(self) -> Int {
  var count = 0
  for night in 0..=@night { count += @discounts_given(night).size }
  discount_dollars * count
}

// The rest is for the claims. It states the $10 for itself, so that one slip can't change both.

spec fn dollars_off_tonight(game: Game) -> Int { 10 * game.discounts[game.night].size }

spec fn are_for_different_boats(discounts: [Discount]) -> Bool {
  every later in 0..discounts.size {
    every earlier in 0..later { discounts[earlier].shifted != discounts[later].shifted }
  }
}

// True if each of the `shifted` boats has a discount tonight, those that are new are just for them
// and name the arrival, and no other discount has changed.
spec fn discounts_went_to(shifted: [Boat], arrival: Boat, before: Game, after: Game) -> Bool {
  (had, has) = (before.discounts[before.night], after.discounts[before.night])
  has.starts_with(had)
    and (every boat in shifted {
      any given in has { given.shifted == boat.name }
    })
    and (every given in has[had.size..] {
      given.arrival == arrival.name and any boat in shifted { boat.name == given.shifted }
    })
    and every night in 0..7 {
      night == before.night or after.discounts[night] == before.discounts[night]
    }
}
