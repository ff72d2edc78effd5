// What one raft offers a waiting boat. It's worked out once, and the outline, the caption and the
// advice all show it.
import ./boat { Boat }
import ./forecast_specs { lost_between }
import ./game { Berth, Game }
import ./quote { Quote, free_is_quiet, quote }
import ./raft { Refusal, has_room_for }

pub type Offer {
  pub readonly berth: Berth,
  pub readonly boat: Boat,
  // Where she would lie, from the dock outward.
  pub readonly place: Size,
  pub readonly answer: Answer,
}

pub type Answer = refused(Refusal) | fits(Terms)

pub data Terms {
  // The raft's boats as they would lie, with her among them.
  lineup: List<Boat>,
  quote: Quote,
  // The dollars that she would add to tonight's discounts.
  price: Int,
}

pub fn Offer.new(game: Game, berth: Berth, boat: Boat, place: Size) -> Offer {
  require place <= game.raft(berth).boats.size
  proved require boat.last_night >= game.night

  claim result.berth == berth and result.boat == boat and result.place == place
  claim (result.answer is :fits(_)) == has_room_for(game.raft(berth), boat, game.night)

  // A boat that fits is quoted the forecast for this place in this raft.
  claim if result.answer is :fits(terms) {
    terms.quote
      == quote(game.raft(berth).with_boat(boat, place), place, game.night, game.woken(berth))
  }

  // It's only free if no sleep can be lost between her and the boats on either side, whenever they
  // leave. Those may still wake each other.
  claim if result.answer is :fits(terms) and terms.quote.most == 0 {
    every at, other in game.raft(berth).boats {
      if at < place {
        lost_between(other, boat, game.night) == 0
      } else {
        lost_between(boat, other, game.night) == 0
      }
    }
  }

  if game.raft(berth).refusal(boat, game.night) is some(reason) {
    return Offer { berth, boat, place, answer: :refused(reason) }
  }

  (lineup, woken) = (game.raft(berth).with_boat(boat, place), game.woken(berth))
  quoted = quote(lineup, place, game.night, woken)
  proof free_is_quiet(lineup, place, game.night, woken)
  terms = Terms { lineup, quote: quoted, price: game.price(berth, place) }
  Offer { berth, boat, place, answer: :fits(terms) }
}

pub fn Offer.fits(self) -> Bool { @answer is :fits(_) }
