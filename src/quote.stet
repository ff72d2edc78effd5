// The forecast behind a raft's caption: the whole cost of a berth in goodwill, going only by what
// the crews have said.
//
// The advice's clashes can't be added up to give this. A boat leaves at just one hour, which may be
// the worst for one neighbor and the best for another, and a crew loses its thanks only once. So a
// quote tries every outcome, and in return can't say who wakes whom.
//
// A lineup is a raft's boats as they would lie with the newcomer among them, and `newcomer` is her
// place in it.
import ./boat { Boat, Night }
import ./forecast_specs { goodwill_lost, look_alike, loses_thanks, lost_between }
import ./outcome { outcomes }

// The goodwill that a berth would cost in sleep and thanks, compared with a raft to itself, if no
// more boats came.
pub data Quote {
  least: Int,
  most: Int,
  // For each boat from the dock outward, the newcomer included, whether its thanks could be lost.
  risks_thanks: List<Bool>,
}

// `woken` names the boats in the raft whose crews have been woken already.
pub fn quote(lineup: [Boat], newcomer: Size, tonight: Night, woken: [Text]) -> Quote {
  require newcomer < lineup.size

  // Whenever the boats really leave, the cost is in the range.
  claim result.least <= goodwill_lost(lineup, newcomer, tonight, woken) <= result.most

  // It would be at any other hours, too.
  claim every other: List<Boat> {
    if look_alike(other, lineup) {
      result.least <= goodwill_lost(other, newcomer, tonight, woken) <= result.most
    }
  }

  // Both ends of the range can happen.
  claim any other: List<Boat> {
    look_alike(other, lineup) and goodwill_lost(other, newcomer, tonight, woken) == result.least
  }

  claim any other: List<Boat> {
    look_alike(other, lineup) and goodwill_lost(other, newcomer, tonight, woken) == result.most
  }

  // Thanks that will be lost are at risk, and so are just those that could be.
  claim result.risks_thanks.size == lineup.size
  claim every place, is_at_risk in result.risks_thanks {
    if loses_thanks(lineup, newcomer, woken, place) { is_at_risk }
  }

  claim every place, is_at_risk in result.risks_thanks {
    is_at_risk == any other: List<Boat> {
      look_alike(other, lineup) and loses_thanks(other, newcomer, woken, place)
    }
  }

  // Every boat's hours have to be tried. By leaving earlier, the newcomer may escape one boat and
  // wake another, and another boat may wake a crew whose thanks she would have cost.
  possible = outcomes(lineup)
  costs = possible.map(outcome => outcome.cost(newcomer, tonight, woken))

  prove any outcome in possible { outcome.boats == lineup }
  Quote {
    least: costs.min() else panic("every lineup has an outcome"),
    most: costs.max() else panic("every lineup has an outcome"),
    risks_thanks: List.filled_by(lineup.size, place => {
      possible.any(outcome => outcome.costs_thanks(newcomer, woken, place))
    }),
  }
}

// If a berth can cost nothing at all, no sleep is lost between the newcomer and any other boat.
pub proof fn free_is_quiet(lineup: [Boat], newcomer: Size, tonight: Night, woken: [Text]) {
  require newcomer < lineup.size, every boat in lineup { boat.last_night >= tonight }

  claim if quote(lineup, newcomer, tonight, woken).most == 0 {
    (every inner in lineup[..newcomer] { lost_between(inner, lineup[newcomer], tonight) == 0 })
      and every outer in lineup[newcomer + 1..] {
        lost_between(lineup[newcomer], outer, tonight) == 0
      }
  }
}

// A quote gives away nothing about when any boat will really leave.
pub proof fn quote_keeps_the_secret(
  lineup: [Boat],
  other: [Boat],
  newcomer: Size,
  tonight: Night,
  woken: [Text],
) {
  require look_alike(lineup, other), newcomer < lineup.size

  claim quote(lineup, newcomer, tonight, woken) == quote(other, newcomer, tonight, woken)

  spec one = quote(lineup, newcomer, tonight, woken)
  spec two = quote(other, newcomer, tonight, woken)
  prove every place in 0..lineup.size { one.risks_thanks[place] == two.risks_thanks[place] }
}
