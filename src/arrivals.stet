// Deals a week's visitors from its number, before the player has placed any of them.
import random { Rng }
import ./boat { Boat, Crew, Depth, Kind, Night, WindowStart, final_night, window_hours }

pub type Seed = Int where 0 <= it

// The boats that arrive on each evening, in order.
pub type Schedule = [List<Boat>; 7]

// Every evening has a boat to place, and no boat is due to leave before it has come.
pub spec fn is_playable(evenings: Schedule) -> Bool {
  every night in 0..7 {
    evenings[night].size > 0 and every boat in evenings[night] { boat.last_night >= night }
  }
}

// From Monday. Each evening is busier than the last until Saturday's.
const arrivals_per_evening = [5, 7, 8, 9, 11, 13, 8]

// A case that's listed twice is twice as likely.
const kinds: List<Kind> = [
  :dayboat,
  :dayboat,
  :sloop,
  :sloop,
  :sloop,
  :catamaran,
  :catamaran,
  :racer,
  :racer,
  :ketch,
  :ketch,
  :barge,
  :barge,
  :schooner,
]

const weekday_crews: List<Crew> = [
  :family,
  :anglers,
  :old_salts,
  :old_salts,
  :students,
  :students,
  :band,
  :revelers,
]

const weekend_crews: List<Crew> = [
  :family,
  :family,
  :anglers,
  :old_salts,
  :students,
  :band,
  :revelers,
  :revelers,
]

const extra_nights = [0, 0, 0, 0, 1, 1, 2]
const friday = 4

const name_list = """
  Albatross,Aurora,Avocet,Bedlam,Bluebell,Bonito,Calypso,Capella,Caper,Clementine,Cormorant,Curlew
  Dabchick,Daydream,Doris,Driftwood,Dunlin,Eider,Elbow Room,Evensong,Fiddler,Firefly,Flotsam,Fulmar
  Gannet,Gladys,Grebe,Halcyon,Harriet,Hiccup,Idler,Isolde,Jubilee,Juniper,Kestrel,Kipper,Kittiwake
  Knot Now,Lapwing,Last Call,Limpet,Mabel,Marguerite,Merganser,Minnow,Moonraker,Nimbus,Nutmeg,Osprey
  Overdraft,Pelican,Petrel,Pickle,Plan B,Puffin,Quahog,Rascal,Redshank,Saffron,Sea Biscuit,Skylark
  Tern Again,Thistle,Tuppence,Undine,Vesper,Walrus,Whimbrel,Winkle,Wren,Yonder,Zephyr
  """

table drafts(kind: Kind) -> (Depth, Depth) {
  :dayboat   => (5, 9)
  :sloop     => (12, 18)
  :catamaran => (8, 12)
  :racer     => (19, 25)
  :ketch     => (15, 22)
  :barge     => (9, 14)
  :schooner  => (23, 30)
}

fn pick<T: Copy>(edit rng: Rng, choices: [T]) -> T { choices[rng.below(choices.size)] }

// Heavy boats have to lie nearest the dock, and they're the ones that want the morning tide.
fn earliest_departure(edit rng: Rng, kind: Kind, crew: Crew) -> WindowStart {
  if crew is :anglers { return rng.between(4, 5) }
  if kind.tons >= Kind.ketch.tons { return rng.between(4, 7) }
  if crew is :band | :revelers { rng.between(7, 9) } else { rng.between(5, 9) }
}

fn visitor(edit rng: Rng, name: Str, night: Night) -> Boat {
  claim night <= result.last_night <= night + 2

  kind = pick(edit rng, kinds)
  crew = pick(edit rng, if night >= friday { weekend_crews } else { weekday_crews })
  (shallowest, deepest) = drafts(kind)
  Boat {
    name,
    kind,
    crew,
    draft: rng.between(shallowest, deepest),
    last_night: min(night + pick(edit rng, extra_nights), final_night),
    earliest: earliest_departure(edit rng, kind, crew),
    delay: rng.between(0, window_hours),
  }
}

pub fn schedule(seed: Seed) -> Schedule {
  claim is_playable(result)

  var rng = random.new(seed), names = name_list.split_in(ascii_set(",\n")).list()
  rng.shuffle(edit names)

  var evenings: Schedule = [[], [], [], [], [], [], []]
  for night, count in arrivals_per_evening {
    for _ in 0..count {
      name = names.pop() else panic("there are more names than boats")
      evenings[night].push(visitor(edit rng, name, night))
    }
  }

  evenings
}
