// A game, and where the player's attention is.
import ./arrivals { Seed, schedule }
import ./game { Berth, Entry, Game }
import ./offer { Offer }

// How long an event is on the screen. One that wakes somebody stays for long enough to read.
const quiet_beats = 7
const noisy_beats = 20

// What covers the harbor, and the key that closes it.
pub table Page | key: Char {
  help         | '?'
  logbook      | 'l'
  quitting     | 'n'
}

pub data App {
  seed: Seed,
  game: Game,
  // Which of the waiting boats is selected, and which berth.
  choice: Size = 0,
  berth: Berth = :slipway,
  // How far that boat has been moved in from the outermost place that she may take there.
  steps_in: Size = 0,
  // How far the night's latest event has been animated.
  beat: Size = 0,
  page: Page? = none,
}

// It's short enough to pass on to a friend.
pub fn random_seed() -> Seed { Random.below(100_000) }

pub fn App.new(seed: Seed) -> App { App { seed, game: Game.new(schedule(seed)) } }

pub fn App.has_progress_to_lose(self) -> Bool {
  @game.phase is not :over and @game != App.new(@seed).game
}

// The offer starts afresh, unless that boat and that berth are selected already.
pub fn App.select(edit self, choice: Size, berth: Berth) {
  if (choice, berth) != (@choice, @berth) { (@choice, @berth, @steps_in) = (choice, berth, 0) }
}

pub fn App.move_choice(edit self, step: Int) {
  @select((@choice + step).floor_mod(@game.waiting().size), @berth)
}

pub fn App.move_berth(edit self, step: Int) {
  @select(@choice, Berth.all[(Int(@berth) + step).floor_mod(Berth.all.size)])
}

// Where the selected boat would lie in this raft.
fn App.offered_place(self, berth: Berth) -> Size {
  outermost = @game.raft(berth).places_for(@game.waiting()[@choice]).outermost
  if berth == @berth { outermost - @steps_in } else { outermost }
}

// What this raft offers the selected boat.
pub fn App.offer(self, berth: Berth) -> Offer {
  Offer.new(@game, berth, @game.waiting()[@choice], @offered_place(berth))
}

// Moves her from the place in the selected raft's offer. Does nothing if she can't lie there.
pub fn App.move_inward(edit self, offer: Offer, step: Int) {
  place = Size.of(offer.place - step) else return
  if offer.fits() and @game.raft(offer.berth).allows(offer.boat, place) { @steps_in += step }
}

pub fn App.tie_up(edit self) {
  // The screen already says why a berth is refused.
  // allow(slow-guard): checking her place looks at five boats at most.
  @game.tie_up(@choice, @berth, @offered_place(@berth)) catch _ { return }
  @start_afresh()
}

pub fn App.send_away(edit self) {
  @game.send_away(@choice)
  @start_afresh()
}

// A boat has been dealt with. What comes next is the first boat that's waiting, at her outermost
// place, or else the night's first beat.
fn App.start_afresh(edit self) { (@choice, @steps_in, @beat) = (0, 0, 0) }

// The event that's being animated.
pub fn App.playing(self) -> read Entry? {
  entry = try @game.log.last()
  if @game.phase is :night and entry.night == @game.night { entry } else { none }
}

pub fn App.next_beat(edit self) {
  is_noisy = @playing() is some(entry) and not entry.event.complaints.is_empty()
  @beat += 1
  if @beat < (if is_noisy { noisy_beats } else { quiet_beats }) { return }

  @beat = 0
  @game.advance()
}
