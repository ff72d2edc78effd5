// The picture of the harbor: the dock along the top, and a raft hanging from it at each berth.
import extra/tui { Color, Frame, Style }
import ./boat { Boat, Kind, Night }
import ./event { Event }
import ./game { Berth, Game }
import ./offer { Offer }
import ./raft { max_boats }
import ./tide
import ./words

pub const berth_columns = 20
const boat_rows = 2
pub const rows = 1 + max_boats * boat_rows

const ink: Color = :numbered(16)
const planks: Color = :numbered(137)
const night_water: Color = :numbered(17)
const woken_paint: Color = :numbered(210)
const lantern = Style { color: :numbered(226), background: ink, bold: true }

// A hull's length in columns, and its paint.
table hull(kind: Kind) -> (Size, u8) {
  :dayboat   => (15, 231)
  :sloop     => (16, 195)
  :catamaran => (16, 158)
  :racer     => (16, 229)
  :ketch     => (17, 223)
  :barge     => (17, 151)
  :schooner  => (18, 183)
}

table water(berth: Berth) -> Color {
  :slipway   => :numbered(31)
  :chandlery => :numbered(25)
  :fuel_dock => :numbered(24)
  :pierhead  => :numbered(18)
}

// Solid things are drawn in reverse, so that they still stand out on a terminal with no colors.
fn solid(color: Color) -> Style { Style { color, background: ink, reverse: true } }

fn top_row(place: Int) -> Int { 1 + place * boat_rows }

// The two lines that are written on a boat's deck.
fn markings(boat: Boat) -> (Text, Text) {
  (length, _) = hull(boat.kind)
  tons = "{boat.kind.tons}t"
  (
    " {boat.name}".pad_end(length - tons.size) + tons,
    " ☾{words.time(boat.crew.bedtime).pad_end(4)} {words.leaving(boat).pad_end(length - 7)}",
  )
}

// One berth's strip of the picture.
pub type Strip { frame: Frame, sea: Color }

fn Strip.new(berth: Berth, night: Night, is_dark: Bool) -> Strip {
  var frame = Frame.new((berth_columns, rows))
  sea = if is_dark { night_water } else { water(berth) }
  sign = " {Int(berth) + 1} {berth.title} {words.meters(tide.depth_on(night, berth.usual_depth))}"
  frame.put(0, 0, sign.pad_end(berth_columns), solid(planks))

  ripples = Style { color: :numbered(74), background: sea }
  for row in 1..rows {
    frame.put(0, row, " ".repeat(berth_columns), ripples)
    frame.put((row * row * 3 + row * 4 + Int(berth) * 7) % 19, row, "~", ripples)
  }

  Strip { frame, sea }
}

fn Strip.add_boat(edit self, boat: Boat, place: Int, column: Int = 1, is_woken: Bool = false) {
  (length, paint) = hull(boat.kind)
  (upper, lower) = markings(boat)
  color: Color = if is_woken { woken_paint } else { :numbered(paint) }
  deck = solid(color)
  bow = Style { color, background: @sea }
  row = top_row(place)
  @frame.put(column, row, upper, Style { ..deck, bold: true })
  @frame.put(column, row + 1, lower, Style { ..deck, underline: true })
  @frame.put(column + length, row, "◣", bow)
  @frame.put(column + length, row + 1, "◤", bow)
  if is_woken { @frame.put(0, row, "!", Style { ..bow, bold: true }) }
}

fn Strip.add_outline(edit self, boat: Boat, place: Int) {
  (upper, lower) = markings(boat)
  style = Style { color: :numbered(226), background: @sea, bold: true }
  @frame.put(0, top_row(place), "┌{upper}╮", style)
  @frame.put(0, top_row(place) + 1, "└{lower}╯", style)
}

pub fn Strip.at_rest(game: Game, berth: Berth) -> Strip {
  var strip = Strip.new(berth, game.night, game.phase is :night)
  for place, boat in game.raft(berth).boats { strip.add_boat(boat, place) }
  strip
}

// Shows where a waiting boat would lie, and the boats that she would shift, unless she's refused.
pub fn Strip.with_outline(game: Game, offer: Offer) -> Strip {
  :fits(terms) = offer.answer else return Strip.at_rest(game, offer.berth)
  var strip = Strip.new(offer.berth, game.night, false)
  for at, boat in terms.lineup {
    if at == offer.place { strip.add_outline(boat, at) } else { strip.add_boat(boat, at) }
  }

  strip
}

// Shows a crew walking out from the dock, or a boat sliding out of its raft.
pub fn Strip.in_motion(berth: Berth, night: Night, event: Event, beat: Size) -> Strip {
  var strip = Strip.new(berth, night, true)
  walker_row = min(beat * boat_rows, top_row(event.place))
  for place, boat in event.boats {
    is_leaving = event.action is :departure and place == event.place
    is_reached = event.action is :departure or top_row(place) <= walker_row
    column = if is_leaving { 1 + beat * (beat + 1) / 2 } else { 1 }
    strip.add_boat(boat, place, column, is_reached and event.woke(boat))
  }

  if event.action is :crossing {
    for row in 1..walker_row { strip.frame.put(1, row, ":", lantern) }
    strip.frame.put(1, walker_row, "☻", lantern)
  }

  strip
}

pub fn Strip.draw(self, edit frame: Frame) { frame.put_frame(0, 0, @frame) }
