// The evening's screen, where the player places the arriving boats.
import extra/term_ui as ui
import extra/tui { Run, Style }
import ./app { App }
import ./boat { Boat }
import ./chart { Strip }
import ./clash { clash }
import ./game { Berth, Game, max_waiting }
import ./offer { Offer, Terms }
import ./raft { Refusal, max_boats }
import ./styles
import ./words

// One for each other boat, and one for the thanks. The first is left blank if it can be spared.
const advice_rows = max_boats

pub fn show(edit app: App) {
  offers = Berth.all.map(berth => app.offer(berth))
  draw(app, offers)
  take_keys(edit app, offers[Int(app.berth)])
}

// There's an offer for each Berth, in order.
fn draw(app: App, offers: [Offer]) {
  ui.row(() => for offer in offers { berth_column(app.game, offer, offer.berth == app.berth) })

  waiting_list(app)
  lines = advice(app.game, offers[Int(app.berth)], offers.any(offer => offer.fits()))
  ui.column(height: :fill, padding: (1, 0), () => {
    if lines.size < advice_rows { ui.label("") }
    for line in lines { ui.label(line.text, style: line.style) }
  })
}

fn take_keys(edit app: App, selected: Offer) {
  if ui.is_pressed(:up) { app.move_choice(-1) }
  if ui.is_pressed(:down) { app.move_choice(1) }
  if ui.is_pressed(:left) { app.move_berth(-1) }
  if ui.is_pressed(:right) { app.move_berth(1) }
  for berth in Berth.all {
    if ui.is_pressed(:char(Char(u8('1' + Int(berth))))) { app.select(app.choice, berth) }
  }

  if ui.is_pressed(:char('i')) { app.move_inward(selected, 1) }
  if ui.is_pressed(:char('o')) { app.move_inward(selected, -1) }

  // These moves are for good, so they can't share a key with closing a page or a report.
  if ui.is_pressed(:char(' ')) { app.tie_up() }
  if ui.is_pressed(:char('x')) { app.send_away() }
}

fn berth_column(game: Game, offer: Offer, is_selected: Bool) {
  strip = if is_selected {
    Strip.with_outline(game, offer)
  } else {
    Strip.at_rest(game, offer.berth)
  }

  (text, style) = caption(offer)
  priced = if offer.answer is :fits(terms) and terms.price > 0 {
    "{text}, {words.dollars(terms.price)}"
  } else {
    text
  }

  ui.column(width: :fixed(chart.berth_columns), () => {
    ui.canvas(height: :fixed(chart.rows), (edit frame) => strip.draw(edit frame))
    ui.label(
      if is_selected { marked(priced) } else { priced },
      style: Style { ..style, reverse: is_selected },
      align: :center,
    )
  })
}

// The dearest berths leave no room for the margins.
fn marked(priced: Str) -> Text {
  text = " ▲ {priced} ▲ "
  if text.char_count() <= chart.berth_columns { text } else { text.trim() }
}

// The words under a raft, before any price.
fn caption(offer: Offer) -> (Text, Style) {
  // It's only called quiet if the boat fits and her quote is free, which Offer.new vouches for.
  claim if result.0 == "all quiet" { offer.answer is :fits(terms) and terms.quote.most == 0 }

  // A boat that fits is shown the offer's quote.
  claim if offer.answer is :fits(terms) {
    (least, most) = (terms.quote.least, terms.quote.most)
    result.0 == if most == 0 { "all quiet" } else { "costs {words.range(least, most)}" }
  }

  match offer.answer {
    :refused(reason) => (words.short_refusal(reason), styles.bad)
    :fits(terms) if terms.quote.most == 0 => ("all quiet", styles.good)
    :fits(terms) => ("costs {words.range(terms.quote.least, terms.quote.most)}", styles.risky)
  }
}

fn waiting_list(app: App) {
  waiting = app.game.waiting()
  ui.column(height: :fixed(max_waiting + 2), () => {
    ui.label(
      "   Waiting      Size            Draft  Crew       Bedtime  Leaves       Pays",
      style: styles.muted,
    )
    for choice, boat in waiting {
      is_selected = choice == app.choice
      mark = if is_selected { "►" } else { " " }
      ui.label(" {mark} {details(app.game, boat)} ", style: Style { reverse: is_selected })
    }

    later = app.game.queue.size - waiting.size
    if later > 0 {
      ui.label("   and {later} more on the way in", style: styles.muted)
    }
  })
}

fn details(game: Game, boat: Boat) -> Text {
  nights = boat.last_night - game.night + 1
  cells = [
    boat.name.pad_end(13),
    "{boat.kind.tons}t".pad_start(3) + " {boat.kind.name}".pad_end(13),
    words.meters(boat.draft).pad_end(7),
    words.crew(boat.crew).pad_end(11),
    words.time(boat.crew.bedtime).pad_end(9),
    "{words.leaving(boat)}am".pad_end(13),
    "{words.dollars(boat.kind.fee)} ×{nights}",
  ]

  cells.join("")
}

// Gives the reasons for the selected raft's caption.
fn advice(game: Game, offer: Offer, fits_somewhere: Bool) -> List<Run> {
  match offer.answer {
    :refused(reason) => why_refused(game, offer, reason, fits_somewhere)
    :fits(terms) => who_wakes_whom(game, offer, terms)
  }
}

fn why_refused(game: Game, offer: Offer, reason: Refusal, fits_somewhere: Bool) -> List<Run> {
  boat = offer.boat
  why = Run {
    text: words.refusal(reason, game.raft(offer.berth), boat, game.night),
    style: styles.bad,
  }

  if fits_somewhere { return [why] }
  [why, Run { text: "No raft can take {boat.name} tonight. Press x to send the boat on." }]
}

fn who_wakes_whom(game: Game, offer: Offer, terms: Terms) -> List<Run> {
  boat = offer.boat
  pairs = terms.lineup[..offer.place].map(inner => (inner, boat))
    + terms.lineup[offer.place + 1..].map(outer => (boat, outer))
  clashes = pairs.map(((inner, outer)) => (clash(inner, outer, game.night), inner, outer))
  var troubles = clashes.flat_map(((sleep, inner, outer)) => words.clash(sleep, inner, outer))
  if troubles.size >= advice_rows {
    troubles = clashes.flat_map(((sleep, inner, outer)) => words.brief_clash(sleep, inner, outer))
  }

  if troubles.is_empty() {
    text = "{boat.name} wouldn't wake anyone who's here now, or be woken by them."
    return [Run { text, style: styles.good }]
  }

  if words.thanks_at_stake(terms.quote, terms.lineup) is some(text) { troubles.push(text) }

  troubles.map(text => Run { text, style: styles.risky })
}
