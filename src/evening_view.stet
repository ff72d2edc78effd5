// The evening's screen, where the player places the arriving boats.
import extra/term_ui as ui
import extra/tui { Run, Style }
import ./app { App }
import ./boat { Boat }
import ./chart { Strip }
import ./clash { clash }
import ./forecast_specs { lost_between }
import ./game { Berth, Game, max_waiting }
import ./quote { Quote, free_is_quiet, quote }
import ./raft { has_room_for, max_boats }
import ./styles
import ./words

// One for each other boat, and one for the thanks. The first is left blank if it can be spared.
const advice_rows = max_boats

pub fn show(edit app: App) {
  boat = app.game.waiting()[app.choice]
  ui.row(
    () => for berth in Berth.all {
      berth_column(app.game, berth, boat, app.offered_place(berth), berth == app.berth)
    }
  )

  waiting_list(app)
  lines = advice(app.game, app.berth, boat, app.offered_place(app.berth))
  ui.column(height: :fill, padding: (1, 0), () => {
    if lines.size < advice_rows { ui.label("") }
    for line in lines { ui.label(line.text, style: line.style) }
  })

  if ui.is_pressed(:up) { app.move_choice(-1) }
  if ui.is_pressed(:down) { app.move_choice(1) }
  if ui.is_pressed(:left) { app.move_berth(-1) }
  if ui.is_pressed(:right) { app.move_berth(1) }
  for berth in Berth.all {
    if ui.is_pressed(:char(Char(u8('1' + Int(berth))))) { app.select(app.choice, berth) }
  }

  if ui.is_pressed(:char('i')) { app.move_inward(1) }
  if ui.is_pressed(:char('o')) { app.move_inward(-1) }

  // These moves are for good, so they can't share a key with closing a page or a report.
  if ui.is_pressed(:char(' ')) { app.tie_up() }
  if ui.is_pressed(:char('x')) { app.send_away() }
}

fn berth_column(game: Game, berth: Berth, boat: Boat, place: Size, is_selected: Bool) {
  proved require boat.last_night >= game.night

  fits = game.raft(berth).refusal(boat, game.night) is none
  strip = if is_selected and fits {
    Strip.with_outline(game, berth, boat, place)
  } else {
    Strip.at_rest(game, berth)
  }

  (text, style) = caption(game, berth, boat, place)
  price = if fits { game.price(berth, place) } else { 0 }
  priced = if price > 0 { "{text}, {words.dollars(price)}" } else { text }
  ui.column(width: :fixed(chart.berth_columns), () => {
    ui.canvas(height: :fixed(chart.rows), (edit frame) => strip.draw(edit frame))
    ui.label(
      if is_selected { marked(priced) } else { priced },
      style: Style { ..style, reverse: is_selected },
      align: :center,
    )
  })
}

// The dearest berths leave no room for the margins.
fn marked(priced: Str) -> Text {
  text = " ▲ {priced} ▲ "
  if text.char_count() <= chart.berth_columns { text } else { text.trim() }
}

fn quote_for(game: Game, berth: Berth, boat: Boat, place: Size) -> Quote {
  quote(game.raft(berth).with_boat(boat, place), place, game.night, game.woken(berth))
}

fn caption(game: Game, berth: Berth, boat: Boat, place: Size) -> (Text, Style) {
  require place <= game.raft(berth).boats.size
  proved require boat.last_night >= game.night

  // It's only called quiet if the boat fits, and no sleep can be lost between it and the boats
  // on either side, whenever they leave. Those may still wake each other.
  claim if result.0 == "all quiet" {
    has_room_for(game.raft(berth), boat, game.night) and every at, other in game.raft(berth).boats {
      if at < place {
        lost_between(other, boat, game.night) == 0
      } else {
        lost_between(boat, other, game.night) == 0
      }
    }
  }

  // A boat that fits is quoted the forecast for this place in this raft.
  claim if has_room_for(game.raft(berth), boat, game.night) {
    Quote { least: low, most: high, .. } =
      quote(game.raft(berth).with_boat(boat, place), place, game.night, game.woken(berth))
    result.0 == if high == 0 { "all quiet" } else { "costs {words.range(low, high)}" }
  }

  if game.raft(berth).refusal(boat, game.night) is some(reason) {
    return (words.short_refusal(reason), styles.bad)
  }

  Quote { least, most, .. } = quote_for(game, berth, boat, place)
  proof free_is_quiet(game.raft(berth).with_boat(boat, place), place, game.night, game.woken(berth))
  if most == 0 {
    ("all quiet", styles.good)
  } else {
    ("costs {words.range(least, most)}", styles.risky)
  }
}

fn waiting_list(app: App) {
  waiting = app.game.waiting()
  ui.column(height: :fixed(max_waiting + 2), () => {
    ui.label(
      "   Waiting      Size            Draft  Crew       Bedtime  Leaves       Pays",
      style: styles.muted,
    )
    for choice, boat in waiting {
      is_selected = choice == app.choice
      mark = if is_selected { "►" } else { " " }
      ui.label(" {mark} {details(app.game, boat)} ", style: Style { reverse: is_selected })
    }

    later = app.game.queue.size - waiting.size
    if later > 0 {
      ui.label("   and {later} more on the way in", style: styles.muted)
    }
  })
}

fn details(game: Game, boat: Boat) -> Text {
  nights = boat.last_night - game.night + 1
  cells = [
    boat.name.pad_end(13),
    "{boat.kind.tons}t".pad_start(3) + " {boat.kind.name}".pad_end(13),
    words.meters(boat.draft).pad_end(7),
    words.crew(boat.crew).pad_end(11),
    words.time(boat.crew.bedtime).pad_end(9),
    "{words.leaving(boat)}am".pad_end(13),
    "{words.dollars(boat.kind.fee)} ×{nights}",
  ]

  cells.join("")
}

// Gives the reasons for the selected berth's caption.
fn advice(game: Game, berth: Berth, boat: Boat, place: Size) -> List<Run> {
  raft = game.raft(berth)
  if raft.refusal(boat, game.night) is some(reason) {
    why = Run { text: words.refusal(reason, raft, boat, game.night), style: styles.bad }
    if game.rafts.any(other => other.refusal(boat, game.night) is none) { return [why] }
    return [why, Run { text: "No raft can take {boat.name} tonight. Press x to send the boat on." }]
  }

  pairs = raft.boats[..place].map(inner => (inner, boat))
    + raft.boats[place..].map(outer => (boat, outer))
  clashes = pairs.map(((inner, outer)) => (clash(inner, outer, game.night), inner, outer))
  var troubles = clashes.flat_map(((sleep, inner, outer)) => words.clash(sleep, inner, outer))
  if troubles.size >= advice_rows {
    troubles = clashes.flat_map(((sleep, inner, outer)) => words.brief_clash(sleep, inner, outer))
  }

  if troubles.is_empty() {
    text = "{boat.name} wouldn't wake anyone who's here now, or be woken by them."
    return [Run { text, style: styles.good }]
  }

  quoted = quote_for(game, berth, boat, place)
  if words.thanks_at_stake(quoted, raft.with_boat(boat, place)) is some(text) {
    troubles.push(text)
  }

  troubles.map(text => Run { text, style: styles.risky })
}
