// What every screen has: the heading, the line of keys, and the keys that always work.
import extra/term_ui as ui
import extra/tui { Run, Style }
import ./app { App }
import ./ending_view
import ./evening_view
import ./game { Game, Phase }
import ./night_view
import ./pages
import ./styles
import ./tide
import ./words

const width = 80
const height = 24

// The meter's full length stands for twice the goodwill that a week starts with.
const meter_cells = 12
const goodwill_per_cell = 5
const low_goodwill = 10

// This runs again after every key or timer, so change the state only inside a handler.
pub fn show(edit app: App) {
  ui.with_size((columns, rows) => {
    if columns < width or rows < height {
      too_small(edit app)
    } else {
      ui.column(height: :fill, padding: ((columns - width) / 2, (rows - height) / 2), () => {
        screen(edit app)
      })
    }
  })

  if ui.is_pressed(:char('q')) {
    if app.has_progress_to_lose() { app.page = :quitting } else { ui.quit() }
  }
}

// The game is paused, and the only page that can be answered is the question before quitting.
fn too_small(edit app: App) {
  if app.page == :quitting {
    ui.text("Give up this week? (y/n)")
    pages.take_keys(edit app, :quitting)
  } else {
    ui.text("The harbor needs a terminal of {width} by {height}. Enlarge it, or press q to quit.")
  }
}

fn screen(edit app: App) {
  heading(app.game)
  if app.page is some(page) {
    pages.show(edit app, page)
    ui.label(" {pages.keys(page)}", style: styles.muted)
  } else {
    harbor(edit app)
  }
}

fn harbor(edit app: App) {
  match app.game.phase {
    :evening => evening_view.show(edit app)
    :night | :morning => night_view.show(edit app)
    :over => ending_view.show(edit app)
  }

  ui.label(" {keys(app.game.phase)}  ? help  q quit", style: styles.muted)
  if ui.is_pressed(:char('l')) { app.page = :logbook }
  if ui.is_pressed(:char('?')) { app.page = :help }
}

// The evening's line takes all 80 columns.
table keys(phase: Phase) -> Str {
  :evening => "↑↓ boat  ←→ raft  i in  o out  Space tie up  x send away  l log"
  :night   => "Space skip to morning  l logbook"
  :morning => "Enter carry on  ↑↓ scroll  l logbook"
  :over    => "n new week  r this week again  l logbook"
}

fn time_of_week(game: Game) -> Text {
  match game.phase {
    :evening => "{words.day(game.night)} evening"
    :night => "{words.day(game.night)} night"
    :morning | :over => "{words.morning_after(game.night)} morning"
  }
}

fn heading(game: Game) {
  goodwill = game.goodwill()
  filled = goodwill.ceil_div(goodwill_per_cell).clamp(0, meter_cells)
  mood = if goodwill <= low_goodwill { styles.bad } else { styles.good }

  // The final accounts have no signs for the tide to explain.
  is_low_tide = game.night == tide.low_night and game.phase is not :over

  // The tide needs room, but has to leave two spaces between the parts.
  night = if is_low_tide { "night {game.night + 1}/7" } else { "night {game.night + 1} of 7" }
  (time_width, night_width, fees_width) = if is_low_tide { (19, 11, 13) } else { (22, 16, 15) }
  ui.styled_text(
    [
      Run { text: " {time_of_week(game)}".pad_end(time_width), style: styles.strong },
      Run { text: if is_low_tide { "low tide  " } else { "" }, style: styles.risky },
      Run { text: night.pad_end(night_width), style: styles.muted },
      Run { text: "Fees {words.dollars(game.fees)}".pad_end(fees_width) },
      Run { text: "Goodwill {"{goodwill}".pad_start(3)} " },
      Run { text: "█".repeat(filled), style: mood },
      Run { text: "░".repeat(meter_cells - filled), style: styles.muted },
    ],
    wraps: false,
  )
}
