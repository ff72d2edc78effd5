// What every screen has: the heading, the line of keys, and the keys that always work.
import extra/term_ui as ui
import ./app { App }
import ./ending_view
import ./evening_view
import ./game { Phase }
import ./heading
import ./night_view
import ./pages
import ./styles

const width = 80
const height = 24

// This runs again after every key or timer, so change the state only inside a handler.
pub fn show(edit app: App) {
  ui.with_size((columns, rows) => {
    if columns < width or rows < height {
      too_small(edit app)
    } else {
      ui.column(height: :fill, padding: ((columns - width) / 2, (rows - height) / 2), () => {
        screen(edit app)
      })
    }
  })

  if ui.is_pressed(:char('q')) {
    if app.has_progress_to_lose() { app.page = :quitting } else { ui.quit() }
  }
}

// The game is paused, and the only page that can be answered is the question before quitting.
fn too_small(edit app: App) {
  if app.page == :quitting {
    ui.text("Give up this week? (y/n)")
    pages.take_keys(edit app, :quitting)
  } else {
    ui.text("The harbor needs a terminal of {width} by {height}. Enlarge it, or press q to quit.")
  }
}

fn screen(edit app: App) {
  heading.show(app.game)
  if app.page is some(page) {
    pages.show(edit app, page)
    ui.label(" {pages.keys(page)}", style: styles.muted)
  } else {
    harbor(edit app)
  }
}

fn harbor(edit app: App) {
  match app.game.phase {
    :evening => evening_view.show(edit app)
    :night | :morning => night_view.show(edit app)
    :over => ending_view.show(edit app)
  }

  ui.label(" {keys(app.game.phase)}  ? help  q quit", style: styles.muted)
  if ui.is_pressed(:char('l')) { app.page = :logbook }
  if ui.is_pressed(:char('?')) { app.page = :help }
}

// The evening's line takes all 80 columns.
table keys(phase: Phase) -> Str {
  :evening => "↑↓ boat  ←→ raft  i in  o out  Space tie up  x send away  l log"
  :night   => "Space skip to morning  l logbook"
  :morning => "Enter carry on  ↑↓ scroll  l logbook"
  :over    => "n new week  r this week again  l logbook"
}
