// The night's screen, where the crossings and departures play out. It stays up in the morning.
import extra/term_ui as ui
import ./app { App }
import ./chart { Strip }
import ./game { Berth }
import ./logbook
import ./styles

const beat_time = 70ms

pub fn show(edit app: App) {
  ui.row(
    () => for berth in Berth.all {
      ui.canvas(:fixed(chart.berth_columns), :fixed(chart.rows), (edit frame) => {
        strip(app, berth).draw(edit frame)
      })
    }
  )

  lines = logbook.night_lines(app.game, app.game.night)
  ui.scroll_list("night", lines.size, follows_end: true, at => {
    ui.label(lines[at].text, style: lines[at].style)
  })

  if app.game.phase is :night {
    if ui.every("beat", beat_time) { app.next_beat() }
    if ui.is_pressed(:char(' ')) { app.game.finish_night() }
  } else {
    entries = app.game.log.filter(entry => entry.night == app.game.night)
    ui.label(" {logbook.tally(entries)}", style: styles.strong)
    if ui.is_pressed(:enter) { app.game.leave_morning() }
  }
}

fn strip(app: App, berth: Berth) -> Strip {
  if app.playing() is some(entry) and entry.berth == berth {
    Strip.in_motion(berth, entry.night, entry.event, app.beat)
  } else {
    Strip.at_rest(app.game, berth)
  }
}
