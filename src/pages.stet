// The pages that cover the harbor. The night is paused while one is open.
import extra/term_ui as ui
import extra/tui { Run }
import ./app { App, Page }
import ./game { Game }
import ./logbook
import ./styles
import ./words

const welcome = """
  The marina is full for the holiday week. Tie each visitor up in a raft, or send her away. Boats pay by the night. None can lie outside a lighter one, or in water too shallow on any night of her stay. On Saturday night, a low tide takes 0.3m of water from every raft. A boat can slip inside any that are no heavier: i moves her in, and o out. Each boat that she shifts gets $10 off that night's fee, once a night. A raft closes up as boats leave.

  Crews come home at bedtime, over every deck between theirs and the dock. Every crossing wakes each sleeper, and costs it the hours since its own bedtime. Every departure before 8am wakes each crew still farther out, and costs it the hours until 8, even one that leaves before 8 or was woken before. Boats that leave in the same hour don't wake each other.

  Each such hour costs 1 goodwill, and a crew that's never woken gives you 1 as it leaves. If a morning finds you with none, you're dismissed. Your score is the fees, and 5 for each goodwill left. The quote under a raft is the whole cost there, in goodwill and dollars, if no more boats come. The advice may add up to more, since not all of it can happen together.
  """

const legend = """
  ┌ Petrel      12t╮  Her name and weight.
  └ ☾10pm Sat 5-7  ╯  In bed at 10pm. Leaves Saturday, from 5 to 7am.
  """

pub fn show(edit app: App, page: Page) {
  match page {
    :help => help()
    :logbook => whole_log(app.game)
    :quitting => ui.panel("Quit", height: :fill, padding: (2, 1), () => {
      ui.text("Give up this week? It isn't saved, but week {app.seed} always has the same boats.")
    })
  }

  take_keys(edit app, page)
}

pub fn take_keys(edit app: App, page: Page) {
  if page is :quitting and ui.is_pressed(:char('y')) { ui.quit() }
  if ui.is_pressed(:escape) or ui.is_pressed(:enter) or ui.is_pressed(:char(page.key)) {
    app.page = none
  }
}

pub table keys(page: Page) -> Str {
  :help     => "Enter to the harbor  q quit"
  :logbook  => "↑↓ scroll  Enter back  q quit"
  :quitting => "y quit  n keep playing"
}

// It has to fit on one page at 80 by 24, which leaves no row for a gap above the legend.
fn help() {
  ui.panel("Rafted for the Night", height: :fill, padding: (2, 0), () => {
    ui.text(welcome)
    ui.text(legend, style: styles.risky)
  })
}

fn whole_log(game: Game) {
  var lines = List<Run>()
  for night in 0..=game.night {
    logged = logbook.night_lines(game, night)
    if not logged.is_empty() {
      lines += [logbook.heading("{words.day(night)} night")] + logged
    }
  }

  if lines.is_empty() { ui.label(" Nothing has happened yet.", style: styles.muted) }
  ui.scroll_list("logbook", lines.size, follows_end: true, at => {
    ui.label(lines[at].text, style: lines[at].style)
  })
}
