// The harbor committee's verdict on the week.
import extra/term_ui as ui
import ./app { App, random_seed }
import ./ceiling
import ./game { Game }
import ./logbook
import ./score
import ./styles
import ./words

pub fn show(edit app: App) {
  ui.panel("Week {app.seed}", height: :fill, gap: 1, padding: (6, 2), () => {
    verdict(app.game)
    accounts(app.game)
    ui.text(gossip(app.game))
  })

  if ui.is_pressed(:char('r')) { app = App.new(app.seed) }
  if ui.is_pressed(:char('n')) { app = App.new(random_seed()) }
}

fn verdict(game: Game) {
  (points, most) = (score.points(game), ceiling.of_week(game.schedule))
  ui.column(() => if score.rank(points, game.goodwill()) is some(rank) {
    ui.label("The committee names you {rank.title}.", style: styles.strong)
    ui.label(rank.remark, style: styles.good)
    if score.goal(points, most) is some(next) {
      ui.label("A score of {next.least.with_commas()} makes a {next.title}.", style: styles.muted)
    }

    if score.next_rank(most) is some(beyond) {
      ui.label(
        "This week can't score over {most.with_commas()}, so it makes no {beyond.title}.",
        style: styles.muted,
      )
    }
  } else {
    ui.label("You're dismissed.", style: styles.strong)
    ui.label("The goodwill is gone, and the committee wants its cap back.", style: styles.bad)
  })
}

fn accounts(game: Game) {
  (goodwill, points_each) = (game.goodwill(), score.points_per_goodwill)
  ui.column(() => {
    ui.label(account("Fees", game.fees))
    ui.label(account("Goodwill, {goodwill} × {points_each}", goodwill * points_each))
    ui.label(account("Score", score.points(game)), style: styles.strong)
  })
}

fn account(title: Str, amount: Int) -> Text {
  title.pad_end(22) + amount.with_commas().pad_start(6)
}

fn gossip(game: Game) -> Text {
  var text = "{logbook.tally(game.log)}\nYou sent {game.sent_away.with_noun("boat", "boats")} away."
  if game.dollars_off() > 0 {
    text.add("\n{words.dollars(game.dollars_off())} went in discounts.")
  }

  if game.log.max_by(entry => entry.event.cost()) is some(worst) and worst.event.cost() > 0 {
    event = worst.event
    day = if event.hour() < 0 { words.day(worst.night) } else { words.morning_after(worst.night) }
    text.add("\n\nThey're still talking about {event.mover().name}'s {event.action.name}")
    text.add(" at {words.time(event.hour())} on {day}.")
  }

  text
}
