// The top row of every screen: the time of the week, the tide, the fees and the goodwill.
import extra/term_ui as ui
import extra/tui { Run }
import ./game { Game }
import ./styles
import ./tide
import ./words

// The meter's full length stands for twice the goodwill that a week starts with.
const meter_cells = 12
const goodwill_per_cell = 5
const low_goodwill = 10

// The widths are in columns. At low tide the other parts close up to make room for its notice, but
// keep two spaces between them, and leave the whole meter on the screen.
table Layout | notice: Str  | out_of: Str | time_width: Size | night_width: Size | fees_width: Size {
  usual      | ""           | " of "      | 22               | 16                | 15
  low_tide   | "low tide  " | "/"         | 19               | 11                | 13
}

// The final accounts have no signs for the tide to explain.
fn layout_for(game: Game) -> Layout {
  if game.night == tide.low_night and game.phase is not :over { :low_tide } else { :usual }
}

pub fn show(game: Game) {
  goodwill = game.goodwill()
  filled = goodwill.ceil_div(goodwill_per_cell).clamp(0, meter_cells)
  mood = if goodwill <= low_goodwill { styles.bad } else { styles.good }

  layout = layout_for(game)
  night = "night {game.night + 1}{layout.out_of}7"
  ui.styled_text(
    [
      Run { text: " {time_of_week(game)}".pad_end(layout.time_width), style: styles.strong },
      Run { text: layout.notice, style: styles.risky },
      Run { text: night.pad_end(layout.night_width), style: styles.muted },
      Run { text: "Fees {words.dollars(game.fees)}".pad_end(layout.fees_width) },
      Run { text: "Goodwill {"{goodwill}".pad_start(3)} " },
      Run { text: "█".repeat(filled), style: mood },
      Run { text: "░".repeat(meter_cells - filled), style: styles.muted },
    ],
    wraps: false,
  )
}

fn time_of_week(game: Game) -> Text {
  match game.phase {
    :evening => "{words.day(game.night)} evening"
    :night => "{words.day(game.night)} night"
    :morning | :over => "{words.morning_after(game.night)} morning"
  }
}
