// Reads the parts of a screen of 80 by 24, for the tests. No other test knows where a part is.
// These numbers aren't taken from the views, so that a part which moves by mistake is noticed.
import extra/tui { Frame, Run }
import ./game { Berth }

// On every screen.
const heading_row = 0
const page_row = 1
const keys_row = 23

// The picture has a strip for each berth, with two rows for each boat.
const signs_row = 1
const boats_row = 2
const picture_end = 12
const strip_columns = 20

// Below the picture in the evening.
const captions_row = 12
const waiting_row = 13
const advice_row = 18

// Below it at night. In the morning, the log gives up its last row to the tally.
const log_row = 12
const tally_row = 22

// The words in a text, with one space between them, and without the sides of a panel.
pub fn squeezed(text: Str) -> Text { text.replace("│", "").words().list().join(" ") }

fn row(screen: Str, at: Size) -> Text { "{screen.lines()[at]}" }

fn rows(screen: Str, first: Size, end: Size) -> List<Text> {
  screen.lines()[first..end].map(line => "{line}")
}

// The words on each of these rows, leaving out the rows that have none.
fn words_by_row(lines: [Text]) -> List<Text> {
  lines.map(line => squeezed(line)).filter(line => not line.is_empty())
}

// One berth's columns of a row, without the ripples in its water.
fn strip_of(line: Str, berth: Berth) -> Text {
  var text = ""
  for column, char in line.char_list() {
    if column / strip_columns == Int(berth) {
      text.push_char(if char == '~' { ' ' } else { char })
    }
  }

  text
}

pub fn heading_on(screen: Str) -> Text { row(screen, heading_row) }

pub fn heading_runs_on(frame: Frame) -> List<Run> { frame.runs()[heading_row] }

pub fn keys_on(screen: Str) -> Text { row(screen, keys_row) }

// All the rows between the heading and the line of keys.
pub fn page_on(screen: Str) -> List<Text> { rows(screen, page_row, keys_row) }

// The signs, and then the rafts from the dock outward.
pub fn picture_on(screen: Str) -> List<Text> { rows(screen, signs_row, picture_end) }

pub fn signs_on(screen: Str) -> Text { row(screen, signs_row) }

pub fn sign_at(screen: Str, berth: Berth) -> Text { squeezed(strip_of(signs_on(screen), berth)) }

// Both rows of each place in a raft, from the dock outward.
pub fn hulls_at(screen: Str, berth: Berth) -> List<Text> {
  rows(screen, boats_row, picture_end).map(line => strip_of(line, berth))
}

// Just the upper rows, which have the names.
pub fn decks_at(screen: Str, berth: Berth) -> List<Text> {
  hulls_at(screen, berth).chunks(2).map(hull => hull[0])
}

// The names in a raft from the dock outward, with the outlined boat's in brackets.
pub fn names_at(screen: Str, berth: Berth) -> Text {
  var names = List<Text>()
  for deck in decks_at(screen, berth) {
    var letters = ""
    for char in deck.chars {
      if char is 'A'..='Z' | 'a'..='z' | ' ' | '┌' { letters.push_char(char) }
    }

    name = letters.trim().trim_suffix("t").trim()
    if name.is_empty() { continue }
    names.push(if name.strip_prefix("┌ ") is some(outlined) { "[{outlined}]" } else { name })
  }

  names.join(", ")
}

// The place in a raft where this text first shows. Returns none if that isn't on a boat's upper
// row.
pub fn place_of(screen: Str, text: Str) -> Int? {
  at = try screen.lines().find_where(line => line.contains(text))
  if boats_row <= at < picture_end and (at - boats_row) % 2 == 0 {
    (at - boats_row) / 2
  } else {
    none
  }
}

pub fn caption_row_on(screen: Str) -> Text { row(screen, captions_row) }

pub fn caption_runs_on(frame: Frame) -> List<Run> { frame.runs()[captions_row] }

// The words under a raft, with the marks around them if it's selected.
pub fn caption_at(screen: Str, berth: Berth) -> Text {
  "{strip_of(caption_row_on(screen), berth).trim()}"
}

// The words under each raft, without those marks.
pub fn captions_on(screen: Str) -> List<Text> {
  Berth.all.map(berth => "{caption_at(screen, berth).replace("▲", "").trim()}")
}

pub fn waiting_list_on(screen: Str) -> List<Text> {
  words_by_row(rows(screen, waiting_row, advice_row))
}

pub fn advice_on(screen: Str) -> List<Text> {
  rows(screen, advice_row, keys_row)
    .map(line => "{line.trim()}")
    .filter(line => not line.is_empty())
}

pub fn has_gap_above_advice(screen: Str) -> Bool { row(screen, advice_row).is_blank() }

// All the rows that the log has room for, blank or not.
pub fn night_log_on(screen: Str) -> List<Text> { rows(screen, log_row, keys_row) }

pub fn morning_log_on(screen: Str) -> List<Text> { rows(screen, log_row, tally_row) }

pub fn tally_on(screen: Str) -> Text { row(screen, tally_row) }

// The words inside the panel of the final accounts.
pub fn accounts_on(screen: Str) -> List<Text> {
  words_by_row(rows(screen, page_row + 1, keys_row - 1))
}

pub fn check_morning(screen: Str, day: Str, fees: Int, goodwill: Int) {
  heading = squeezed(heading_on(screen))
  expect heading.starts_with("{day} morning")
  expect heading.contains("Fees ${fees} Goodwill {goodwill} ")
}

pub fn check_accounts(screen: Str, fees: Int, goodwill: Int, score: Int) {
  lines = accounts_on(screen)
  expect lines.has("Fees {fees.with_commas()}") and lines.has("Score {score.with_commas()}")
  expect lines.has("Goodwill, {goodwill} × 5 {goodwill * 5}")
}

// Expects these names at the Pierhead, and this caption under the selected raft.
pub fn check_offer(screen: Str, boats: Str, caption: Str) {
  expect names_at(screen, :pierhead) == boats and screen.contains("▲ {caption} ▲")
}
