// How the game says things.
import ./boat { Boat, Crew, Depth, Hour, Night }
import ./clash { Clash }
import ./quote { Quote }
import ./raft { Raft, Refusal, max_boats }
import ./tide

const day_names: [Str; 7] = [
  "Monday", "Tuesday", "Wednesday", "Thursday", "Friday", "Saturday", "Sunday",
]

pub fn day(night: Night) -> Str { day_names[night] }

pub fn morning_after(night: Night) -> Str { day_names[(night + 1) % 7] }

pub fn time(hour: Hour) -> Text {
  if hour < 0 { "{hour + 12}pm" } else if hour == 0 { "12am" } else { "{hour}am" }
}

pub fn meters(depth: Depth) -> Text { "{depth / 10}.{depth % 10}m" }

pub fn dollars(amount: Int) -> Text { "${amount.with_commas()}" }

// As in "Sat 5-7".
pub fn leaving(boat: Boat) -> Text {
  "{morning_after(boat.last_night).first_bytes(3)} {boat.earliest}-{boat.latest()}"
}

pub fn crew(crew: Crew) -> Text { crew.name.replace("_", " ") }

pub fn range(least: Int, most: Int) -> Text {
  if least == most { "{least}" } else { "{least}-{most}" }
}

pub fn short_refusal(refusal: Refusal) -> Text { refusal.name.replace("_", " ") }

pub fn refusal(refusal: Refusal, raft: Raft, boat: Boat, tonight: Night) -> Text {
  match refusal {
    :too_shallow => too_shallow(raft, boat, tonight)
    :full => "More than {max_boats} boats in a raft would block the fairway."
  }
}

// The line about a tide that's still to come only just fits with the longest name.
fn too_shallow(raft: Raft, boat: Boat, tonight: Night) -> Text {
  draws = "{boat.name} draws {meters(boat.draft)}"
  depth = tide.depth_on(tonight, raft.usual_depth)
  if boat.draft <= depth {
    low = meters(tide.depth_on(tide.low_night, raft.usual_depth))
    return "{draws}, and there'll be only {low} here at {day(tide.low_night)}'s low tide."
  }

  when = if tonight == tide.low_night { " at tonight's low tide" } else { "" }
  "{draws}, and there's only {meters(depth)} here{when}."
}

fn wakes(least_hours: Int) -> Str {
  if least_hours > 0 { "wakes" } else { "may wake" }
}

// A line for each way that the two boats can trouble each other.
pub fn clash(clash: Clash, inner: Boat, outer: Boat) -> List<Text> {
  var lines = List<Text>()
  if clash.crossings > 0 {
    crosses = "{outer.name}'s crew crosses at {time(outer.crew.bedtime)}"
    lines.push("{crosses} and wakes {inner.name} (costs {clash.crossings}).")
  }

  if clash.most_departure > 0 {
    leaves = "{inner.name} leaves {leaving(inner)}am"
    cost = range(clash.least_departure, clash.most_departure)
    lines.push("{leaves} and {wakes(clash.least_departure)} {outer.name} (costs {cost}).")
  }

  lines
}

// The same in one line at most, which only just fits with the longest names.
pub fn brief_clash(sleep: Clash, inner: Boat, outer: Boat) -> List<Text> {
  if sleep.crossings == 0 or sleep.most_departure == 0 { return clash(sleep, inner, outer) }

  crossing = "{outer.name}'s crossing wakes {inner.name} ({sleep.crossings})"
  cost = range(sleep.least_departure, sleep.most_departure)
  ["{crossing}, who {wakes(sleep.least_departure)} them leaving ({cost})."]
}

// Returns none if no thanks are at stake. It has to fit on one line with five of the longest names.
pub fn thanks_at_stake(quote: Quote, lineup: [Boat]) -> Text? {
  var names = List<Text>()
  for place, boat in lineup {
    if quote.risks_thanks[place] { names.push(boat.name) }
  }

  if names.is_empty() { none } else { "Thanks at stake: {names.join(", ")}." }
}

expect [time(-3), time(0), time(1), time(11)] == ["9pm", "12am", "1am", "11am"]
expect range(2, 2) == "2" and range(0, 3) == "0-3"
expect morning_after(6) == "Monday" and meters(5) == "0.5m" and dollars(1200) == "$1,200"
