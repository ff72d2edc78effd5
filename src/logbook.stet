// Puts the night's events, and the guests' complaints, into words.
import extra/tui { Run, Style }
import ./boat { Boat, Crew, Kind, Night }
import ./event { Action, Complaint, Event }
import ./game { Discount, Entry, Game, discount_dollars }
import ./styles
import ./words

table footsteps(crew: Crew) -> Str {
  :family    => "with a stroller"
  :anglers   => "dripping bait"
  :old_salts => "in sea boots"
  :students  => "shushing loudly"
  :band      => "with a tuba"
  :revelers  => "in a conga line"
}

table racket(kind: Kind) -> Str {
  :dayboat   => "outboard screaming"
  :sloop     => "halyards clanging"
  :catamaran => "both engines roaring"
  :racer     => "skipper bellowing"
  :ketch     => "winches shrieking"
  :barge     => "diesel thumping"
  :schooner  => "to a rousing shanty"
}

// True if the text is signed by `guest`, and says whose crossing or departure it's about, and when.
spec fn blames(text: Str, guest: Boat, action: Action, culprit: Boat) -> Bool {
  match action {
    :crossing => text.starts_with(
      "{guest.name}: \"{culprit.name} crossed our deck at {words.time(culprit.crew.bedtime)}, "
    )
    :departure => text.starts_with(
      "{guest.name}: \"{culprit.name} left at {words.time(culprit.earliest + culprit.delay)}, "
    )
  }
}

fn complaint_text(event: Event, complaint: Complaint) -> Text {
  require complaint.place < event.boats.size

  claim blames(result, event.boats[complaint.place], event.action, event.boats[event.place])

  mover = event.mover()
  time = words.time(event.hour())
  cause = match event.action {
    :crossing => "{mover.name} crossed our deck at {time}, {footsteps(mover.crew)}"
    :departure => "{mover.name} left at {time}, {racket(mover.kind)}"
  }

  "{event.boats[complaint.place].name}: \"{cause}!\""
}

fn headline(entry: Entry) -> Text {
  event = entry.event
  name = event.mover().name
  match event.action {
    :crossing => "{name}'s crew comes home over {event.place.with_noun("deck", "decks")}."
    :departure if entry.gives_thanks => "{name} leaves well rested, with thanks."
    :departure => "{name} leaves without a wave."
  }
}

// The margin has the time of an event, or what a complaint cost.
fn line(margin: Str, text: Str, style: Style) -> Run {
  Run { text: "{margin.pad_start(5)} {text}", style }
}

pub fn heading(title: Str) -> Run { Run { text: " {title}", style: styles.strong } }

pub fn lines(entry: Entry) -> List<Run> {
  // Under the headline, each complaint has a line of its own.
  claim result.size == 1 + entry.event.complaints.size
  claim every at, complaint in entry.event.complaints {
    result[1 + at].text.ends_with(complaint_text(entry.event, complaint))
  }

  event = entry.event
  time = words.time(event.hour())
  var lines: List<Run> = [
    if entry.gives_thanks {
      line(time, "{headline(entry)} +1", styles.good)
    } else {
      line(
        time,
        headline(entry),
        if event.complaints.is_empty() { styles.muted } else { styles.plain },
      )
    },
  ]

  for complaint in event.complaints {
    lines.push(line("-{complaint.hours_lost}", complaint_text(event, complaint), styles.bad))
  }

  lines
}

fn discount_line(discount: Discount) -> Run {
  gets = "{discount.shifted} gets {words.dollars(discount_dollars)} off"
  line("dusk", "{gets}, for being shifted to let {discount.arrival} in.", styles.plain)
}

// One night's log so far. It opens with the discounts.
pub fn night_lines(game: Game, night: Night) -> List<Run> {
  game.discounts_given(night).map(discount => discount_line(discount))
    + game.log.filter(entry => entry.night == night).flat_map(entry => lines(entry))
}

pub fn tally(entries: [Entry]) -> Text {
  complaints = entries.sum(entry => entry.event.complaints.size)
  cost = entries.sum(entry => entry.event.cost())
  thanks = entries.count(entry => entry.gives_thanks)
  grumbles = if complaints == 0 {
    "Not one complaint"
  } else {
    "{complaints.with_noun("complaint", "complaints")} (-{cost})"
  }

  if thanks == 0 { return "{grumbles}." }
  "{grumbles}, and thanks from {thanks.with_noun("crew", "crews")} (+{thanks})."
}
